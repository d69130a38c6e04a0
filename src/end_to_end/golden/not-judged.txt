== 500g ==
Individuals chart (I-MR), for single measurements
Baseline: 20 readings in 20 samples, from 2027-01-04T00:00 to 2027-01-04T00:19
Process change: 2027-01-04T00:24

Value: center 500.50, limits 497.84 to 503.16
                         ----------------------------------------- baseline begins
2027-01-04T00:00  500.00         :         o |           :
2027-01-04T00:01  501.00         :           | o         :
2027-01-04T00:02  500.00         :         o |           :
2027-01-04T00:03  501.00         :           | o         :
2027-01-04T00:04  500.00         :         o |           :
2027-01-04T00:05  501.00         :           | o         :
2027-01-04T00:06  500.00         :         o |           :
2027-01-04T00:07  501.00         :           | o         :
2027-01-04T00:08  500.00         :         o |           :
2027-01-04T00:09  501.00         :           | o         :
2027-01-04T00:10  500.00         :         o |           :
2027-01-04T00:11  501.00         :           | o         :
2027-01-04T00:12  500.00         :         o |           :
2027-01-04T00:13  501.00         :           | o         :
2027-01-04T00:14  500.00         :         o |           :
2027-01-04T00:15  501.00         :           | o         :
2027-01-04T00:16  500.00         :         o |           :
2027-01-04T00:17  501.00         :           | o         :
2027-01-04T00:18  500.00         :         o |           :
2027-01-04T00:19  501.00         :           | o         :
                         ----------------------------------------- baseline ends
                         ----------------------------------------- process change
2027-01-04T00:24  501.00         :           | o         :

Moving range: center 1.00, limits 0.00 to 3.27
                       ----------------------------------------- baseline begins
2027-01-04T00:00     -
2027-01-04T00:01  1.00                :    o           :
2027-01-04T00:02  1.00                :    o           :
2027-01-04T00:03  1.00                :    o           :
2027-01-04T00:04  1.00                :    o           :
2027-01-04T00:05  1.00                :    o           :
2027-01-04T00:06  1.00                :    o           :
2027-01-04T00:07  1.00                :    o           :
2027-01-04T00:08  1.00                :    o           :
2027-01-04T00:09  1.00                :    o           :
2027-01-04T00:10  1.00                :    o           :
2027-01-04T00:11  1.00                :    o           :
2027-01-04T00:12  1.00                :    o           :
2027-01-04T00:13  1.00                :    o           :
2027-01-04T00:14  1.00                :    o           :
2027-01-04T00:15  1.00                :    o           :
2027-01-04T00:16  1.00                :    o           :
2027-01-04T00:17  1.00                :    o           :
2027-01-04T00:18  1.00                :    o           :
2027-01-04T00:19  1.00                :    o           :
                       ----------------------------------------- baseline ends
                       ----------------------------------------- process change
2027-01-04T00:24     -

== 1kg ==
Not judged: 8 readings in 4 samples

Key: | center   : limit   o ordinary   < > off the scale
     X outlier   S sustained shift   C steady climb   F steady fall

No warnings (4 samples not judged)
