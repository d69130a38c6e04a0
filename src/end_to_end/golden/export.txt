Individuals chart (I-MR), for single measurements
Baseline: 20 readings in 20 samples, from 2027-01-04T00:00 to 2027-01-04T00:19

Value: center 10.50, limits 7.84 to 13.16
                        ----------------------------------------- baseline begins
2027-01-04T00:00  10.00         :         o |           :
2027-01-04T00:01  11.00         :           | o         :
2027-01-04T00:02  10.00         :         o |           :
2027-01-04T00:03  11.00         :           | o         :
2027-01-04T00:04  10.00         :         o |           :
2027-01-04T00:05  11.00         :           | o         :
2027-01-04T00:06  10.00         :         o |           :
2027-01-04T00:07  11.00         :           | o         :
2027-01-04T00:08  10.00         :         o |           :
2027-01-04T00:09  11.00         :           | o         :
2027-01-04T00:10  10.00         :         o |           :
2027-01-04T00:11  11.00         :           | o         :
2027-01-04T00:12  10.00         :         o |           :
2027-01-04T00:13  11.00         :           | o         :
2027-01-04T00:14  10.00         :         o |           :
2027-01-04T00:15  11.00         :           | o         :
2027-01-04T00:16  10.00         :         o |           :
2027-01-04T00:17  11.00         :           | o         :
2027-01-04T00:18  10.00         :         o |           :
2027-01-04T00:19  11.00         :           | o         :
                        ----------------------------------------- baseline ends
2027-01-04T00:20  16.00         :           |           :      X> high outlier

Moving range: center 1.00, limits 0.00 to 3.27
                       ----------------------------------------- baseline begins
2027-01-04T00:00     -
2027-01-04T00:01  1.00                :    o           :
2027-01-04T00:02  1.00                :    o           :
2027-01-04T00:03  1.00                :    o           :
2027-01-04T00:04  1.00                :    o           :
2027-01-04T00:05  1.00                :    o           :
2027-01-04T00:06  1.00                :    o           :
2027-01-04T00:07  1.00                :    o           :
2027-01-04T00:08  1.00                :    o           :
2027-01-04T00:09  1.00                :    o           :
2027-01-04T00:10  1.00                :    o           :
2027-01-04T00:11  1.00                :    o           :
2027-01-04T00:12  1.00                :    o           :
2027-01-04T00:13  1.00                :    o           :
2027-01-04T00:14  1.00                :    o           :
2027-01-04T00:15  1.00                :    o           :
2027-01-04T00:16  1.00                :    o           :
2027-01-04T00:17  1.00                :    o           :
2027-01-04T00:18  1.00                :    o           :
2027-01-04T00:19  1.00                :    o           :
                       ----------------------------------------- baseline ends
2027-01-04T00:20  5.00                :    |           :      X> high outlier

Key: | center   : limit   o ordinary   < > off the scale
     X outlier   S sustained shift   C steady climb   F steady fall

2 warnings

1. Value: high outlier, began at 2027-01-04T00:20
  16.00 is above the upper limit of 13.16
  line 2  2027-01-04T00:20  16

2. Moving range: high outlier, began at 2027-01-04T00:20
  5.00 is above the upper limit of 3.27
  line 3  2027-01-04T00:19  11
  line 2  2027-01-04T00:20  16
