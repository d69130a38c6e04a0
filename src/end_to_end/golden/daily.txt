Individuals chart (I-MR), for single measurements
Baseline: 20 readings in 20 samples, from 2027-01-01 to 2027-01-20

Value: center 10.50, limits 7.84 to 13.16
                  ----------------------------------------- baseline begins
2027-01-01  10.00         :         o |           :
2027-01-02  11.00         :           | o         :
2027-01-03  10.00         :         o |           :
2027-01-04  11.00         :           | o         :
2027-01-05  10.00         :         o |           :
2027-01-06  11.00         :           | o         :
2027-01-07  10.00         :         o |           :
2027-01-08  11.00         :           | o         :
2027-01-09  10.00         :         o |           :
2027-01-10  11.00         :           | o         :
2027-01-11  10.00         :         o |           :
2027-01-12  11.00         :           | o         :
2027-01-13  10.00         :         o |           :
2027-01-14  11.00         :           | o         :
2027-01-15  10.00         :         o |           :
2027-01-16  11.00         :           | o         :
2027-01-17  10.00         :         o |           :
2027-01-18  11.00         :           | o         :
2027-01-19  10.00         :         o |           :
2027-01-20  11.00         :           | o         :
                  ----------------------------------------- baseline ends
2027-01-21  13.16         :           |           :X        high outlier

Moving range: center 1.00, limits 0.00 to 3.27
                 ----------------------------------------- baseline begins
2027-01-01     -
2027-01-02  1.00                :    o           :
2027-01-03  1.00                :    o           :
2027-01-04  1.00                :    o           :
2027-01-05  1.00                :    o           :
2027-01-06  1.00                :    o           :
2027-01-07  1.00                :    o           :
2027-01-08  1.00                :    o           :
2027-01-09  1.00                :    o           :
2027-01-10  1.00                :    o           :
2027-01-11  1.00                :    o           :
2027-01-12  1.00                :    o           :
2027-01-13  1.00                :    o           :
2027-01-14  1.00                :    o           :
2027-01-15  1.00                :    o           :
2027-01-16  1.00                :    o           :
2027-01-17  1.00                :    o           :
2027-01-18  1.00                :    o           :
2027-01-19  1.00                :    o           :
2027-01-20  1.00                :    o           :
                 ----------------------------------------- baseline ends
2027-01-21  2.16                :    |     o     :

Key: | center   : limit   o ordinary   < > off the scale
     X outlier   S sustained shift   C steady climb   F steady fall

1 warning

1. Value: high outlier, began at 2027-01-21
  13.160 is above the upper limit of 13.159
  line 22  2027-01-21  13.16
