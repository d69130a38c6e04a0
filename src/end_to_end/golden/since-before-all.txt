Since 2027-01-04T00:00

c chart, for defects in samples of one size
Baseline: 20 readings in 20 samples, from 2027-01-04T00:05 to 2027-01-04T00:24
Each row counts as one unit, since no column is named inspected

Defects: center 2.00, limits 0.00 to 6.24 for a sample of 1
                       ----------------------------------------- baseline begins
2027-01-04T00:05  1.00               :  o  |           :
2027-01-04T00:06  3.00               :     |  o        :
2027-01-04T00:07  1.00               :  o  |           :
2027-01-04T00:08  3.00               :     |  o        :
2027-01-04T00:09  1.00               :  o  |           :
2027-01-04T00:10  3.00               :     |  o        :
2027-01-04T00:11  1.00               :  o  |           :
2027-01-04T00:12  3.00               :     |  o        :
2027-01-04T00:13  1.00               :  o  |           :
2027-01-04T00:14  3.00               :     |  o        :
2027-01-04T00:15  1.00               :  o  |           :
2027-01-04T00:16  3.00               :     |  o        :
2027-01-04T00:17  1.00               :  o  |           :
2027-01-04T00:18  3.00               :     |  o        :
2027-01-04T00:19  1.00               :  o  |           :
2027-01-04T00:20  3.00               :     |  o        :
2027-01-04T00:21  1.00               :  o  |           :
2027-01-04T00:22  3.00               :     |  o        :
2027-01-04T00:23  1.00               :  o  |           :
2027-01-04T00:24  3.00               :     |  o        :
                       ----------------------------------------- baseline ends
2027-01-04T00:25  9.00               :     |           :       X high outlier

Key: | center   : limit   o ordinary   < > off the scale
     X outlier   S sustained shift   C steady climb   F steady fall

1 warning

1. Defects: high outlier, began at 2027-01-04T00:25
  9.00 is above the upper limit of 6.24
  line 22  2027-01-04T00:25  9
