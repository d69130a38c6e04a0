== A ==
np chart, for defective units in samples of one size
Baseline: 20 readings in 20 samples, from 2027-01-04T00:00 to 2027-01-04T00:19

Defective units per 50: center 2.00, limits 0.00 to 6.16 for a sample of 50
                       ----------------------------------------- baseline begins
2027-01-04T00:00  1.00               :  o  |           :
2027-01-04T00:01  3.00               :     |  o        :
2027-01-04T00:02  1.00               :  o  |           :
2027-01-04T00:03  3.00               :     |  o        :
2027-01-04T00:04  1.00               :  o  |           :
2027-01-04T00:05  3.00               :     |  o        :
2027-01-04T00:06  1.00               :  o  |           :
2027-01-04T00:07  3.00               :     |  o        :
2027-01-04T00:08  1.00               :  o  |           :
2027-01-04T00:09  3.00               :     |  o        :
2027-01-04T00:10  1.00               :  o  |           :
2027-01-04T00:11  3.00               :     |  o        :
2027-01-04T00:12  1.00               :  o  |           :
2027-01-04T00:13  3.00               :     |  o        :
2027-01-04T00:14  1.00               :  o  |           :
2027-01-04T00:15  3.00               :     |  o        :
2027-01-04T00:16  1.00               :  o  |           :
2027-01-04T00:17  3.00               :     |  o        :
2027-01-04T00:18  1.00               :  o  |           :
2027-01-04T00:19  3.00               :     |  o        :
                       ----------------------------------------- baseline ends
2027-01-04T00:20  9.00               :     |           :       X high outlier

Key: | center   : limit   o ordinary   < > off the scale
     X outlier   S sustained shift   C steady climb   F steady fall

1 warning

1. A: Defective units per 50: high outlier, began at 2027-01-04T00:20
  9.00 is above the upper limit of 6.16
  line 22  2027-01-04T00:20  9 of 50
