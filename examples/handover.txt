Since 2027-01-04T14:00

Individuals chart (I-MR), for single measurements
Baseline: 20 readings in 20 samples, from 2027-01-04 06:00 to 2027-01-04 10:45
Process change: 2027-01-04T14:10

Value: center 500.01, limits 498.46 to 501.56
2027-01-04 14:00  500.90         :           |      S    :
                         ----------------------------------------- process change
2027-01-04 14:15  499.20         :     C     |           :         steady climb begins
2027-01-04 14:30  499.50         :       C   |           :
2027-01-04 14:45  499.90         :          C|           :
2027-01-04 15:00  500.30         :           | C         :
2027-01-04 15:15  500.80         :           |     C     :
2027-01-04 15:30  501.20         :           |        C  :

Moving range: center 0.58, limits 0.00 to 1.91
2027-01-04 14:00  0.30                : o  |           :
                       ----------------------------------------- process change
2027-01-04 14:15     -
2027-01-04 14:30  0.30                : o  |           :
2027-01-04 14:45  0.40                :  o |           :
2027-01-04 15:00  0.40                :  o |           :
2027-01-04 15:15  0.50                :   o|           :
2027-01-04 15:30  0.40                :  o |           :

Key: | center   : limit   o ordinary   < > off the scale
     X outlier   S sustained shift   C steady climb   F steady fall

2 warnings

1. Value: sustained shift up, began at 2027-01-04 12:00
  9 points in a row are above the center
  line 26  2027-01-04 12:00  500.6
  line 27  2027-01-04 12:15  500.9
  line 28  2027-01-04 12:30  500.5
  line 29  2027-01-04 12:45  501
  line 30  2027-01-04 13:00  500.7
  line 31  2027-01-04 13:15  500.8
  line 32  2027-01-04 13:30  501.1
  line 33  2027-01-04 13:45  500.6
  line 34  2027-01-04 14:00  500.9

2. Value: steady climb, began at 2027-01-04 14:15
  6 points in a row keep rising
  line 35  2027-01-04 14:15  499.2
  line 36  2027-01-04 14:30  499.5
  line 37  2027-01-04 14:45  499.9
  line 38  2027-01-04 15:00  500.3
  line 39  2027-01-04 15:15  500.8
  line 40  2027-01-04 15:30  501.2
