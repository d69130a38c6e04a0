Individuals chart (I-MR), for single measurements
Baseline: 20 readings in 20 samples, from 2027-01-04 06:00 to 2027-01-04 10:45
Process change: 2027-01-04T14:10

Value: center 500.01, limits 498.46 to 501.56
                         ----------------------------------------- baseline begins
2027-01-04 06:00  500.20         :           |o          :
2027-01-04 06:15  499.60         :        o  |           :
2027-01-04 06:30  500.50         :           |   o       :
2027-01-04 06:45  499.90         :          o|           :
2027-01-04 07:00  500.10         :           |o          :
2027-01-04 07:15  499.40         :      o    |           :
2027-01-04 07:30  500.30         :           | o         :
2027-01-04 07:45  500.60         :           |    o      :
2027-01-04 08:00  499.80         :         o |           :
2027-01-04 08:15  500.00         :          o|           :
2027-01-04 08:30  499.50         :       o   |           :
2027-01-04 08:45  500.40         :           |  o        :
2027-01-04 09:00  499.70         :         o |           :
2027-01-04 09:15  500.20         :           |o          :
2027-01-04 09:30  500.10         :           |o          :
2027-01-04 09:45  499.60         :        o  |           :
2027-01-04 10:00  500.50         :           |   o       :
2027-01-04 10:15  499.80         :         o |           :
2027-01-04 10:30  500.30         :           | o         :
2027-01-04 10:45  499.70         :         o |           :
                         ----------------------------------------- baseline ends
2027-01-04 11:00  500.10         :           |o          :
2027-01-04 11:15  499.30         :      o    |           :
2027-01-04 11:30  497.90     X   :           |           :         low outlier
2027-01-04 11:45  499.20         :     o     |           :
2027-01-04 12:00  500.60         :           |    S      :         sustained shift up begins
2027-01-04 12:15  500.90         :           |      S    :
2027-01-04 12:30  500.50         :           |   S       :
2027-01-04 12:45  501.00         :           |       S   :
2027-01-04 13:00  500.70         :           |    S      :
2027-01-04 13:15  500.80         :           |     S     :
2027-01-04 13:30  501.10         :           |       S   :
2027-01-04 13:45  500.60         :           |    S      :
2027-01-04 14:00  500.90         :           |      S    :
                         ----------------------------------------- process change
2027-01-04 14:15  499.20         :     C     |           :         steady climb begins
2027-01-04 14:30  499.50         :       C   |           :
2027-01-04 14:45  499.90         :          C|           :
2027-01-04 15:00  500.30         :           | C         :
2027-01-04 15:15  500.80         :           |     C     :
2027-01-04 15:30  501.20         :           |        C  :

Moving range: center 0.58, limits 0.00 to 1.91
                       ----------------------------------------- baseline begins
2027-01-04 06:00     -
2027-01-04 06:15  0.60                :    |o          :
2027-01-04 06:30  0.90                :    |  o        :
2027-01-04 06:45  0.60                :    |o          :
2027-01-04 07:00  0.20                : o  |           :
2027-01-04 07:15  0.70                :    |o          :
2027-01-04 07:30  0.90                :    |  o        :
2027-01-04 07:45  0.30                : o  |           :
2027-01-04 08:00  0.80                :    | o         :
2027-01-04 08:15  0.20                : o  |           :
2027-01-04 08:30  0.50                :   o|           :
2027-01-04 08:45  0.90                :    |  o        :
2027-01-04 09:00  0.70                :    |o          :
2027-01-04 09:15  0.50                :   o|           :
2027-01-04 09:30  0.10                :o   |           :
2027-01-04 09:45  0.50                :   o|           :
2027-01-04 10:00  0.90                :    |  o        :
2027-01-04 10:15  0.70                :    |o          :
2027-01-04 10:30  0.50                :   o|           :
2027-01-04 10:45  0.60                :    |o          :
                       ----------------------------------------- baseline ends
2027-01-04 11:00  0.40                :  o |           :
2027-01-04 11:15  0.80                :    | o         :
2027-01-04 11:30  1.40                :    |      o    :
2027-01-04 11:45  1.30                :    |     o     :
2027-01-04 12:00  1.40                :    |      o    :
2027-01-04 12:15  0.30                : o  |           :
2027-01-04 12:30  0.40                :  o |           :
2027-01-04 12:45  0.50                :   o|           :
2027-01-04 13:00  0.30                : o  |           :
2027-01-04 13:15  0.10                :o   |           :
2027-01-04 13:30  0.30                : o  |           :
2027-01-04 13:45  0.50                :   o|           :
2027-01-04 14:00  0.30                : o  |           :
                       ----------------------------------------- process change
2027-01-04 14:15     -
2027-01-04 14:30  0.30                : o  |           :
2027-01-04 14:45  0.40                :  o |           :
2027-01-04 15:00  0.40                :  o |           :
2027-01-04 15:15  0.50                :   o|           :
2027-01-04 15:30  0.40                :  o |           :

Key: | center   : limit   o ordinary   < > off the scale
     X outlier   S sustained shift   C steady climb   F steady fall

3 warnings

1. Value: low outlier, began at 2027-01-04 11:30
  497.90 is below the lower limit of 498.46
  line 24  2027-01-04 11:30  497.9

2. Value: sustained shift up, began at 2027-01-04 12:00
  9 points in a row are above the center
  line 26  2027-01-04 12:00  500.6
  line 27  2027-01-04 12:15  500.9
  line 28  2027-01-04 12:30  500.5
  line 29  2027-01-04 12:45  501
  line 30  2027-01-04 13:00  500.7
  line 31  2027-01-04 13:15  500.8
  line 32  2027-01-04 13:30  501.1
  line 33  2027-01-04 13:45  500.6
  line 34  2027-01-04 14:00  500.9

3. Value: steady climb, began at 2027-01-04 14:15
  6 points in a row keep rising
  line 35  2027-01-04 14:15  499.2
  line 36  2027-01-04 14:30  499.5
  line 37  2027-01-04 14:45  499.9
  line 38  2027-01-04 15:00  500.3
  line 39  2027-01-04 15:15  500.8
  line 40  2027-01-04 15:30  501.2
