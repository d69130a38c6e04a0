== 500g ==
Individuals chart (I-MR), for single measurements
Baseline: 20 readings in 20 samples, from 2027-01-05 06:00 to 2027-01-05 09:10
Process change: 2027-01-05T13:35

Value: center 500.05, limits 498.69 to 501.41
                         ----------------------------------------- baseline begins
2027-01-05 06:00  500.00         :          o|           :
2027-01-05 06:10  500.20         :           |o          :
2027-01-05 06:20  499.80         :         o |           :
2027-01-05 06:30  500.20         :           |o          :
2027-01-05 06:40  500.50         :           |   o       :
2027-01-05 06:50  500.20         :           |o          :
2027-01-05 07:00  500.80         :           |      o    :
2027-01-05 07:10  499.60         :       o   |           :
2027-01-05 07:20  500.00         :          o|           :
2027-01-05 07:30  499.60         :       o   |           :
2027-01-05 07:40  499.60         :       o   |           :
2027-01-05 07:50  499.90         :          o|           :
2027-01-05 08:00  500.10         :           |o          :
2027-01-05 08:10  499.70         :        o  |           :
2027-01-05 08:20  500.30         :           | o         :
2027-01-05 08:30  501.10         :           |        o  :
2027-01-05 08:40  500.40         :           |  o        :
2027-01-05 08:50  499.20         :   o       |           :
2027-01-05 09:00  500.10         :           |o          :
2027-01-05 09:10  499.70         :        o  |           :
                         ----------------------------------------- baseline ends
2027-01-05 09:20  499.70         :        o  |           :
2027-01-05 09:30  500.70         :           |     o     :
                         ----------------------------------------- process change
2027-01-05 13:40  500.10         :           |o          :
2027-01-05 13:50  499.90         :          o|           :
2027-01-05 14:00  500.70         :           |     o     :
2027-01-05 14:10  500.20         :           |o          :
2027-01-05 14:20  499.90         :          o|           :
2027-01-05 14:30  500.60         :           |    o      :
2027-01-05 14:40  500.50         :           |   o       :
2027-01-05 14:50  501.50         :           |           :X        high outlier
2027-01-05 15:00  500.40         :           |  o        :
2027-01-05 15:10  500.00         :          o|           :

Moving range: center 0.51, limits 0.00 to 1.67
                       ----------------------------------------- baseline begins
2027-01-05 06:00     -
2027-01-05 06:10  0.20                : o  |           :
2027-01-05 06:20  0.40                :   o|           :
2027-01-05 06:30  0.40                :   o|           :
2027-01-05 06:40  0.30                :  o |           :
2027-01-05 06:50  0.30                :  o |           :
2027-01-05 07:00  0.60                :    |o          :
2027-01-05 07:10  1.20                :    |      o    :
2027-01-05 07:20  0.40                :   o|           :
2027-01-05 07:30  0.40                :   o|           :
2027-01-05 07:40  0.00                o    |           :
2027-01-05 07:50  0.30                :  o |           :
2027-01-05 08:00  0.20                : o  |           :
2027-01-05 08:10  0.40                :   o|           :
2027-01-05 08:20  0.60                :    |o          :
2027-01-05 08:30  0.80                :    |  o        :
2027-01-05 08:40  0.70                :    | o         :
2027-01-05 08:50  1.20                :    |      o    :
2027-01-05 09:00  0.90                :    |   o       :
2027-01-05 09:10  0.40                :   o|           :
                       ----------------------------------------- baseline ends
2027-01-05 09:20  0.00                o    |           :
2027-01-05 09:30  1.00                :    |    o      :
                       ----------------------------------------- process change
2027-01-05 13:40     -
2027-01-05 13:50  0.20                : o  |           :
2027-01-05 14:00  0.80                :    |  o        :
2027-01-05 14:10  0.50                :   o|           :
2027-01-05 14:20  0.30                :  o |           :
2027-01-05 14:30  0.70                :    | o         :
2027-01-05 14:40  0.10                :o   |           :
2027-01-05 14:50  1.00                :    |    o      :
2027-01-05 15:00  1.10                :    |     o     :
2027-01-05 15:10  0.40                :   o|           :

== 750g ==
Individuals chart (I-MR), for single measurements
Baseline: 20 readings in 20 samples, from 2027-01-05 09:40 to 2027-01-05 12:50
Process change: 2027-01-05T09:35

Value: center 749.78, limits 747.37 to 752.19
                         ----------------------------------------- baseline begins
2027-01-05 09:40  749.80         :           |o          :
2027-01-05 09:50  748.40         :    o      |           :
2027-01-05 10:00  750.20         :           | o         :
2027-01-05 10:10  749.80         :           |o          :
2027-01-05 10:20  749.10         :        o  |           :
2027-01-05 10:30  749.30         :         o |           :
2027-01-05 10:40  749.50         :          o|           :
2027-01-05 10:50  750.00         :           |o          :
2027-01-05 11:00  749.70         :          o|           :
2027-01-05 11:10  750.10         :           | o         :
2027-01-05 11:20  751.50         :           |        o  :
2027-01-05 11:30  749.40         :         o |           :
2027-01-05 11:40  749.40         :         o |           :
2027-01-05 11:50  749.80         :           |o          :
2027-01-05 12:00  750.90         :           |     o     :
2027-01-05 12:10  749.40         :         o |           :
2027-01-05 12:20  751.10         :           |      o    :
2027-01-05 12:30  749.00         :       o   |           :
2027-01-05 12:40  749.20         :        o  |           :
2027-01-05 12:50  750.00         :           |o          :
                         ----------------------------------------- baseline ends
2027-01-05 13:00  749.30         :         o |           :
2027-01-05 13:10  749.50         :          o|           :
2027-01-05 13:20  747.10        X:           |           :         low outlier
2027-01-05 13:30  749.60         :          o|           :

Moving range: center 0.91, limits 0.00 to 2.96
                       ----------------------------------------- baseline begins
2027-01-05 09:40     -
2027-01-05 09:50  1.40                :    |  o        :
2027-01-05 10:00  1.80                :    |    o      :
2027-01-05 10:10  0.40                : o  |           :
2027-01-05 10:20  0.70                :   o|           :
2027-01-05 10:30  0.20                :o   |           :
2027-01-05 10:40  0.20                :o   |           :
2027-01-05 10:50  0.50                :  o |           :
2027-01-05 11:00  0.30                :o   |           :
2027-01-05 11:10  0.40                : o  |           :
2027-01-05 11:20  1.40                :    |  o        :
2027-01-05 11:30  2.10                :    |      o    :
2027-01-05 11:40  0.00                o    |           :
2027-01-05 11:50  0.40                : o  |           :
2027-01-05 12:00  1.10                :    |o          :
2027-01-05 12:10  1.50                :    |  o        :
2027-01-05 12:20  1.70                :    |    o      :
2027-01-05 12:30  2.10                :    |      o    :
2027-01-05 12:40  0.20                :o   |           :
2027-01-05 12:50  0.80                :   o|           :
                       ----------------------------------------- baseline ends
2027-01-05 13:00  0.70                :   o|           :
2027-01-05 13:10  0.20                :o   |           :
2027-01-05 13:20  2.40                :    |        o  :
2027-01-05 13:30  2.50                :    |        o  :

Key: | center   : limit   o ordinary   < > off the scale
     X outlier   S sustained shift   C steady climb   F steady fall

2 warnings

1. 750g: Value: low outlier, began at 2027-01-05 13:20
  747.10 is below the lower limit of 747.37
  line 46  2027-01-05 13:20  747.1

2. 500g: Value: high outlier, began at 2027-01-05 14:50
  501.50 is above the upper limit of 501.41
  line 55  2027-01-05 14:50  501.5
