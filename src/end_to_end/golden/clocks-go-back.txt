Since 2027-10-31T02:00+01:00

Individuals chart (I-MR), for single measurements
Baseline: 20 readings in 20 samples, from 2027-10-30T21:45+02:00 to 2027-10-31T02:30+02:00

Value: center 10.50, limits 7.84 to 13.16
2027-10-31T02:00+01:00  12.00         :           |      o    :
2027-10-31T02:15+01:00  10.00         :         o |           :
2027-10-31T02:30+01:00   7.00     X   :           |           :         low outlier
2027-10-31T02:45+01:00   9.00         :    o      |           :

Moving range: center 1.00, limits 0.00 to 3.27
2027-10-31T02:00+01:00  2.00                :    |    o      :
2027-10-31T02:15+01:00  2.00                :    |    o      :
2027-10-31T02:30+01:00  3.00                :    |          o:
2027-10-31T02:45+01:00  2.00                :    |    o      :

Key: | center   : limit   o ordinary   < > off the scale
     X outlier   S sustained shift   C steady climb   F steady fall

1 warning

1. Value: low outlier, began at 2027-10-31T02:30+01:00
  7.00 is below the lower limit of 7.84
  line 25  2027-10-31T02:30+01:00  7
