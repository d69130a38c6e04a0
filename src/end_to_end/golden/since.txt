Since 2027-01-04T00:24

Individuals chart (I-MR), for single measurements
Baseline: 20 readings in 20 samples, from 2027-01-04T00:00 to 2027-01-04T00:19

Value: center 500.50, limits 497.84 to 503.16
2027-01-04T00:24  500.00         :         o |           :
2027-01-04T00:25  499.00         :    o      |           :
2027-01-04T00:26  497.00     X   :           |           :         low outlier
2027-01-04T00:27  500.00         :         o |           :

Moving range: center 1.00, limits 0.00 to 3.27
2027-01-04T00:24  1.00                :    o           :
2027-01-04T00:25  1.00                :    o           :
2027-01-04T00:26  2.00                :    |    o      :
2027-01-04T00:27  3.00                :    |          o:

Key: | center   : limit   o ordinary   < > off the scale
     X outlier   S sustained shift   C steady climb   F steady fall

1 warning

1. Value: low outlier, began at 2027-01-04T00:26
  497.00 is below the lower limit of 497.84
  line 28  2027-01-04T00:26  497
