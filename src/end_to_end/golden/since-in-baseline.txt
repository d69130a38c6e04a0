Since 2027-01-04T00:18

np chart, for defective units in samples of one size
Baseline: 20 readings in 20 samples, from 2027-01-04T00:00 to 2027-01-04T00:19
Caution: the baseline has warnings of its own, so its limits may not be trustworthy
Process change: 2027-01-04T00:20

Defective units per 50: center 2.40, limits 0.00 to 6.93 for a sample of 50
2027-01-04T00:18  1.00               : o   |           :
2027-01-04T00:19  3.00               :     | o         :
                       ----------------------------------------- baseline ends
                       ----------------------------------------- process change
2027-01-04T00:20  3.00               :     | S         :         sustained shift up begins
2027-01-04T00:21  4.00               :     |   S       :
2027-01-04T00:22  3.00               :     | S         :
2027-01-04T00:23  4.00               :     |   S       :
2027-01-04T00:24  3.00               :     | S         :
2027-01-04T00:25  4.00               :     |   S       :
2027-01-04T00:26  3.00               :     | S         :
2027-01-04T00:27  4.00               :     |   S       :
2027-01-04T00:28  3.00               :     | S         :
2027-01-04T00:29  1.00               : o   |           :

Key: | center   : limit   o ordinary   < > off the scale
     X outlier   S sustained shift   C steady climb   F steady fall

1 warning

1. Defective units per 50: sustained shift up, began at 2027-01-04T00:20
  9 points in a row are above the center
  line 22  2027-01-04T00:20  3 of 50
  line 23  2027-01-04T00:21  4 of 50
  line 24  2027-01-04T00:22  3 of 50
  line 25  2027-01-04T00:23  4 of 50
  line 26  2027-01-04T00:24  3 of 50
  line 27  2027-01-04T00:25  4 of 50
  line 28  2027-01-04T00:26  3 of 50
  line 29  2027-01-04T00:27  4 of 50
  line 30  2027-01-04T00:28  3 of 50
