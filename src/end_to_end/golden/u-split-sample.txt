u chart, for defects in samples of varying size
Baseline: 20 readings in 20 samples, from 2027-01-04T00:00 to 2027-01-04T00:19

Defects per unit: center 4.00, limits 2.00 to 6.00 for a sample of 9
                        ----------------------------------------- baseline begins
2027-01-04T00:00   6.00                     |           o
2027-01-04T00:01   3.78         :          o|           :
2027-01-04T00:02   6.00                     |           o
2027-01-04T00:03   3.78         :          o|           :
2027-01-04T00:04   6.00                     |           o
2027-01-04T00:05   3.78         :          o|           :
2027-01-04T00:06   6.00                     |           o
2027-01-04T00:07   3.78         :          o|           :
2027-01-04T00:08   6.00                     |           o
2027-01-04T00:09   3.78         :          o|           :
2027-01-04T00:10   6.00                     |           o
2027-01-04T00:11   3.78         :          o|           :
2027-01-04T00:12   6.00                     |           o
2027-01-04T00:13   3.78         :          o|           :
2027-01-04T00:14   6.00                     |           o
2027-01-04T00:15   3.78         :          o|           :
2027-01-04T00:16   6.00                     |           o
2027-01-04T00:17   3.78         :          o|           :
2027-01-04T00:18   6.00                     |           o
2027-01-04T00:19   3.78         :          o|           :
                        ----------------------------------------- baseline ends
2027-01-04T00:20  10.00                     |                  o>
2027-01-04T00:21  12.00                     |                  X> high outlier
2027-01-04T00:22   1.00   X     :           |           :         low outlier

Key: | center   : limit   o ordinary   < > off the scale
     X outlier   S sustained shift   C steady climb   F steady fall

2 warnings

1. Defects per unit: high outlier, began at 2027-01-04T00:21
  12.00 is above the upper limit of 7.79
  line 23  2027-01-04T00:21  20 in 2
  line 24  2027-01-04T00:21  10 in 0.5

2. Defects per unit: low outlier, began at 2027-01-04T00:22
  1.00 is below the lower limit of 2.00
  line 25  2027-01-04T00:22  9 in 9
