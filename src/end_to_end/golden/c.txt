c chart, for defects in samples of one size
Baseline: 20 readings in 20 samples, from 2027-01-04T00:00 to 2027-01-04T00:19
Each row counts as one unit, since no column is named inspected

Defects: center 16.0, limits 4.0 to 28.0 for a sample of 1
                       ----------------------------------------- baseline begins
2027-01-04T00:00  12.0         :       o   |           :
2027-01-04T00:01  20.0         :           |   o       :
2027-01-04T00:02  12.0         :       o   |           :
2027-01-04T00:03  20.0         :           |   o       :
2027-01-04T00:04  12.0         :       o   |           :
2027-01-04T00:05  20.0         :           |   o       :
2027-01-04T00:06  12.0         :       o   |           :
2027-01-04T00:07  20.0         :           |   o       :
2027-01-04T00:08  12.0         :       o   |           :
2027-01-04T00:09  20.0         :           |   o       :
2027-01-04T00:10  12.0         :       o   |           :
2027-01-04T00:11  20.0         :           |   o       :
2027-01-04T00:12  12.0         :       o   |           :
2027-01-04T00:13  20.0         :           |   o       :
2027-01-04T00:14  12.0         :       o   |           :
2027-01-04T00:15  20.0         :           |   o       :
2027-01-04T00:16  12.0         :       o   |           :
2027-01-04T00:17  20.0         :           |   o       :
2027-01-04T00:18  12.0         :       o   |           :
2027-01-04T00:19  20.0         :           |   o       :
                       ----------------------------------------- baseline ends
2027-01-04T00:20  28.0         :           |           o
2027-01-04T00:21  29.0         :           |           :X        high outlier
2027-01-04T00:22   3.0        X:           |           :         low outlier

Key: | center   : limit   o ordinary   < > off the scale
     X outlier   S sustained shift   C steady climb   F steady fall

2 warnings

1. Defects: high outlier, began at 2027-01-04T00:21
  29.0 is above the upper limit of 28.0
  line 23  2027-01-04T00:21  29

2. Defects: low outlier, began at 2027-01-04T00:22
  3.0 is below the lower limit of 4.0
  line 24  2027-01-04T00:22  3
