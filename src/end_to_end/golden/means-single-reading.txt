X-bar and S chart, for groups of measurements
Baseline: 60 readings in 20 samples, from 2027-01-04T00:00 to 2027-01-04T00:19

Group mean: center 10.50, limits 8.55 to 12.45 for a sample of 3
                        ----------------------------------------- baseline begins
2027-01-04T00:00  10.00         :        o  |           :
2027-01-04T00:01  11.00         :           |  o        :
2027-01-04T00:02  10.00         :        o  |           :
2027-01-04T00:03  11.00         :           |  o        :
2027-01-04T00:04  10.00         :        o  |           :
2027-01-04T00:05  11.00         :           |  o        :
2027-01-04T00:06  10.00         :        o  |           :
2027-01-04T00:07  11.00         :           |  o        :
2027-01-04T00:08  10.00         :        o  |           :
2027-01-04T00:09  11.00         :           |  o        :
2027-01-04T00:10  10.00         :        o  |           :
2027-01-04T00:11  11.00         :           |  o        :
2027-01-04T00:12  10.00         :        o  |           :
2027-01-04T00:13  11.00         :           |  o        :
2027-01-04T00:14  10.00         :        o  |           :
2027-01-04T00:15  11.00         :           |  o        :
2027-01-04T00:16  10.00         :        o  |           :
2027-01-04T00:17  11.00         :           |  o        :
2027-01-04T00:18  10.00         :        o  |           :
2027-01-04T00:19  11.00         :           |  o        :
                        ----------------------------------------- baseline ends
2027-01-04T00:20  10.00         :        o  |           :
2027-01-04T00:21  13.00                     |              o
2027-01-04T00:22  13.50      :              |              :  X   high outlier

Group deviation: center 1.00, limits 0.00 to 2.57 for a sample of 3
                       ----------------------------------------- baseline begins
2027-01-04T00:00  1.00             :       o           :
2027-01-04T00:01  1.00             :       o           :
2027-01-04T00:02  1.00             :       o           :
2027-01-04T00:03  1.00             :       o           :
2027-01-04T00:04  1.00             :       o           :
2027-01-04T00:05  1.00             :       o           :
2027-01-04T00:06  1.00             :       o           :
2027-01-04T00:07  1.00             :       o           :
2027-01-04T00:08  1.00             :       o           :
2027-01-04T00:09  1.00             :       o           :
2027-01-04T00:10  1.00             :       o           :
2027-01-04T00:11  1.00             :       o           :
2027-01-04T00:12  1.00             :       o           :
2027-01-04T00:13  1.00             :       o           :
2027-01-04T00:14  1.00             :       o           :
2027-01-04T00:15  1.00             :       o           :
2027-01-04T00:16  1.00             :       o           :
2027-01-04T00:17  1.00             :       o           :
2027-01-04T00:18  1.00             :       o           :
2027-01-04T00:19  1.00             :       o           :
                       ----------------------------------------- baseline ends
2027-01-04T00:20  5.00             :       |           :      X> high outlier
2027-01-04T00:21     -
2027-01-04T00:22  0.71             :     o|               :

Key: | center   : limit   o ordinary   < > off the scale
     X outlier   S sustained shift   C steady climb   F steady fall

2 warnings

1. Group deviation: high outlier, began at 2027-01-04T00:20
  5.00 is above the upper limit of 2.57
  line 62  2027-01-04T00:20  5
  line 63  2027-01-04T00:20  10
  line 64  2027-01-04T00:20  15

2. Group mean: high outlier, began at 2027-01-04T00:22
  13.50 is above the upper limit of 12.89
  line 66  2027-01-04T00:22  13
  line 67  2027-01-04T00:22  14
