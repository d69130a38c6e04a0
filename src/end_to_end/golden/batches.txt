== small ==
Individuals chart (I-MR), for single measurements
Baseline: 20 readings in 20 samples, from 2027-01-04T00:00 to 2027-01-04T00:29
Process change: 2027-01-04T00:20
Process change: 2027-01-04T00:42

Value: center 500.50, limits 497.84 to 503.16
                         ----------------------------------------- baseline begins
2027-01-04T00:00  500.00         :         o |           :
2027-01-04T00:01  501.00         :           | o         :
2027-01-04T00:02  500.00         :         o |           :
2027-01-04T00:03  501.00         :           | o         :
2027-01-04T00:04  500.00         :         o |           :
2027-01-04T00:05  501.00         :           | o         :
2027-01-04T00:06  500.00         :         o |           :
2027-01-04T00:07  501.00         :           | o         :
2027-01-04T00:08  500.00         :         o |           :
2027-01-04T00:09  501.00         :           | o         :
                         ----------------------------------------- process change
2027-01-04T00:20  500.00         :         o |           :
2027-01-04T00:21  501.00         :           | o         :
2027-01-04T00:22  500.00         :         o |           :
2027-01-04T00:23  501.00         :           | o         :
2027-01-04T00:24  500.00         :         o |           :
2027-01-04T00:25  501.00         :           | o         :
2027-01-04T00:26  500.00         :         o |           :
2027-01-04T00:27  501.00         :           | o         :
2027-01-04T00:28  500.00         :         o |           :
2027-01-04T00:29  501.00         :           | o         :
                         ----------------------------------------- baseline ends
                         ----------------------------------------- process change
2027-01-04T00:42  505.00         :           |           :       X high outlier

Moving range: center 1.00, limits 0.00 to 3.27
                       ----------------------------------------- baseline begins
2027-01-04T00:00     -
2027-01-04T00:01  1.00                :    o           :
2027-01-04T00:02  1.00                :    o           :
2027-01-04T00:03  1.00                :    o           :
2027-01-04T00:04  1.00                :    o           :
2027-01-04T00:05  1.00                :    o           :
2027-01-04T00:06  1.00                :    o           :
2027-01-04T00:07  1.00                :    o           :
2027-01-04T00:08  1.00                :    o           :
2027-01-04T00:09  1.00                :    o           :
                       ----------------------------------------- process change
2027-01-04T00:20     -
2027-01-04T00:21  1.00                :    o           :
2027-01-04T00:22  1.00                :    o           :
2027-01-04T00:23  1.00                :    o           :
2027-01-04T00:24  1.00                :    o           :
2027-01-04T00:25  1.00                :    o           :
2027-01-04T00:26  1.00                :    o           :
2027-01-04T00:27  1.00                :    o           :
2027-01-04T00:28  1.00                :    o           :
2027-01-04T00:29  1.00                :    o           :
                       ----------------------------------------- baseline ends
                       ----------------------------------------- process change
2027-01-04T00:42     -

== Large-2 ==
X-bar and S chart, for groups of measurements
Baseline: 40 readings in 20 samples, from 2027-01-04T00:10 to 2027-01-04T00:39
Process change: 2027-01-04T00:10
Process change: 2027-01-04T00:30
Process change: 2027-01-04T00:41

Group mean: center 750.50, limits 746.74 to 754.26 for a sample of 2
                         ----------------------------------------- baseline begins
2027-01-04T00:10  750.00         :         o |           :
2027-01-04T00:11  751.00         :           | o         :
2027-01-04T00:12  750.00         :         o |           :
2027-01-04T00:13  751.00         :           | o         :
2027-01-04T00:14  750.00         :         o |           :
2027-01-04T00:15  751.00         :           | o         :
2027-01-04T00:16  750.00         :         o |           :
2027-01-04T00:17  751.00         :           | o         :
2027-01-04T00:18  750.00         :         o |           :
2027-01-04T00:19  751.00         :           | o         :
                         ----------------------------------------- process change
2027-01-04T00:30  750.00         :         o |           :
2027-01-04T00:31  751.00         :           | o         :
2027-01-04T00:32  750.00         :         o |           :
2027-01-04T00:33  751.00         :           | o         :
2027-01-04T00:34  750.00         :         o |           :
2027-01-04T00:35  751.00         :           | o         :
2027-01-04T00:36  750.00         :         o |           :
2027-01-04T00:37  751.00         :           | o         :
2027-01-04T00:38  750.00         :         o |           :
2027-01-04T00:39  751.00         :           | o         :
                         ----------------------------------------- baseline ends
2027-01-04T00:40  758.00         :           |           :      X> high outlier
                         ----------------------------------------- process change
2027-01-04T00:41  750.50         :           o           :

Group deviation: center 1.41, limits 0.00 to 4.62 for a sample of 2
                       ----------------------------------------- baseline begins
2027-01-04T00:10  1.41                :    o           :
2027-01-04T00:11  1.41                :    o           :
2027-01-04T00:12  1.41                :    o           :
2027-01-04T00:13  1.41                :    o           :
2027-01-04T00:14  1.41                :    o           :
2027-01-04T00:15  1.41                :    o           :
2027-01-04T00:16  1.41                :    o           :
2027-01-04T00:17  1.41                :    o           :
2027-01-04T00:18  1.41                :    o           :
2027-01-04T00:19  1.41                :    o           :
                       ----------------------------------------- process change
2027-01-04T00:30  1.41                :    o           :
2027-01-04T00:31  1.41                :    o           :
2027-01-04T00:32  1.41                :    o           :
2027-01-04T00:33  1.41                :    o           :
2027-01-04T00:34  1.41                :    o           :
2027-01-04T00:35  1.41                :    o           :
2027-01-04T00:36  1.41                :    o           :
2027-01-04T00:37  1.41                :    o           :
2027-01-04T00:38  1.41                :    o           :
2027-01-04T00:39  1.41                :    o           :
                       ----------------------------------------- baseline ends
2027-01-04T00:40  1.41                :    o           :
                       ----------------------------------------- process change
2027-01-04T00:41  0.71                : o  |           :

Key: | center   : limit   o ordinary   < > off the scale
     X outlier   S sustained shift   C steady climb   F steady fall

2 warnings

1. Large-2: Group mean: high outlier, began at 2027-01-04T00:40
  758.00 is above the upper limit of 754.26
  line 62  2027-01-04T00:40  757
  line 63  2027-01-04T00:40  759

2. small: Value: high outlier, began at 2027-01-04T00:42
  505.00 is above the upper limit of 503.16
  line 66  2027-01-04T00:42  505
