== 500g ==
Individuals chart (I-MR), for single measurements
Baseline: 20 readings in 20 samples, from 2027-01-04T00:00 to 2027-01-04T00:19
Process change: 2027-01-04T00:46

Value: center 500.50, limits 497.84 to 503.16
                         ----------------------------------------- baseline begins
2027-01-04T00:00  500.00         :         o |           :
2027-01-04T00:01  501.00         :           | o         :
2027-01-04T00:02  500.00         :         o |           :
2027-01-04T00:03  501.00         :           | o         :
2027-01-04T00:04  500.00         :         o |           :
2027-01-04T00:05  501.00         :           | o         :
2027-01-04T00:06  500.00         :         o |           :
2027-01-04T00:07  501.00         :           | o         :
2027-01-04T00:08  500.00         :         o |           :
2027-01-04T00:09  501.00         :           | o         :
2027-01-04T00:10  500.00         :         o |           :
2027-01-04T00:11  501.00         :           | o         :
2027-01-04T00:12  500.00         :         o |           :
2027-01-04T00:13  501.00         :           | o         :
2027-01-04T00:14  500.00         :         o |           :
2027-01-04T00:15  501.00         :           | o         :
2027-01-04T00:16  500.00         :         o |           :
2027-01-04T00:17  501.00         :           | o         :
2027-01-04T00:18  500.00         :         o |           :
2027-01-04T00:19  501.00         :           | o         :
                         ----------------------------------------- baseline ends
2027-01-04T00:20  501.00         :           | o         :
2027-01-04T00:21  501.00         :           | o         :
2027-01-04T00:22  501.00         :           | o         :
2027-01-04T00:23  501.00         :           | o         :
                         ----------------------------------------- process change
2027-01-04T00:46  501.00         :           | o         :
2027-01-04T00:47  501.00         :           | o         :
2027-01-04T00:48  501.00         :           | o         :
2027-01-04T00:49  501.00         :           | o         :
2027-01-04T00:50  501.00         :           | o         :
2027-01-04T00:51  500.00         :         o |           :
2027-01-04T00:52  497.00     X   :           |           :         low outlier

Moving range: center 1.00, limits 0.00 to 3.27
                       ----------------------------------------- baseline begins
2027-01-04T00:00     -
2027-01-04T00:01  1.00                :    o           :
2027-01-04T00:02  1.00                :    o           :
2027-01-04T00:03  1.00                :    o           :
2027-01-04T00:04  1.00                :    o           :
2027-01-04T00:05  1.00                :    o           :
2027-01-04T00:06  1.00                :    o           :
2027-01-04T00:07  1.00                :    o           :
2027-01-04T00:08  1.00                :    o           :
2027-01-04T00:09  1.00                :    o           :
2027-01-04T00:10  1.00                :    o           :
2027-01-04T00:11  1.00                :    o           :
2027-01-04T00:12  1.00                :    o           :
2027-01-04T00:13  1.00                :    o           :
2027-01-04T00:14  1.00                :    o           :
2027-01-04T00:15  1.00                :    o           :
2027-01-04T00:16  1.00                :    o           :
2027-01-04T00:17  1.00                :    o           :
2027-01-04T00:18  1.00                :    o           :
2027-01-04T00:19  1.00                :    o           :
                       ----------------------------------------- baseline ends
2027-01-04T00:20  0.00                o    |           :
2027-01-04T00:21  0.00                o    |           :
2027-01-04T00:22  0.00                o    |           :
2027-01-04T00:23  0.00                o    |           :
                       ----------------------------------------- process change
2027-01-04T00:46     -
2027-01-04T00:47  0.00                o    |           :
2027-01-04T00:48  0.00                o    |           :
2027-01-04T00:49  0.00                o    |           :
2027-01-04T00:50  0.00                o    |           :
2027-01-04T00:51  1.00                :    o           :
2027-01-04T00:52  3.00                :    |          o:

== 750g ==
Individuals chart (I-MR), for single measurements
Baseline: 20 readings in 20 samples, from 2027-01-04T00:24 to 2027-01-04T00:43
Process change: 2027-01-04T00:24

Value: center 750.00, limits 744.68 to 755.32
                         ----------------------------------------- baseline begins
2027-01-04T00:24  749.00         :         o |           :
2027-01-04T00:25  751.00         :           | o         :
2027-01-04T00:26  749.00         :         o |           :
2027-01-04T00:27  751.00         :           | o         :
2027-01-04T00:28  749.00         :         o |           :
2027-01-04T00:29  751.00         :           | o         :
2027-01-04T00:30  749.00         :         o |           :
2027-01-04T00:31  751.00         :           | o         :
2027-01-04T00:32  749.00         :         o |           :
2027-01-04T00:33  751.00         :           | o         :
2027-01-04T00:34  749.00         :         o |           :
2027-01-04T00:35  751.00         :           | o         :
2027-01-04T00:36  749.00         :         o |           :
2027-01-04T00:37  751.00         :           | o         :
2027-01-04T00:38  749.00         :         o |           :
2027-01-04T00:39  751.00         :           | o         :
2027-01-04T00:40  749.00         :         o |           :
2027-01-04T00:41  751.00         :           | o         :
2027-01-04T00:42  749.00         :         o |           :
2027-01-04T00:43  751.00         :           | o         :
                         ----------------------------------------- baseline ends
2027-01-04T00:44  744.00       X :           |           :         low outlier
2027-01-04T00:45  750.00         :           o           :

Moving range: center 2.00, limits 0.00 to 6.53
                       ----------------------------------------- baseline begins
2027-01-04T00:24     -
2027-01-04T00:25  2.00                :    o           :
2027-01-04T00:26  2.00                :    o           :
2027-01-04T00:27  2.00                :    o           :
2027-01-04T00:28  2.00                :    o           :
2027-01-04T00:29  2.00                :    o           :
2027-01-04T00:30  2.00                :    o           :
2027-01-04T00:31  2.00                :    o           :
2027-01-04T00:32  2.00                :    o           :
2027-01-04T00:33  2.00                :    o           :
2027-01-04T00:34  2.00                :    o           :
2027-01-04T00:35  2.00                :    o           :
2027-01-04T00:36  2.00                :    o           :
2027-01-04T00:37  2.00                :    o           :
2027-01-04T00:38  2.00                :    o           :
2027-01-04T00:39  2.00                :    o           :
2027-01-04T00:40  2.00                :    o           :
2027-01-04T00:41  2.00                :    o           :
2027-01-04T00:42  2.00                :    o           :
2027-01-04T00:43  2.00                :    o           :
                       ----------------------------------------- baseline ends
2027-01-04T00:44  7.00                :    |           :X        high outlier
2027-01-04T00:45  6.00                :    |          o:

Key: | center   : limit   o ordinary   < > off the scale
     X outlier   S sustained shift   C steady climb   F steady fall

3 warnings

1. 750g: Value: low outlier, began at 2027-01-04T00:44
  744.00 is below the lower limit of 744.68
  line 46  2027-01-04T00:44  744

2. 750g: Moving range: high outlier, began at 2027-01-04T00:44
  7.00 is above the upper limit of 6.53
  line 45  2027-01-04T00:43  751
  line 46  2027-01-04T00:44  744

3. 500g: Value: low outlier, began at 2027-01-04T00:52
  497.00 is below the lower limit of 497.84
  line 54  2027-01-04T00:52  497
