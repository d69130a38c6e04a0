Individuals chart (I-MR), for single measurements
Baseline: 20 readings in 20 samples, from 2027-01-04T00:00 to 2027-01-04T00:19
Process change: 2027-01-04T00:33

Value: center 10.50, limits 7.84 to 13.16
                        ----------------------------------------- baseline begins
2027-01-04T00:00  10.00         :         o |           :
2027-01-04T00:01  11.00         :           | o         :
2027-01-04T00:02  10.00         :         o |           :
2027-01-04T00:03  11.00         :           | o         :
2027-01-04T00:04  10.00         :         o |           :
2027-01-04T00:05  11.00         :           | o         :
2027-01-04T00:06  10.00         :         o |           :
2027-01-04T00:07  11.00         :           | o         :
2027-01-04T00:08  10.00         :         o |           :
2027-01-04T00:09  11.00         :           | o         :
2027-01-04T00:10  10.00         :         o |           :
2027-01-04T00:11  11.00         :           | o         :
2027-01-04T00:12  10.00         :         o |           :
2027-01-04T00:13  11.00         :           | o         :
2027-01-04T00:14  10.00         :         o |           :
2027-01-04T00:15  11.00         :           | o         :
2027-01-04T00:16  10.00         :         o |           :
2027-01-04T00:17  11.00         :           | o         :
2027-01-04T00:18  10.00         :         o |           :
2027-01-04T00:19  11.00         :           | o         :
                        ----------------------------------------- baseline ends
2027-01-04T00:20   9.00         :    C      |           :         steady climb begins
2027-01-04T00:21   9.60         :       C   |           :
2027-01-04T00:22  10.10         :         C |           :
2027-01-04T00:23  10.70         :           |C          :
2027-01-04T00:24  11.20         :           |  C        :
2027-01-04T00:25  11.80         :           |     F     :         steady fall begins
2027-01-04T00:26  11.30         :           |   F       :
2027-01-04T00:27  10.80         :           |F          :
2027-01-04T00:28  10.20         :          F|           :
2027-01-04T00:29   9.70         :       F   |           :
2027-01-04T00:30   9.10         :     F     |           :
2027-01-04T00:31   9.40         :      o    |           :
2027-01-04T00:32   9.90         :        o  |           :
                        ----------------------------------------- process change
2027-01-04T00:33  10.90         :           | o         :
2027-01-04T00:34  11.40         :           |   o       :
2027-01-04T00:35  11.90         :           |     o     :
2027-01-04T00:36  11.40         :           |   o       :
2027-01-04T00:37  10.90         :           | o         :
2027-01-04T00:38  10.90         :           | o         :
2027-01-04T00:39  10.20         :          o|           :
2027-01-04T00:40   9.60         :       o   |           :

Moving range: center 1.00, limits 0.00 to 3.27
                       ----------------------------------------- baseline begins
2027-01-04T00:00     -
2027-01-04T00:01  1.00                :    o           :
2027-01-04T00:02  1.00                :    o           :
2027-01-04T00:03  1.00                :    o           :
2027-01-04T00:04  1.00                :    o           :
2027-01-04T00:05  1.00                :    o           :
2027-01-04T00:06  1.00                :    o           :
2027-01-04T00:07  1.00                :    o           :
2027-01-04T00:08  1.00                :    o           :
2027-01-04T00:09  1.00                :    o           :
2027-01-04T00:10  1.00                :    o           :
2027-01-04T00:11  1.00                :    o           :
2027-01-04T00:12  1.00                :    o           :
2027-01-04T00:13  1.00                :    o           :
2027-01-04T00:14  1.00                :    o           :
2027-01-04T00:15  1.00                :    o           :
2027-01-04T00:16  1.00                :    o           :
2027-01-04T00:17  1.00                :    o           :
2027-01-04T00:18  1.00                :    o           :
2027-01-04T00:19  1.00                :    o           :
                       ----------------------------------------- baseline ends
2027-01-04T00:20  2.00                :    |    o      :
2027-01-04T00:21  0.60                :  o |           :
2027-01-04T00:22  0.50                : o  |           :
2027-01-04T00:23  0.60                :  o |           :
2027-01-04T00:24  0.50                : o  |           :
2027-01-04T00:25  0.60                :  o |           :
2027-01-04T00:26  0.50                : o  |           :
2027-01-04T00:27  0.50                : o  |           :
2027-01-04T00:28  0.60                :  o |           :
2027-01-04T00:29  0.50                : o  |           :
2027-01-04T00:30  0.60                :  o |           :
2027-01-04T00:31  0.30                :o   |           :
2027-01-04T00:32  0.50                : o  |           :
                       ----------------------------------------- process change
2027-01-04T00:33     -
2027-01-04T00:34  0.50                : o  |           :
2027-01-04T00:35  0.50                : o  |           :
2027-01-04T00:36  0.50                : o  |           :
2027-01-04T00:37  0.50                : o  |           :
2027-01-04T00:38  0.00                o    |           :
2027-01-04T00:39  0.70                :  o |           :
2027-01-04T00:40  0.60                :  o |           :

Key: | center   : limit   o ordinary   < > off the scale
     X outlier   S sustained shift   C steady climb   F steady fall

2 warnings

1. Value: steady climb, began at 2027-01-04T00:20
  6 points in a row keep rising
  line 22  2027-01-04T00:20  9
  line 23  2027-01-04T00:21  9.6
  line 24  2027-01-04T00:22  10.1
  line 25  2027-01-04T00:23  10.7
  line 26  2027-01-04T00:24  11.2
  line 27  2027-01-04T00:25  11.8

2. Value: steady fall, began at 2027-01-04T00:25
  6 points in a row keep falling
  line 27  2027-01-04T00:25  11.8
  line 28  2027-01-04T00:26  11.3
  line 29  2027-01-04T00:27  10.8
  line 30  2027-01-04T00:28  10.2
  line 31  2027-01-04T00:29  9.7
  line 32  2027-01-04T00:30  9.1
