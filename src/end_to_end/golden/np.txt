np chart, for defective units in samples of one size
Baseline: 20 readings in 20 samples, from 2027-01-04T00:00 to 2027-01-04T00:19

Defective units per 100: center 10.00, limits 1.00 to 19.00 for a sample of 100
                        ----------------------------------------- baseline begins
2027-01-04T00:00   8.00         :        o  |           :
2027-01-04T00:01  12.00         :           |  o        :
2027-01-04T00:02   8.00         :        o  |           :
2027-01-04T00:03  12.00         :           |  o        :
2027-01-04T00:04   8.00         :        o  |           :
2027-01-04T00:05  12.00         :           |  o        :
2027-01-04T00:06   8.00         :        o  |           :
2027-01-04T00:07  12.00         :           |  o        :
2027-01-04T00:08   8.00         :        o  |           :
2027-01-04T00:09  12.00         :           |  o        :
2027-01-04T00:10   8.00         :        o  |           :
2027-01-04T00:11  12.00         :           |  o        :
2027-01-04T00:12   8.00         :        o  |           :
2027-01-04T00:13  12.00         :           |  o        :
2027-01-04T00:14   8.00         :        o  |           :
2027-01-04T00:15  12.00         :           |  o        :
2027-01-04T00:16   8.00         :        o  |           :
2027-01-04T00:17  12.00         :           |  o        :
2027-01-04T00:18   8.00         :        o  |           :
2027-01-04T00:19  12.00         :           |  o        :
                        ----------------------------------------- baseline ends
2027-01-04T00:20  12.00         :           |  F        :         steady fall begins
2027-01-04T00:21  11.00         :           |F          :
2027-01-04T00:22  10.00         :           F           :
2027-01-04T00:23   9.00         :          F|           :
2027-01-04T00:24   8.00         :        F  |           :
2027-01-04T00:25   2.00          X  :       |       :             low outlier

Key: | center   : limit   o ordinary   < > off the scale
     X outlier   S sustained shift   C steady climb   F steady fall

2 warnings

1. Defective units per 100: steady fall, began at 2027-01-04T00:20
  6 points in a row keep falling
  line 22  2027-01-04T00:20  12 of 100
  line 23  2027-01-04T00:21  11 of 100
  line 24  2027-01-04T00:22  10 of 100
  line 25  2027-01-04T00:23  9 of 100
  line 26  2027-01-04T00:24  8 of 100
  line 27  2027-01-04T00:25  4 of 200

2. Defective units per 100: low outlier, began at 2027-01-04T00:25
  2.00 is below the lower limit of 3.64
  line 27  2027-01-04T00:25  4 of 200
