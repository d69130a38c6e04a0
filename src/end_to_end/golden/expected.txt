== cans ==
c chart, for defects in samples of one size
Baseline: 20 readings in 20 samples, from 2027-01-04T00:00 to 2027-01-04T00:19
Each row counts as one unit, since no column is named inspected

Defects: center 0.30, limits 0.00 to 1.94 for a sample of 1
                       ----------------------------------------- baseline begins
2027-01-04T00:00  0.00                   o |           :
2027-01-04T00:01  1.00                   : |    o      :
2027-01-04T00:02  0.00                   o |           :
2027-01-04T00:03  0.00                   o |           :
2027-01-04T00:04  0.00                   o |           :
2027-01-04T00:05  1.00                   : |    o      :
2027-01-04T00:06  0.00                   o |           :
2027-01-04T00:07  0.00                   o |           :
2027-01-04T00:08  1.00                   : |    o      :
2027-01-04T00:09  0.00                   o |           :
2027-01-04T00:10  0.00                   o |           :
2027-01-04T00:11  0.00                   o |           :
2027-01-04T00:12  1.00                   : |    o      :
2027-01-04T00:13  0.00                   o |           :
2027-01-04T00:14  0.00                   o |           :
2027-01-04T00:15  1.00                   : |    o      :
2027-01-04T00:16  0.00                   o |           :
2027-01-04T00:17  0.00                   o |           :
2027-01-04T00:18  0.00                   o |           :
2027-01-04T00:19  1.00                   : |    o      :
                       ----------------------------------------- baseline ends
2027-01-04T00:20  0.00                   o |           :
2027-01-04T00:21  0.00                   o |           :
2027-01-04T00:22  0.00                   o |           :
2027-01-04T00:23  0.00                   o |           :
2027-01-04T00:24  0.00                   o |           :
2027-01-04T00:25  0.00                   o |           :
2027-01-04T00:26  0.00                   o |           :
2027-01-04T00:27  0.00                   o |           :
2027-01-04T00:28  0.00                   o |           :

== jars ==
c chart, for defects in samples of one size
Baseline: 20 readings in 20 samples, from 2027-01-04T00:29 to 2027-01-04T00:48
Each row counts as one unit, since no column is named inspected
Process change: 2027-01-04T00:29

Defects: center 2.00, limits 0.00 to 6.24 for a sample of 1
                       ----------------------------------------- baseline begins
2027-01-04T00:29  1.00               :  o  |           :
2027-01-04T00:30  3.00               :     |  o        :
2027-01-04T00:31  1.00               :  o  |           :
2027-01-04T00:32  3.00               :     |  o        :
2027-01-04T00:33  1.00               :  o  |           :
2027-01-04T00:34  3.00               :     |  o        :
2027-01-04T00:35  1.00               :  o  |           :
2027-01-04T00:36  3.00               :     |  o        :
2027-01-04T00:37  1.00               :  o  |           :
2027-01-04T00:38  3.00               :     |  o        :
2027-01-04T00:39  1.00               :  o  |           :
2027-01-04T00:40  3.00               :     |  o        :
2027-01-04T00:41  1.00               :  o  |           :
2027-01-04T00:42  3.00               :     |  o        :
2027-01-04T00:43  1.00               :  o  |           :
2027-01-04T00:44  3.00               :     |  o        :
2027-01-04T00:45  1.00               :  o  |           :
2027-01-04T00:46  3.00               :     |  o        :
2027-01-04T00:47  1.00               :  o  |           :
2027-01-04T00:48  3.00               :     |  o        :
                       ----------------------------------------- baseline ends
2027-01-04T00:49  0.00               S     |           :         sustained shift down begins
2027-01-04T00:50  0.00               S     |           :
2027-01-04T00:51  0.00               S     |           :
2027-01-04T00:52  0.00               S     |           :
2027-01-04T00:53  0.00               S     |           :
2027-01-04T00:54  0.00               S     |           :
2027-01-04T00:55  0.00               S     |           :
2027-01-04T00:56  0.00               S     |           :
2027-01-04T00:57  0.00               S     |           :

Key: | center   : limit   o ordinary   < > off the scale
     X outlier   S sustained shift   C steady climb   F steady fall

1 warning

1. jars: Defects: sustained shift down, began at 2027-01-04T00:49
  9 points in a row are below the center
  line 51  2027-01-04T00:49  0
  line 52  2027-01-04T00:50  0
  line 53  2027-01-04T00:51  0
  line 54  2027-01-04T00:52  0
  line 55  2027-01-04T00:53  0
  line 56  2027-01-04T00:54  0
  line 57  2027-01-04T00:55  0
  line 58  2027-01-04T00:56  0
  line 59  2027-01-04T00:57  0
