p chart, for defective units in samples of varying size
Baseline: 20 readings in 20 samples, from 2027-01-04T00:00 to 2027-01-04T00:19
Caution: a high outlier is impossible in 1 sample, with so few units inspected
Process change: 2027-01-04T00:28

Defective units per 100: center 20.00, limits 14.00 to 26.00 for a sample of 400
                        ----------------------------------------- baseline begins
2027-01-04T00:00  24.00                     |       o
2027-01-04T00:01  19.00         :         o |           :
2027-01-04T00:02  24.00                     |       o
2027-01-04T00:03  19.00         :         o |           :
2027-01-04T00:04  24.00                     |       o
2027-01-04T00:05  19.00         :         o |           :
2027-01-04T00:06  24.00                     |       o
2027-01-04T00:07  19.00         :         o |           :
2027-01-04T00:08  24.00                     |       o
2027-01-04T00:09  19.00         :         o |           :
2027-01-04T00:10  24.00                     |       o
2027-01-04T00:11  19.00         :         o |           :
2027-01-04T00:12  24.00                     |       o
2027-01-04T00:13  19.00         :         o |           :
2027-01-04T00:14  24.00                     |       o
2027-01-04T00:15  19.00         :         o |           :
2027-01-04T00:16  24.00                     |       o
2027-01-04T00:17  19.00         :         o |           :
2027-01-04T00:18  24.00                     |       o
2027-01-04T00:19  19.00         :         S |           :         sustained shift down begins
                        ----------------------------------------- baseline ends
2027-01-04T00:20  19.00    :              S |                :
2027-01-04T00:21  19.00    :              S |                :
2027-01-04T00:22  19.00    :              S |                :
2027-01-04T00:23  19.00    :              S |                :
2027-01-04T00:24  19.00    :              S |                :
2027-01-04T00:25  19.00    :              S |                :
2027-01-04T00:26  19.00    :              S |                :
2027-01-04T00:27  19.00    :              S |                :
                        ----------------------------------------- process change
2027-01-04T00:28   0.00 <o                  |

Key: | center   : limit   o ordinary   < > off the scale
     X outlier   S sustained shift   C steady climb   F steady fall

1 warning

1. Defective units per 100: sustained shift down, began at 2027-01-04T00:19
  9 points in a row are below the center
  line 21  2027-01-04T00:19  76 of 400
  line 22  2027-01-04T00:20  38 of 200
  line 23  2027-01-04T00:21  38 of 200
  line 24  2027-01-04T00:22  38 of 200
  line 25  2027-01-04T00:23  38 of 200
  line 26  2027-01-04T00:24  38 of 200
  line 27  2027-01-04T00:25  38 of 200
  line 28  2027-01-04T00:26  38 of 200
  line 29  2027-01-04T00:27  38 of 200
