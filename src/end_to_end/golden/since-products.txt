Since 2027-01-04T00:43

== 500g ==
Individuals chart (I-MR), for single measurements
Baseline: 20 readings in 20 samples, from 2027-01-04T00:00 to 2027-01-04T00:19
Process change: 2027-01-04T00:45

Value: center 500.50, limits 497.84 to 503.16
                         ----------------------------------------- process change
2027-01-04T00:45  500.00         :         o |           :
2027-01-04T00:46  501.00         :           | o         :
2027-01-04T00:47  504.00         :           |           :   X     high outlier

Moving range: center 1.00, limits 0.00 to 3.27
                       ----------------------------------------- process change
2027-01-04T00:45     -
2027-01-04T00:46  1.00                :    o           :
2027-01-04T00:47  3.00                :    |          o:

== 750g ==
No samples to show

== 1kg ==
Not judged: 2 readings in 2 samples

Key: | center   : limit   o ordinary   < > off the scale
     X outlier   S sustained shift   C steady climb   F steady fall

1 warning (2 samples not judged)

1. 500g: Value: high outlier, began at 2027-01-04T00:47
  504.00 is above the upper limit of 503.16
  line 49  2027-01-04T00:47  504
