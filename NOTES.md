# Notes

## Open questions
- **How few readings are too few?** The spec gives no number. A baseline needs 20 samples, the usual
  textbook minimum. Readings that share a time are one sample, so 4 groups of 5 aren't enough.
- **Does a process change call for new limits?** Here it only ends runs, even inside the baseline. To
  judge the new process by its own limits, run the command again with a later baseline.
- **Which readings triggered a run that outlasts its minimum?** Here, all of it: a shift of 12 points
  is one warning that lists the readings of all 12.
- **What if a later sample has another size?** The baseline fixes the chart, its center and its
  deviation, and with them the limits for every size. A sample is judged by the limits for its size.

## Rules that must always hold
1. Readings after the baseline never move its limits.
2. Every warning lists exactly the readings that triggered it.
3. A run never continues across a declared process change.
4. A baseline with too few readings is refused.
5. Every outlier, sustained shift and steady climb is reported once, under its name and from where it
   began, and nothing else raises a warning.
