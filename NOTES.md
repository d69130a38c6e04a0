# Notes

## Open questions
None.

## Rules that must always hold
1. Readings after the baseline never move its limits.
2. Every warning lists exactly the readings that triggered it.
3. A run never continues across a declared process change.
4. A baseline with too few readings is refused.
5. Every outlier, sustained shift and steady climb is reported once, under its name and from where it
   began, and nothing else raises a warning. `--since` leaves out just those that ended before its time.
6. On an individuals chart, every reading beyond a limit is listed in an outlier warning of the Value
   panel, and no other reading is. With `--since`, that's every such reading from its time on.
7. A run of counts below the center is a shift exactly when it has 9 points or more and at least 15
   were expected.
8. An individuals chart's limits never rest on fewer than 10 moving ranges.
9. Every sample is charted once, under the name in force at its time, or else is counted as not judged.
   With `--since`, that's every sample from its time on.
10. No reading of one name affects another name's chart, limits or warnings.
11. A name's limits and warnings are those that a file of just its readings gets, with the same period
    and changes.
12. `--since` never changes the kind of chart or its limits, and never gets a refused file accepted.
13. A run without `--since` prints the full report, with nothing added.
14. A pair of lone ditto marks never joins two rows without a refusal.
15. A heading says that a high outlier is impossible exactly when one of its product's samples couldn't
    be one with every unit defective.

## Other rules
- A baseline needs 20 samples. Readings that share a time are one sample, so 4 groups of 5 aren't enough.
- A baseline's period may end after the log does. Each new reading in it then joins the baseline, and
  moves the limits.
- A plain process change ends runs and sets no new limits. To judge the new process by its own limits,
  give it a name and a baseline. A baseline may span a change, and then has one center for both
  processes.
- A name's section lists every change at whose time it's in force, even one that puts it in force
  again. A plain change at the moment of a named one goes with the new name. Changes at one moment each
  get a line, in the command line's order.
- A name that has a period but no samples is refused, like any short baseline. A `none` with no samples
  gets `Not judged: 0 readings in 0 samples`, and adds nothing to the count of warnings. Only a named
  baseline may be `none`.
- With `--since`, a row is just as in the full report, with its scale, column widths and marks. So a run
  that began earlier has its S, C or F, but no row that says "begins".
- With `--since`, the dividers "process change" and "baseline begins" stay or go with the sample below
  them, and "baseline ends" with the one above. So a change from before that time may have a divider,
  though the heading leaves it out.
- With `--since`, a `none` with no samples from that time on counts 0 of them. Only a product with a
  period gets `No samples to show`, and then no line of its heading is given.
- Faults are reported in this order: the options, the file's cells, mixed UTC offsets, and then each
  name's baseline. Only the last has a name in front.
- After `Baseline:`, a heading has the caution about the baseline's own warnings, then the caution about
  small samples or the line about units, and then the process changes.
- Warnings that begin at one sample are in the order of their panels. Within a panel, a high outlier
  comes first, and then a low one, a shift, and a climb or a fall.
- A run that outlasts its minimum is listed whole: a shift of 12 points is one warning that lists the
  readings of all 12.
- The baseline fixes the chart, its center and its deviation. A later sample gets the limits for its
  size, except on an individuals chart.
- A point that's on a limit, to about 15 digits, isn't an outlier. One exactly on the center ends a
  shift, and a tie ends a climb or a fall. Means are compared as decimals, so 0.1 and 0.2 tie with 0.15.
- Every sample is charted and watched, including those in and before the baseline. A run may cross the
  baseline's ends. If the baseline's own points make a pattern, even as part of a longer run, the
  heading has a caution. Their readings still count toward the limits. Only the part of a run that's
  inside the baseline counts toward that caution's 9 points and 15 expected.
- Whether a sample could be a high outlier goes by its limit as charted, even if it's in the baseline,
  where more defective units would have moved that limit.
- What's expected in a run is worked out exactly, from each row's amount as it was written, to 15
  digits or more. A run that reaches 15 expected is reported from its first point. One that doesn't gets
  no warning and no S.
- A sample at the very time of a change belongs to the new process. There's no moving range across a
  change, on the chart or in the limits.
- An individuals chart is refused if changes leave its baseline fewer than 10 moving ranges, even none.
  That's checked after the 20 samples, and before the lack of variation.
- A baseline is refused if its limits would have no width: if single readings never move except at a
  change, if no group varies within itself, if there are no defects, or if every unit is defective.
  Counts that are merely all the same are charted.
- Sigma comes from the mean moving range, or from the mean of the groups' deviations, each corrected
  for its size. Even small groups get an S chart, and there's no R chart.
- On an individuals chart, a stray group has a single reading's limits. It gets one outlier for each
  limit that any of its readings is beyond, the high one first. That warning lists just those readings,
  in the file's order, and its sentence gives the farthest. The row gives the mean and draws it as o,
  S, C or F, and an X at each such farthest reading covers whatever is there. Limits, moving ranges,
  shifts, climbs and falls go by the means, and their warnings list whole samples.
- On an X-bar chart, a single reading has no point on the S panel.
- On an np or c chart, a sample of another size is scaled to the baseline's size. A p chart is per 100
  units. Counts that share a time are added up.
- Amounts that share a time are added up to 14 digits, so 0.1 and 0.2 are the size of 0.3. Whole
  amounts are added exactly, up to about 9e15.
- No limit for a count or a spread is below zero, and none for defective units is above all of them.
- A panel's heading, scale and decimal places go by the limits for the baseline's median sample size.
  Of two in the middle, that's the larger. A warning shows more places where it takes them to tell an
  outlier from its limit.
- A time is a date, YYYY-MM-DD, and optionally a time of day. A date alone is its midnight, but at the
  end of `--baseline` it takes in the whole day. Times are compared to the microsecond, and second 60
  is the start of the next minute.
- Either all times have a UTC offset, in the file and the options, or none do. That includes `--since`,
  and samples that aren't judged or shown. Two named changes of which only one has an offset are refused
  for that, and never as being at one moment. Without offsets, the hour that repeats when clocks go back
  can't be told from the first one. A date alone has no offset.
- Rows may be in any order. Column names may be in any case, and other columns are ignored, even if
  they share a name. One bad or empty cell refuses the whole file, with its line.
- A row that's there twice is two readings, and a last row with no line ending is read as it stands.
- In the rule about lone quotes, tabs and no-break or other Unicode spaces count as spaces, and a bare CR
  as a line break, or rule 14 wouldn't hold. It's checked before the row's other faults, unless the row
  isn't CSV at all, as when a quote is never closed or has a space after its close.
- So that the arithmetic stays finite and exact, a measurement is within ±1e100, a count is at most
  1e15, and an amount inspected for defects is from 1e-100 to 1e100.
