# Notes

## Rules that must always hold
### Reading the file
1. A pair of lone ditto marks never joins two rows without a refusal.

### Baselines and limits
2. Readings after the baseline never move its limits.
3. A baseline with too few readings is refused, and an individuals chart's limits never rest on fewer
   than 10 moving ranges.

### Warnings and cautions
4. Every outlier, sustained shift and steady climb is reported once, under its name and from where it
   began, and nothing else raises a warning.
5. Every warning lists exactly the readings that triggered it. On an individuals chart, every reading
   beyond a limit is listed in an outlier warning of the Value panel, and no other reading is.
6. A run never continues across a declared process change.
7. A run of counts below the center is a shift exactly when it has 9 points or more and at least 15
   were expected.
8. A heading says that a high outlier is impossible exactly when one of its product's samples couldn't
   be one with every unit defective.

### Products
9. Every sample is charted once, under the name in force at its time, or else is counted as not judged.
10. No reading of one name affects another. A name's chart, limits and warnings are those that a file of
    just its readings gets, with the same period and changes.

### `--since`
11. `--since` leaves out just the samples from before its time, and the warnings that ended before it.
    The rules above hold for all the rest. It never changes the kind of chart or its limits, and never
    gets a refused file accepted.

## Other rules
These are the ones that neither SPEC.md nor README.md gives.

### Reading the file
- Rows may be in any order. Column names may be in any case, and other columns are ignored, even if
  they share a name. One bad or empty cell refuses the whole file, with its line.
- A row that's there twice is two readings, and a last row with no line ending is read as it stands.
- So that the arithmetic stays finite and exact, a measurement is within ±1e100, a count is at most
  1e15, and an amount inspected for defects is from 1e-100 to 1e100.
- In the rule about lone quotes, tabs and no-break or other Unicode spaces count as spaces, and a bare CR
  as a line break, or rule 1 wouldn't hold. It's checked before the row's other faults, unless the row
  isn't CSV at all, as when a quote is never closed or has a space after its close.
- Faults are reported in this order: the options, the file's cells, mixed UTC offsets, and then each
  name's baseline. Only the last has a name in front.

### Times
- A time is a date, YYYY-MM-DD, and optionally a time of day. A date alone is its midnight, but at the
  end of `--baseline` it takes in the whole day. Times are compared to the microsecond, and second 60
  is the start of the next minute.
- The refusal of mixed UTC offsets takes in samples that aren't judged or shown, and a date alone has no
  offset. Two named changes of which only one has an offset are refused for that, and never as being at
  one moment.
- Without offsets, the hour that repeats when clocks go back can't be told from the first one.

### Samples and points
- Counts that share a time are added up. So are amounts, to 14 digits, which makes 0.1 and 0.2 the size
  of 0.3. Whole amounts are added exactly, up to about 9e15.
- On an np or c chart, a sample of another size is scaled to the baseline's size. A p chart is per 100
  units.
- A sample at the very time of a change belongs to the new process.

### Baselines and limits
- A baseline's period may end after the log does. Each new reading in it then joins the baseline, and
  moves the limits.
- A baseline may span a change, and then has one center for both processes.
- A baseline is refused if its limits would have no width: if single readings never move except at a
  change, if no group varies within itself, if there are no defects, or if every unit is defective.
  Counts that are merely all the same are charted.
- A baseline is checked for too few samples, then for too few moving ranges, even none, and then for a
  lack of variation.
- The baseline fixes the chart, its center and its deviation. A later sample gets the limits for its
  size, except on an individuals chart, where a stray group has a single reading's limits.
- Sigma comes from the mean moving range, or from the mean of the groups' deviations, each corrected
  for its size. Even small groups get an S chart, and there's no R chart.
- No limit for a count or a spread is below zero, and none for defective units is above all of them.

### Warnings and cautions
- Every sample is watched, including those in and before the baseline, and a run may cross the
  baseline's ends.
- A point that's on a limit, to about 15 digits, isn't an outlier. One exactly on the center ends a
  shift, and a tie ends a climb or a fall. Means are compared as decimals, so 0.1 and 0.2 tie with 0.15.
- What's expected in a run is worked out exactly, from each row's amount as it was written, to 15
  digits or more. A run that reaches 15 expected is reported from its first point. One that doesn't gets
  no warning and no S.
- On an individuals chart, a stray group gets one outlier for each limit that any of its readings is
  beyond. That warning lists just those readings, in the file's order, and its sentence gives the
  farthest. Limits, moving ranges, shifts, climbs and falls go by the means, and their warnings list
  whole samples.
- If the baseline's own points make a pattern, even as part of a longer run, the heading has a caution.
  Their readings still count toward the limits. Only the part of a run that's inside the baseline counts
  toward that caution's 9 points and 15 expected.
- Whether a sample could be a high outlier goes by its limit as charted, even if it's in the baseline,
  where more defective units would have moved that limit.

### Products
- A name that has a period but no samples is refused, like any short baseline. A `none` with no samples
  gets `Not judged: 0 readings in 0 samples`, and adds nothing to the count of warnings. Only a named
  baseline may be `none`.
- A name's section lists every change at whose time it's in force, even one that puts it in force
  again. A plain change at the moment of a named one goes with the new name. Changes at one moment each
  get a line, in the command line's order.

### The report's layout
- After `Baseline:`, a heading has the caution about the baseline's own warnings, then the caution about
  small samples or the line about units, and then the process changes.
- A panel's heading, scale and decimal places go by the limits for the baseline's median sample size.
  Of two in the middle, that's the larger. A warning shows more places where it takes them to tell an
  outlier from its limit.
- On an individuals chart, a stray group's row gives its mean and draws it as o, S, C or F. An X at each
  outlier's farthest reading covers whatever is there.
- Warnings that begin at one sample are in the order of their panels. Within a panel, a high outlier
  comes first, and then a low one, a shift, and a climb or a fall.
