# spc: process control charts

Give it timed measurements or defect counts, and a period when things ran well. It chooses a control
chart, sets limits from that period, draws the chart in text, and lists each warning with its
pattern, where it began and the readings that triggered it. It's written in Stet, and Python's
`statistics` module supplies the means and deviations.

## Running it
Building needs Python 3.11 or later and a C compiler. Keep the folder main.foreign beside the program.

    stet build
    tmp/main examples/fill-weights.csv \
      --baseline 2027-01-04T06:00..2027-01-04T10:45 --change 2027-01-04T14:10

Time runs down the page. These are parts of [the whole output](examples/fill-weights.txt):

    2027-01-04 11:15  499.30         :      o    |           :
    2027-01-04 11:30  497.90     X   :           |           :         low outlier
    2027-01-04 11:45  499.20         :     o     |           :
    2027-01-04 12:00  500.60         :           |    S      :         sustained shift up begins
    2027-01-04 12:15  500.90         :           |      S    :

    1. Value: low outlier, began at 2027-01-04 11:30
      497.90 is below the lower limit of 498.46
      line 24  2027-01-04 11:30  497.9

- The file is CSV, or `-` for standard input. Rows that share a time are one *sample*.
- A quoted cell that spans lines is refused if its text begins, after any spaces, with a comma or a line
  break. That's what two ditto marks (`"`) look like to CSV, which would join their rows and lose a
  reading. It goes for every column and the header, and the message gives the row's first line. Other
  quoted cells may span lines, so other stray quotes can still join rows, as `"ok` does with a later `6"`.
- `--baseline FROM..TO` includes both ends, and needs at least 20 samples. An individuals chart also
  needs 10 moving ranges there, and has none across a process change.
- `--change TIME` declares a process change, and may be repeated. It ends runs and sets no new limits. To
  judge the new process by its own limits, give it a name and a baseline.
- Both may have a name in front, to chart [several products](#several-products).
- `--since TIME` shows just what has happened [since a handover](#since-a-handover).
- The exit code is 0 for a chart, with or without warnings, 1 for data that's refused, 2 for a wrong
  option or a file that can't be read, and 3 if the chart couldn't be written. If a pipe's reader
  stops early, as `head` does, it's 141.

| Columns | The baseline's samples | Chart |
|-|-|-|
| `time,value` | mostly single readings | Individuals and moving range |
| `time,value` | at least half are groups | X-bar and S |
| `time,defective,inspected` | one size, or varying | np, or p |
| `time,defects`, and optionally `inspected` | one size, or varying | c, or u |

| Warning | Pattern |
|-|-|
| High or low outlier | A point beyond a three-sigma limit. On an individuals chart, any reading beyond one |
| Sustained shift up or down | 9 or more points in a row on one side of the center. For counts, a shift down also needs 15 expected |
| Steady climb or fall | 6 or more points in a row that keep rising, or keep falling |

If defects are rare, most samples of a steady line are below the center. So on np, p, c and u charts,
a run is a shift down only if its samples together were expected to hold at least 15 defects, or
defective units. That's the baseline's total count, divided by its total amount inspected, times the
run's. The price is that at 0.3 defects a sample, an improvement takes 50 samples to show. A shift up
needs just its 9 points, since it's the costly one to miss.

On an np or p chart, a sample can be so small that it wouldn't be a high outlier even if all its units
were defective. The heading counts such samples, including the baseline's:

    Caution: a high outlier is impossible in 111 samples, with so few units inspected

If a file of defects has no `inspected` column, each row is one unit. So a column such as
`units inspected` is ignored, and three rows at one time are three units. Each heading says so:

    Each row counts as one unit, since no column is named inspected

## Several products
Name the baselines, and one run charts each product by its own limits. Here the line changes over from
500 g packs to 750 g at 09:35, and returns at 13:35:

    tmp/main examples/changeover.csv \
      --baseline 500g=2027-01-05T06:00..2027-01-05T09:10 \
      --baseline 750g=2027-01-05T09:40..2027-01-05T12:50 \
      --change 750g=2027-01-05T09:35 --change 500g=2027-01-05T13:35

Each name gets a section, and the warnings are in one list, in the order in which they began. These are
parts of [the whole output](examples/changeover.txt):

    == 500g ==
    ...
    Value: center 500.05, limits 498.69 to 501.41
    ...
    2027-01-05 09:30  500.70         :           |     o     :
                             ----------------------------------------- process change
    2027-01-05 13:40  500.10         :           |o          :
    ...
    == 750g ==
    ...
    Value: center 749.78, limits 747.37 to 752.19
    ...
    2027-01-05 13:20  747.10        X:           |           :         low outlier
    ...
    2 warnings

    1. 750g: Value: low outlier, began at 2027-01-05 13:20
      747.10 is below the lower limit of 747.37
      line 46  2027-01-05 13:20  747.1

    2. 500g: Value: high outlier, began at 2027-01-05 14:50
      501.50 is above the upper limit of 501.41
      line 55  2027-01-05 14:50  501.5

- A name is an ASCII letter or digit, followed by any number of those, `-`, `_` or `.`. Case matters.
- `--change NAME=TIME` is a process change that also puts that name in force, from that very time until
  the next named change. Before any, the first baseline on the command line is in force. A plain change
  keeps the name in force, and changes may be given in any order.
- A sample belongs to the name in force at its time, and a name's baseline is just its own samples in
  its period. So periods may overlap, and a baseline may gather several short batches.
- A product that comes back gets its old limits, and its runs and moving ranges start afresh.
- `--baseline NAME=none` is for a product with too little data yet. Its samples are only counted, as in
  `No warnings (4 samples not judged)`.
- If any baseline is refused, so is the whole file, and the message names the first such.
- The exit code is 2 for a malformed name, two baselines of one name, an unnamed baseline beside any
  other, a change whose name has no baseline, two names put in force at one moment, or baselines that
  are all `none`.

## Since a handover
`--since TIME` leaves what's earlier out of the report. A sample at that very time is shown, and a date
alone is its midnight. The whole file is still judged, so the kind of chart and its limits are the same,
and a file that's refused stays refused.

    tmp/main examples/fill-weights.csv \
      --baseline 2027-01-04T06:00..2027-01-04T10:45 --change 2027-01-04T14:10 \
      --since 2027-01-04T14:00

These are parts of [the whole output](examples/handover.txt):

    Since 2027-01-04T14:00

    Individuals chart (I-MR), for single measurements
    Baseline: 20 readings in 20 samples, from 2027-01-04 06:00 to 2027-01-04 10:45
    Process change: 2027-01-04T14:10

    Value: center 500.01, limits 498.46 to 501.56
    2027-01-04 14:00  500.90         :           |      S    :
                             ----------------------------------------- process change
    2027-01-04 14:15  499.20         :     C     |           :         steady climb begins
    ...
    2 warnings

    1. Value: sustained shift up, began at 2027-01-04 12:00
      9 points in a row are above the center
      line 26  2027-01-04 12:00  500.6

- A warning is left out if it ended before that time. The rest are counted, and numbered from 1.
- A warning always lists all the readings that triggered it. So a run that began earlier and reached
  that time, like the shift above, is listed whole, and a moving range's outlier has both its samples.
- Headings give only the process changes from that time on. Their other lines, and the rows that
  remain, are just as in the full report, with its scale, column widths and marks. So the shift above has
  its S, but no row that says "begins".
- The dividers "process change" and "baseline begins" stay or go with the sample below them, and
  "baseline ends" with the one above. So a change that the heading leaves out may still have a divider.
- Samples that aren't judged are counted from that time on, even if that makes 0.
- A product that has a period but no samples from then on gets the line `No samples to show` in place of
  its heading and chart, and so does a run without names. The exit code is still 0.
- A malformed or repeated `--since` exits with 2. Its time must have a UTC offset if the other times do,
  and none if they don't, or the exit code is 1.

## What's proved
The proofs cover which readings go where, and which points raise a warning. They don't rule out a crash,
and they all rely on three jobs that are [only tested](#whats-only-tested):
- **Reading:** that each row of the file becomes the right reading, and that each option is understood.
- **The numbers:** the choice of chart, each sample's size and plotted value, and the limits' formulas.
- **The report:** that its text shows what was found.

Of products, where a run without names counts as one:
- Every reading goes, unchanged, to the one product that's in force at its time. Each product has one
  section, in the command line's order.
- A product is judged on just its own readings, with its baseline period and all of the process changes.
  So no other product's reading goes into its chart, limits or warnings. A `none` keeps all of its
  samples, as not judged.

Of each product's chart:
- The center and the deviation behind the limits are worked out once, by a step that's given the baseline
  period's readings and no others. Later readings, anywhere in the file, don't change what it's given.
- Every point's limits come from that step's result and the size of the point's sample.
- Grouping readings into samples loses none. The chart has all its panels, and each has a point for every
  sample, except that there's no deviation of a single reading, and no moving range at the start or
  across a change.

Of warnings:
- Each warning is a whole run of the pattern that it names, as the table of warnings has it. Wherever
  points make a pattern with no process change among them, a warning takes them all in. No point of a
  panel is reported twice for one pattern. The moving range and S panels raise outliers only.
- A warning holds all the readings of its run's samples, and no others, with two exceptions. One about a
  moving range also holds those of the sample before. An outlier on an individuals chart's Value panel
  holds just those that are beyond its limit.
- On an individuals chart, every reading beyond a limit is in such an outlier, and no other reading is.
- No warning holds readings from both sides of a declared process change.
- A whole run of 9 or more counts below the center is a shift exactly when at least 15 were expected in
  it, with no rounding.

Of `--since`:
- Each product is judged on the same readings, period and changes as without it, and any refusal still
  refuses the file.
- Its rule picks exactly the samples from its time on, and the warnings whose runs reach one of them.
  That takes in every warning that holds a reading from then on. Without `--since`, it picks everything.
  That the report follows this rule is only tested.

Of refusals and exit codes:
- The check of baselines and changes refuses them exactly when there's no baseline, or they have a fault
  that's listed under [Several products](#several-products). The exit code is then 2. Which names are
  well formed is only tested.
- Times with and without a UTC offset are refused if they're mixed, across all products and `--since`.
  For the end of a baseline period, that's only tested.
- Otherwise, a baseline with fewer than 20 samples is refused. An individuals chart is refused for its
  moving ranges exactly when changes leave its baseline fewer than 10. That the only other baselines
  refused are those with no variation is only tested.
- Once the options are accepted, the command exits with 0 only if it has printed the report. It exits
  with 1 exactly when the file's contents, the UTC offsets or a baseline are refused, and then it prints
  no report. That a good file with good options does get its report is only tested.

## What's checked on every call
Python gives one answer for each group, and leaves out a deviation for just the single readings.
Nothing is proved about Python, including that it gives the same answer for the same readings.

## What's only tested
- **The numbers:** Python's means and deviations, a sample's size, the plotted values, the choice of
  chart and the limits' formulas, the last against published factors. On generated files for all six
  charts, every panel's points, limits and warnings are compared with a plain model's
  (src/model.tests), with rare defects too. Another test checks that later readings leave the limits as
  they were.
- **All that's drawn and printed.** Each chart has an example of its whole output. On generated files,
  the readings listed under each warning, where it began, its marks and the caution are compared with
  the model's. Other tests check that an outlier's printed value is past its printed limit, however
  close they are, and that the caution depends on the baseline's readings alone.
- **The report of several products:** its sections, the order of its warnings and the count of samples
  not judged. On generated lines of up to three products, it's compared with one that's put together
  from a separate run on each product's readings.
- **The report with `--since`:** on those generated lines, it's compared with the full report, from which
  the earlier rows, dividers, changes and warnings are struck out.
- **The caution about small samples:** on generated np and p charts, its count is compared with what
  happens when each sample is charted again with every unit defective.
- **The line about units:** on generated lines, a report without `inspected` is compared with the one for
  amounts of 1.
- **Reading** the file, the times and the options. Files with generated notes, ditto marks among them,
  have to give every reading or be refused.
- **Speed:** 60,000 readings under 3,000 names take about 2 seconds. The time grows with the readings
  times the names or changes.
