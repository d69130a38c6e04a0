# spc: process control charts

On a filling line, ordinary variation is easy to mistake for trouble. This command helps a supervisor
tell them apart. It reads timed measurements or defect counts from a CSV file, draws a control chart in
text, and lists each warning with its pattern, where it began and the readings that triggered it.

You tell it a period when things ran well, which is the *baseline*. From the baseline it works out a
center, which is the usual level, and a *control limit* on each side of that. The limits are three
standard deviations (three sigma) from the center, so ordinary variation seldom takes a point past them.
Readings after the baseline never move them.

## A first chart
The program is written in Stet, and Python's `statistics` module supplies its means and deviations.
Building it needs Stet, Python 3.11 or later and a C compiler. This writes the program to tmp/main, beside
a folder named main.foreign that has to stay with it:

    stet build

The file [examples/fill-weights.csv](examples/fill-weights.csv) has a pack's weight for every quarter of
an hour. It begins like this:

    time,value
    2027-01-04 06:00,500.2
    2027-01-04 06:15,499.6
    2027-01-04 06:30,500.5

The line ran well from 06:00 to 10:45, and was adjusted at 14:10. This command charts it:

    tmp/main examples/fill-weights.csv \
      --baseline 2027-01-04T06:00..2027-01-04T10:45 --change 2027-01-04T14:10

These are parts of [the whole output](examples/fill-weights.txt). Time runs down the page, `|` is the
center, and each `:` is a limit. An ordinary point is an `o`, and one with a warning gets a capital letter.

    Value: center 500.01, limits 498.46 to 501.56
    ...
    2027-01-04 11:15  499.30         :      o    |           :
    2027-01-04 11:30  497.90     X   :           |           :         low outlier
    2027-01-04 11:45  499.20         :     o     |           :
    2027-01-04 12:00  500.60         :           |    S      :         sustained shift up begins
    2027-01-04 12:15  500.90         :           |      S    :
    ...
    1. Value: low outlier, began at 2027-01-04 11:30
      497.90 is below the lower limit of 498.46
      line 24  2027-01-04 11:30  497.9

## Charting your own data
Name a CSV file, or `-` for standard input. Each row is a *reading*, and the rows that share a time are
one *sample*, which becomes one point on the chart.

- `--baseline FROM..TO` is required. It includes both of its ends, and needs at least 20 samples.
- `--change TIME` declares a process change, such as an adjustment, and may be repeated. No run of points
  continues across it, and it sets no new limits. To judge the new process by its own limits, give it a
  name and a baseline, as you would for [several products](#several-products).
- `--since TIME` shows just what has happened [since a handover](#since-a-handover).

The file's columns and the baseline's samples decide which chart you get.

| Columns | What they hold | The baseline's samples | Chart |
|-|-|-|-|
| `time,value` | Measurements | Mostly single readings | Individuals and moving range |
| `time,value` | Measurements | At least half are groups | X-bar and S |
| `time,defective,inspected` | Units that failed | Of one size, or varying | np, or p |
| `time,defects`, and optionally `inspected` | Flaws, of which a unit may have many | Of one size, or varying | c, or u |

A chart of measurements has two *panels*. The first plots each sample's value or mean. The second plots
the spread, which is either the *moving range* (the step from the sample before) or S (the standard
deviation within a group). A single reading has no point on the S panel.

These are the warnings. The second panel raises only outliers, and a run that outlasts its minimum is
still one warning, which lists all of its readings.

| Warning | Pattern |
|-|-|
| High or low outlier | A point is beyond a limit. On an individuals chart, any reading beyond one counts. |
| Sustained shift up or down | 9 or more points in a row are on one side of the center. For counts, a shift down also needs [15 expected](#rare-defects). |
| Steady climb or fall | 6 or more points in a row keep rising, or keep falling. |

The exit code is 0 for a chart, with or without warnings. It's 1 for data that's refused, 2 for a wrong
option or a file that can't be read, and 3 if the chart couldn't be written. If a pipe's reader stops
early, as `head` does, it's 141.

## Several products
Name the baselines, and one run charts each product by its own limits. Here the line changes over from
500 g packs to 750 g at 09:35, and returns at 13:35:

    tmp/main examples/changeover.csv \
      --baseline 500g=2027-01-05T06:00..2027-01-05T09:10 \
      --baseline 750g=2027-01-05T09:40..2027-01-05T12:50 \
      --change 750g=2027-01-05T09:35 --change 500g=2027-01-05T13:35

Each name gets a section, and the warnings are in one list, in the order in which they began. These are
parts of [the whole output](examples/changeover.txt):

    == 500g ==
    ...
    Value: center 500.05, limits 498.69 to 501.41
    ...
    2027-01-05 09:30  500.70         :           |     o     :
                             ----------------------------------------- process change
    2027-01-05 13:40  500.10         :           |o          :
    ...
    == 750g ==
    ...
    Value: center 749.78, limits 747.37 to 752.19
    ...
    2027-01-05 13:20  747.10        X:           |           :         low outlier
    ...
    2 warnings

    1. 750g: Value: low outlier, began at 2027-01-05 13:20
      747.10 is below the lower limit of 747.37
      line 46  2027-01-05 13:20  747.1

    2. 500g: Value: high outlier, began at 2027-01-05 14:50
      501.50 is above the upper limit of 501.41
      line 55  2027-01-05 14:50  501.5

- A name is an ASCII letter or digit, followed by any number of those, `-`, `_` or `.`. Case matters.
- `--change NAME=TIME` is a process change that also puts that name in force, from that very time until
  the next named change. Before any, the first baseline on the command line is in force. A plain change
  keeps the name in force, and changes may be given in any order.
- A sample belongs to the name in force at its time, and a name's baseline is just its own samples in
  its period. So periods may overlap, and a baseline may gather several short batches.
- A product that comes back gets its old limits, and its runs and moving ranges start afresh.
- `--baseline NAME=none` is for a product with too little data yet. Its samples are only counted, as in
  `No warnings (4 samples not judged)`.
- If any baseline is refused, so is the whole file, and the message names the first such.
- The exit code is 2 for a malformed name, two baselines of one name, an unnamed baseline beside any
  other, a change whose name has no baseline, two names put in force at one moment, or baselines that
  are all `none`.

## Since a handover
`--since TIME` leaves what's earlier out of the report. A sample at that very time is shown, and a date
alone is its midnight. The whole file is still judged, so the kind of chart and its limits are the same,
and a file that's refused stays refused.

    tmp/main examples/fill-weights.csv \
      --baseline 2027-01-04T06:00..2027-01-04T10:45 --change 2027-01-04T14:10 \
      --since 2027-01-04T14:00

These are parts of [the whole output](examples/handover.txt):

    Since 2027-01-04T14:00

    Individuals chart (I-MR), for single measurements
    Baseline: 20 readings in 20 samples, from 2027-01-04 06:00 to 2027-01-04 10:45
    Process change: 2027-01-04T14:10

    Value: center 500.01, limits 498.46 to 501.56
    2027-01-04 14:00  500.90         :           |      S    :
                             ----------------------------------------- process change
    2027-01-04 14:15  499.20         :     C     |           :         steady climb begins
    ...
    2 warnings

    1. Value: sustained shift up, began at 2027-01-04 12:00
      9 points in a row are above the center
      line 26  2027-01-04 12:00  500.6

- A warning is left out if it ended before that time. The rest are counted, and numbered from 1.
- A warning always lists all the readings that triggered it. So a run that began earlier and reached
  that time, like the shift above, is listed whole, and a moving range's outlier has both its samples.
- Headings give only the process changes from that time on. Their other lines, and the rows that
  remain, are just as in the full report, with its scale, column widths and marks. So the shift above has
  its S, but no row that says "begins".
- The dividers "process change" and "baseline begins" stay or go with the sample below them, and
  "baseline ends" with the one above. So a change that the heading leaves out may still have a divider.
- Samples that aren't judged are counted from that time on, even if that makes 0.
- A product that has a period but no samples from then on gets the line `No samples to show` in place of
  its heading and chart, and so does a run without names. The exit code is still 0.
- A malformed or repeated `--since` exits with 2.

## Less common cases
[NOTES.md](NOTES.md) has the finer rules that this page leaves out.

### Rare defects
If defects are rare, most samples of a steady line are below the center. So on np, p, c and u charts,
a run is a shift down only if its samples together were expected to hold at least 15 defects, or
defective units. That's the baseline's total count, divided by its total amount inspected, times the
run's. The price is that at 0.3 defects a sample, an improvement takes 50 samples to show. A shift up
needs just its 9 points, since it's the costly one to miss.

### Very small samples
On an np or p chart, a sample can be so small that it wouldn't be a high outlier even if all its units
were defective. The heading counts such samples, including the baseline's:

    Caution: a high outlier is impossible in 111 samples, with so few units inspected

### Defects with no amount inspected
If a file of defects has no `inspected` column, each row is one unit. So a column such as
`units inspected` is ignored, and three rows at one time are three units. Each heading says so:

    Each row counts as one unit, since no column is named inspected

### Changes within a baseline
There's no moving range across a process change, on the chart or in its limits. An individuals chart is
refused if that leaves its baseline fewer than 10 moving ranges.

### UTC offsets
Either every time has a UTC offset, in the file and in all of the options, or none does. A mixture is
refused with exit code 1, or with 2 if it's between the two ends of one baseline.

### Ditto marks
To CSV, two ditto marks (`"`) look like one quoted cell, which would join their rows and lose a reading.
So a quoted cell that spans lines is refused if its text begins, after any spaces, with a comma or a line
break. That goes for every column and the header, and the message gives the row's first line. Other
quoted cells may span lines, so other stray quotes can still join rows, as `"ok` does with a later `6"`.

## What's proved and what's only tested
The proofs cover which readings go where, and which points raise a warning. They don't rule out a crash,
and they all rely on three jobs that are only tested: reading the input, working out the numbers and
printing the report. `stet prove` checks the proofs, and `stet test --scripts` runs the tests.

### Proved
- **Each reading goes to the right product.** It goes unchanged to the one that's in force at its time.
  A product is judged on just its own readings, with its period and all of the changes, and a `none`
  keeps them all as not judged. A run without names counts as one product.
- **Later readings don't reach the limits.** The center and the deviation are worked out once, from just
  the baseline's readings. A point's limits come from those and the size of its sample.
- **No sample is left off a chart.** Each panel has a point for every sample, unless there's no moving
  range or deviation to plot.
- **No warning is false, missed or repeated.** The warnings are exactly the whole runs in the table of
  warnings, with the 15 expected worked out without rounding. None spans a process change.
- **A warning holds just the readings that triggered it.** Those are its samples' readings, and for a
  moving range, the previous sample's too. On an individuals chart's Value panel, the outliers hold every
  reading that's beyond a limit, and no other.
- **`--since` doesn't change how a file is judged,** and any refusal still stands. Its rule picks exactly
  the samples from its time on, and the warnings that reach one of them.
- **Mixed UTC offsets and short baselines are refused.** A baseline is short if it has fewer than 20
  samples, or on an individuals chart, fewer than 10 moving ranges.
- **What's refused gets its exit code, and no report.** The check of baselines and changes refuses
  exactly a missing baseline and the faults listed under [Several products](#several-products), with 2.
  Once the options are accepted, 0 means that the report was printed, and the code is 1 exactly when the
  file's contents, the UTC offsets or a baseline are refused.

### Checked on every call
Python has to give one answer for each group, and to leave out a deviation for just the single readings.
Nothing is proved about Python, not even that it gives the same answer for the same readings.

### Only tested
- **Reading the input.** It's only tested that each row becomes the right reading, that times and options
  are understood, and which names are well formed. So is the refusal of a mixed UTC offset at the end of
  a baseline period. Generated files with ditto marks have to give every reading or be refused.
- **Working out the numbers.** The choice of chart, each sample's size and plotted value, Python's means
  and deviations, and the limits' formulas are only tested. The formulas are compared with published
  factors, and generated files for all six charts with a slow, plain model (src/model.tests).
- **Printing the report.** It's only tested that the text shows what was found, and that it follows the
  rule of `--since`. That includes the drawing, both cautions, the line about units, the products'
  sections, the order of the warnings and the count of samples not judged. The tests in src/end_to_end
  have each chart's whole output, and compare generated reports with models.
- **Accepting good data.** It's only tested that a good file with good options gets its report, and that
  a baseline which isn't short is refused only if it has no variation.
- **Speed.** It takes about 2 seconds to chart 60,000 readings under 3,000 names. The time grows with the
  readings times the names or changes.
