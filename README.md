# spc: process control charts

Give it timed measurements or defect counts, and a period when things ran well. It chooses a control
chart, sets limits from that period, draws the chart in text, and lists each warning with its
pattern, where it began and the readings that triggered it. It's written in Stet, and Python's
`statistics` module supplies the means and deviations.

## Running it
Building needs Python 3.11 or later and a C compiler. Keep the folder main.foreign beside the program.

    stet build
    tmp/main examples/fill-weights.csv \
      --baseline 2027-01-04T06:00..2027-01-04T10:45 --change 2027-01-04T14:10

Time runs down the page. These are parts of [the whole output](examples/fill-weights.txt):

    2027-01-04 11:15  499.30         :      o    |           :
    2027-01-04 11:30  497.90     X   :           |           :         low outlier
    2027-01-04 11:45  499.20         :     o     |           :
    2027-01-04 12:00  500.60         :           |    S      :         sustained shift up begins
    2027-01-04 12:15  500.90         :           |      S    :

    1. Value: low outlier, began at 2027-01-04 11:30
      497.90 is below the lower limit of 498.46
      line 24  2027-01-04 11:30  497.9

- The file is CSV, or `-` for standard input. Rows that share a time are one *sample*.
- `--baseline FROM..TO` includes both ends, and needs at least 20 samples. An individuals chart also
  needs 10 moving ranges there, and has none across a process change.
- `--change TIME` declares a process change, and may be repeated.
- The exit code is 0 for a chart, with or without warnings, 1 for data that's refused, 2 for a wrong
  option or a file that can't be read, and 3 if the chart couldn't be written. If a pipe's reader
  stops early, as `head` does, it's 141.

| Columns | The baseline's samples | Chart |
|-|-|-|
| `time,value` | mostly single readings | Individuals and moving range |
| `time,value` | at least half are groups | X-bar and S |
| `time,defective,inspected` | one size, or varying | np, or p |
| `time,defects`, and optionally `inspected` | one size, or varying | c, or u |

| Warning | Pattern |
|-|-|
| High or low outlier | A point beyond a three-sigma limit. On an individuals chart, any reading beyond one |
| Sustained shift up or down | 9 or more points in a row on one side of the center. For counts, a shift down also needs 15 expected |
| Steady climb or fall | 6 or more points in a row that keep rising, or keep falling |

If defects are rare, most samples of a steady line are below the center. So on np, p, c and u charts,
a run is a shift down only if its samples together were expected to hold at least 15 defects, or
defective units. That's the baseline's total count, divided by its total amount inspected, times the
run's. The price is that at 0.3 defects a sample, an improvement takes 50 samples to show. A shift up
needs just its 9 points, since it's the costly one to miss.

## What's proved
The proofs about the data start at the parsed readings and options, and end at the analysis that the
report is written from. They don't rule out a panic.
- All that was read is parsed. An analysis gets the readings as they were parsed, and the baseline and
  the changes as they were given.
- Once the options are accepted, the command exits with 0 only if it has printed the report of that
  analysis. It exits with 1 exactly when the parsing or the analysis refuses the data, and then it
  writes no report.
- The center and the deviation behind the limits are worked out once, from exactly the baseline
  period's readings and the declared changes. Adding later readings anywhere in the file leaves those
  readings the same. Every point's limits come from that one standard and its sample's size alone.
- Grouping into samples loses no reading. The chart has all its panels, and each has a point for every
  sample, except that there's no deviation of a single reading, and no moving range at the start or
  across a change.
- A warning holds all the readings of its run's samples, and no others. One about a moving range also
  holds those of the sample before, and an outlier on an individuals chart's Value panel holds just
  those that are beyond its limit.
- On an individuals chart, every reading beyond a limit is in such a warning, and no other reading is.
- No warning holds readings from both sides of a declared process change.
- Times with and without an offset are refused if they're mixed. Otherwise a baseline is refused for
  its size exactly when it has fewer than 20 samples, and any other is charted if limits can be set
  from it.
- An individuals chart is refused for its moving ranges exactly when changes leave its baseline fewer
  than 10. When else limits can't be set, which NOTES.md says, is only tested.
- Among the plotted points, each warning is a whole run of the pattern that it names, as the table
  above has it. Wherever points make a pattern, a warning takes them all in, and no point is reported
  twice under one name. The moving range and S panels raise outliers only.
- A whole run of 9 or more counts below the center is a shift exactly when at least 15 were expected in
  it, with no rounding. That the numbers which go into this are the file's own decimals is only tested.

## What's checked on every call
Python gives one answer for each group, and leaves out a deviation for just the single readings.
Nothing is proved about Python, including that it gives the same answer for the same readings.

## What's only tested
- **The numbers:** Python's means and deviations, a sample's size, the plotted values, the choice of
  chart and the limits' formulas, the last against published factors. On generated files for all six
  charts, every panel's points, limits and warnings are compared with a plain model's
  (src/model.tests), with rare defects too. Another test checks that later readings leave the limits as
  they were.
- **All that's drawn and printed.** Each chart has an example of its whole output. On generated files,
  the readings listed under each warning, where it began, its marks and the caution are compared with
  the model's. Other tests check that an outlier's printed value is past its printed limit, however
  close they are, and that the caution depends on the baseline's readings alone.
- **Reading** the file, the times and the options.
