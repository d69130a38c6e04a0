# Reviews

## 2027-01-06, at 513eeb2
No bug was found.

### What was tried
- 1,500 generated files, each with and without `--since`, against a separate model in Python. They had
  all six charts, up to three products, ties, shuffled rows, blank lines and differing UTC offsets. The
  refusals, kinds of chart, centers, upper limits, cautions, rows shown and warnings all agreed. So did
  the 23 given cases and README.md's three examples.
- `--since` on a sample, a microsecond after one, at a change, at the baseline's end and after the log.
  Odd times, names and options, and numbers from 5e-324 to 1e100.
- Files that are empty, cut short, doubled, UTF-16 or oddly quoted. Input through a link, a named pipe
  and a pipe that stalls for 70 s. The report piped back in, and a full disk.
- Size: 100,000 rows with 1,000 changes among 20 names took 1 to 6 s, and 500,000 with 10,000 changes
  among 500 names took 25 s. Three million single readings took 21 s and 1.9 GB.

### For the owner to decide
Each of these was seen. They follow from the rules in README.md and NOTES.md, but could hurt a user.
Unless another is given, the baseline is 20 single readings that alternate 10 and 11.

1. **Should `--since` list a long run whole?** A line has read 12 every 15 minutes for a month. A
   handover of its last two hours is 2,893 lines, nearly all of them earlier readings under one warning.
   The ticket says that warnings don't go back, and SPEC.md that they list exactly their readings. This
   is the open question in NOTES.md.
2. **Should a handover mention trouble that hasn't been seen to end?** The log ends with twelve readings
   of 30, where the upper limit is 13.16. With `--since` a minute after the last, the report says "No
   samples to show" and "No warnings". A process change from after that time is left out then too.
3. **Should a cell that spans lines be pointed out?** Ditto marks in an unused column lose a reading
   without a word. With the columns `time,value,note`, these two rows give "No warnings" and exit code 0.
   By CSV's rules the second row is part of the first one's note, so the 99 is never read.

       2027-01-04T00:21,11,"
       2027-01-04T00:22,99,"

4. **Should rows that are pasted in twice be pointed out?** Defects alternate 1 and 3, and a later 6 gets
   no warning. With every row twice, it's a high outlier. Single measurements that are all doubled are
   refused, but with one real second weighing among them they get an X-bar chart whose limits are 10.42
   to 10.56, in place of 7.84 to 13.16. That one does get the caution.
5. **Should times that go backward be pointed out?** When clocks go back, a log without offsets has
   02:15, 02:45, 02:15 and 02:45. A 99 at the second 02:15 comes after a handover at the first 02:30, but
   `--since` that time leaves out its row and its Value outlier. It shows only under a moving range.
6. **Should a date alone work for a file with UTC offsets?** There `--since 2027-01-04` exits with 1, and
   has to be written as `2027-01-04T00:00+01:00`.
7. **Should one rare defect be an outlier?** With 1 defect in the baseline's 20 samples, the upper limit
   is 0.721, so every defect of a steady line raises a warning.
8. **Should a baseline that spans a large change be refused?** Ten readings near 500, a change, and ten
   near 750 give a center of 625.50. A later 625 is then an ordinary value, and 750 an outlier. There's a
   caution, and an earlier ticket chose to allow such a baseline.

### What's called proved
Six slips were planted together in a copy, and `stet prove` still passed. The tests weren't run on it.
- The parser skips every row after line 30.
- The center comes from just the baseline's first two samples.
- Sound options exit with 2 if there are more than three changes.
- A single reading's value is taken for its sample's size.
- Every measurement is plotted on the center.
- The report prints just the warnings that it should leave out.

README.md's list of proofs could be read as ruling out the first four. It left the last two to "What's
only tested", or said so in passing.

## 2027-01-06, a second review, at c39ee0e
No bug was found. This one looked where the first didn't, and didn't go over what's called proved.

### What was tried
- 20,311 files with a count that's exactly on a limit, found by whole-number arithmetic. That count was
  never an outlier, and the next count past it, where there is one, always was.
- The drawing, on 3,000 generated files with samples of mixed sizes, half of them with numbers at the
  ends of the allowed ranges. Each X was on its limit's far side, no point without an outlier was drawn
  past a limit, every outlier's sentence held, and later readings changed no heading. None crashed, and
  48 were refused for having no variation.
- A byte-order mark, CRLF and bare CR, line numbers after a cell that spans lines, 2,000 unused columns,
  one file after another, -0, and shift spans and batch numbers that resemble times.
- The program moved, linked, run 24 times at once, with no environment, with closed input or output, and
  beside a false statistics.py. Its file replaced during a run. With main.foreign missing it exits with
  2, and with its Python process killed, with 101. Neither prints a report.
- Size: a million rows of counts, or of groups, took 7 to 36 s. A year of readings each minute, with a
  change each hour, took 9 s. 300,000 outliers took 2 s.

### For the owner to decide
Each of these was seen, and breaks no written rule. The numbers go on from the first review's. Unless
another is given, the baseline is 20 single readings that alternate 10 and 11.

9. **Should a chart that can't raise an outlier say so?** A pass/fail log has one unit at each time, and
   2 of the baseline's 20 failed, so the limits are 0 to 1. Then 80 of the next 90 fail, eight at a time
   with a pass between. The report says "No warnings", and has no caution.
10. **Should a column whose name is near `inspected` be pointed out?** The baseline has 5 defects per
    100 units, and a later sample has 9 in 10. Under `time,defects,inspected` that's a high outlier, 90
    against a limit of 26.21. Under `time,defects,units inspected` it's "No warnings".
11. **Should rows of defects that share a time be one unit?** Defects alternate 1 and 3, with no
    `inspected`. A later 12 is a high outlier. Logged as three rows of 4 at one time, one for each kind
    of flaw, it's taken for three units, plotted as 4, and gets "No warnings".
12. **Should a last row with no line ending be pointed out?** With those defects, a last count of 25 is a
    high outlier. If the file is cut after its 2, as while it's being written, it's "No warnings".
13. **Should a baseline that ends after the log be pointed out?** With `--baseline 2027-01-04..2027-01-04`
    on that day, each new reading joins the baseline. A 13.4 moves the upper limit from 13.16 to 13.48,
    and so gets "No warnings".
14. **Should a handover show a row that has only that day's date?** A daily log ends with
    `2027-01-21,99`. With `--since 2027-01-21T06:00` it says "No samples to show" and "No warnings",
    since the row counts as midnight's.
15. **Should a flawless period be usable as a baseline?** With no defects in its 20 samples, the file is
    refused, so a later sample with 50 defects isn't reported.
16. **Will there ever be thousands of names, such as one for each lot?** On 60,000 rows with a change for
    each name, 1,000 names take 2 s, 2,000 take 12 s and 3,000 take 42 s. The ticket asked for 20.

## 2027-01-06, the owner's answers
Questions 3, 9, 10, 11 and 16 were faults, and README.md says what the program does now. The others are
settled as the program behaves, so a warning that straddles `--since` is listed whole.
