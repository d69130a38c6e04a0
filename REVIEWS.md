# Reviews

## 2027-01-06, at 513eeb2
No bug was found.

### What was tried
- 1,500 generated files, each with and without `--since`, against a separate model in Python. They had
  all six charts, up to three products, ties, shuffled rows, blank lines and differing UTC offsets. The
  refusals, kinds of chart, centers, upper limits, cautions, rows shown and warnings all agreed. So did
  the 23 given cases and README.md's three examples.
- `--since` on a sample, a microsecond after one, at a change, at the baseline's end and after the log.
  Odd times, names and options, and numbers from 5e-324 to 1e100.
- Files that are empty, cut short, doubled, UTF-16 or oddly quoted. Input through a link, a named pipe
  and a pipe that stalls for 70 s. The report piped back in, and a full disk.
- Size: 100,000 rows with 1,000 changes among 20 names took 1 to 6 s, and 500,000 with 10,000 changes
  among 500 names took 25 s. Three million single readings took 21 s and 1.9 GB.

### For the owner to decide
Each of these was seen. They follow from the rules in README.md and NOTES.md, but could hurt a user.
Unless another is given, the baseline is 20 single readings that alternate 10 and 11.

1. **Should `--since` list a long run whole?** A line has read 12 every 15 minutes for a month. A
   handover of its last two hours is 2,893 lines, nearly all of them earlier readings under one warning.
   The ticket says that warnings don't go back, and SPEC.md that they list exactly their readings. This
   is the open question in NOTES.md.
2. **Should a handover mention trouble that hasn't been seen to end?** The log ends with twelve readings
   of 30, where the upper limit is 13.16. With `--since` a minute after the last, the report says "No
   samples to show" and "No warnings". A process change from after that time is left out then too.
3. **Should a cell that spans lines be pointed out?** Ditto marks in an unused column lose a reading
   without a word. With the columns `time,value,note`, these two rows give "No warnings" and exit code 0.
   By CSV's rules the second row is part of the first one's note, so the 99 is never read.

       2027-01-04T00:21,11,"
       2027-01-04T00:22,99,"

4. **Should rows that are pasted in twice be pointed out?** Defects alternate 1 and 3, and a later 6 gets
   no warning. With every row twice, it's a high outlier. Single measurements that are all doubled are
   refused, but with one real second weighing among them they get an X-bar chart whose limits are 10.42
   to 10.56, in place of 7.84 to 13.16. That one does get the caution.
5. **Should times that go backward be pointed out?** When clocks go back, a log without offsets has
   02:15, 02:45, 02:15 and 02:45. A 99 at the second 02:15 comes after a handover at the first 02:30, but
   `--since` that time leaves out its row and its Value outlier. It shows only under a moving range.
6. **Should a date alone work for a file with UTC offsets?** There `--since 2027-01-04` exits with 1, and
   has to be written as `2027-01-04T00:00+01:00`.
7. **Should one rare defect be an outlier?** With 1 defect in the baseline's 20 samples, the upper limit
   is 0.721, so every defect of a steady line raises a warning.
8. **Should a baseline that spans a large change be refused?** Ten readings near 500, a change, and ten
   near 750 give a center of 625.50. A later 625 is then an ordinary value, and 750 an outlier. There's a
   caution, and an earlier ticket chose to allow such a baseline.

### What's called proved
Six slips were planted together in a copy, and `stet prove` still passed. The tests weren't run on it.
- The parser skips every row after line 30.
- The center comes from just the baseline's first two samples.
- Sound options exit with 2 if there are more than three changes.
- A single reading's value is taken for its sample's size.
- Every measurement is plotted on the center.
- The report prints just the warnings that it should leave out.

README.md's list of proofs could be read as ruling out the first four. It left the last two to "What's
only tested", or said so in passing.
