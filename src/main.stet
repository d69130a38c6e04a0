// spc FILE --baseline FROM..TO [--change TIME]...
import cli
import io
import system
import ./analysis { analyze }
import ./readings
import ./report
import ./standard
import ./times { Period, Time }

// Draws a control chart, and names the pattern behind every warning.
//
// FILE is CSV, or - for standard input. Rows that share a time are one sample. Its columns are:
//   time,value                 for measurements
//   time,defective,inspected   for units that failed
//   time,defects[,inspected]   for flaws, of which a unit may have many
data Options {
  file: cli.FileOrDash,
  baseline: Period,     // when things ran well, such as 2027-01-04T06:00..2027-01-04T16:00
  changes: List<Time>,  // when the process was changed
}

Options is cli.Cli {
  file as "FILE", baseline as "--baseline PERIOD", changes as "--change TIME"
}

// No other code, such as the report's, may set limits of its own.
claim never uses standard.Standard.fit except [analyze]

fn chart(input: [u8], options: Options) -> Text {
  report.write(analyze(readings.parse(input), options.baseline, options.changes))
}

fn report_error(exit_code: u8, message: Str) -> u8 {
  io.report(exit_code, "spc: {system.unquoted_line(message)}")
}

fn main() -> u8 {
  claim before readings.parse(bytes) { last io.Reader.read_all returned all and bytes == all }

  // The analysis gets the readings as they were parsed, and the user's own baseline and changes.
  claim before analyze(dataset, period, changes) {
    (last readings.parse returned parsed and identical(dataset, parsed))
      and any cli.read<Options>(_, _, _, _, _) returned options {
        period == options.baseline and changes == options.changes
      }
  }

  claim before report.write(analysis) { last analyze returned made and identical(analysis, made) }

  // Apart from a request such as --help, which `cli.read` fails on, 0 means that there's a chart.
  claim if result == 0 {
    cli.read<Options> failed _ or (last report.write returned text and io.printed() == text.bytes)
  }

  // What's refused gets no chart, and the exit code says so.
  claim if readings.parse failed _ or analyze failed _ { result == 1 and report.write never called }

  // Nothing else is refused.
  claim if result == 1 {
    cli.read<Options> failed _ or readings.parse failed _ or analyze failed _
  }

  options = cli.read<Options>("spc", reject_repeats: true) catch e { return cli.report(e) }
  input = (io.reader_or_stdin(options.file.path()).read_all()) catch e {
    return report_error(2, "{e}")
  }

  output = chart(input, options) catch e { return report_error(1, "{e}") }
  io.with_stdout(add => add(output)) catch e {
    return report_error(3, "the output is incomplete: {e}")
  }

  0
}
