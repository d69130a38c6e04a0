// spc FILE --baseline [NAME=]FROM..TO... [--change [NAME=]TIME]... [--since TIME]
import cli
import io
import system
import ./analysis { analyze }
import ./products { Change, Product }
import ./readings
import ./report
import ./schedule { BadOptions, Schedule }
import ./sections { judge }
import ./standard
import ./times { Time }

// Draws a control chart, and names the pattern behind every warning.
//
// FILE is CSV, or - for standard input. Rows that share a time are one sample. Its columns are:
//   time,value                 for measurements
//   time,defective,inspected   for units that failed
//   time,defects[,inspected]   for flaws, of which a unit may have many
//
// To chart each product by its own limits, name the baselines. The first is in force at the start.
//   --baseline NAME=FROM..TO   sets its limits from its own samples in that period
//   --baseline NAME=none       leaves its samples unjudged
//   --change NAME=TIME         puts it in force, from that time until the next named change
// A NAME begins with an ASCII letter or digit, and may also have dots, dashes and underscores.
data Options {
  file: cli.FileOrDash,
  products: List<Product>,  // required: when things ran well, such as 2027-01-04..2027-01-05T16:00
  changes: List<Change>,    // when the process was changed
  since: Time?,             // show just what has happened from this time on, by the same limits
}

Options is cli.Cli {
  file as "FILE",
  products as "--baseline PERIOD",
  changes as "--change TIME",
  since as "--since TIME"
}

// No other code, such as the report's, may set limits of its own.
claim never uses standard.Standard.fit except [analyze]
claim never uses analyze except [judge]

fn chart(input: [u8], schedule: Schedule, since: Time?) -> Text {
  report.write(judge(readings.parse(input), schedule, since), since)
}

fn report_error(exit_code: u8, message: Str) -> u8 {
  io.report(exit_code, "spc: {system.unquoted_line(message)}")
}

fn report_bad_options(problem: BadOptions) -> u8 { report_error(2, "{problem} (see --help)") }

fn takes_name(argument: Str) -> Bool { argument is "--baseline" | "--change" }
fn takes_value(argument: Str) -> Bool { takes_name(argument) or argument == "--since" }

// `cli.read` takes a name that begins with a dash for a forgotten value, and doesn't say which.
fn name_with_dash() -> Text? {
  args = Env.args()
  for at in 1..args.size {
    (name, some(_)) = args[at].cut('=') else continue
    if takes_name(args[at - 1]) and name.starts_with("-") and not takes_value(name) { return name }
  }

  none
}

fn main() -> u8 {
  claim before readings.parse(bytes) { last io.Reader.read_all returned all and bytes == all }

  // The readings are judged as they were parsed, by the user's own baselines and changes.
  claim before judge(dataset, schedule, since) {
    (last readings.parse returned parsed and identical(dataset, parsed))
      and any cli.read<Options>(_, _, _, _, _) returned options {
        schedule.products == options.products
          and schedule.changes == options.changes
          and since == options.since
      }
  }

  claim before report.write(sections, since) {
    (last judge returned made and identical(sections, made))
      and any cli.read<Options>(_, _, _, _, _) returned options { since == options.since }
  }

  // Options that don't fit together get no chart, and the exit code says so.
  claim if Schedule.new failed _ { result == 2 and report.write never called }

  // Apart from a request such as --help, which `cli.read` fails on, 0 means that there's a chart.
  claim if result == 0 {
    cli.read<Options> failed _ or (last report.write returned text and io.printed() == text.bytes)
  }

  // What's refused gets no chart, and the exit code says so.
  claim if readings.parse failed _ or judge failed _ { result == 1 and report.write never called }

  // Nothing else is refused.
  claim if result == 1 {
    cli.read<Options> failed _ or readings.parse failed _ or judge failed _
  }

  options = cli.read<Options>("spc", reject_repeats: true) catch e {
    if e.reason is :value_starts_with_dash and name_with_dash() is some(name) {
      return report_bad_options(:malformed_name(name))
    }

    return cli.report(e)
  }

  schedule = Schedule(options.products, options.changes) catch e { return report_bad_options(e) }

  input = (io.reader_or_stdin(options.file.path()).read_all()) catch e {
    return report_error(2, "{e}")
  }

  output = chart(input, schedule, options.since) catch e { return report_error(1, "{e}") }
  io.with_stdout(add => add(output)) catch e {
    return report_error(3, "the output is incomplete: {e}")
  }

  0
}
