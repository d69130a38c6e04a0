// A model of the report with --since, made from the one without it.
import server/scenarios { CommandResult }
import ../drawing { legend }
import ../helpers { minute }
import ../model { product_in_force }
import ../trials { MixedTrial }
import ./outputs { ending }

// Strikes what's earlier out of the full report. A trial's times are in order as text.
pub fn cut_by_hand(mixed: MixedTrial, full: CommandResult, start: Int) -> CommandResult {
  if full.exit_code != 0 { return full }
  (charts, some(list)) = full.stdout.cut_text(legend) else panic("a report has a key")
  handover = "{minute(start)}"
  var text = "Since {handover}\n\n", unjudged = 0
  for product, section in charts.split_text("== p")[1..] {
    text.add("== p{product} ==\n")
    rows = mixed.rows.filter(row => {
      row.minute >= start and product_in_force(mixed, row.minute) == product
    })

    if mixed.baselines[product] is none {
      samples = Set.of(rows.map(row => row.minute)).size
      text.add("Not judged: {rows.size.with_noun("reading")} in {samples.with_noun("sample")}\n\n")
      unjudged += samples
    } else if rows.is_empty() {
      text.add("No samples to show\n\n")
    } else {
      lines = section.lines()[1..]
      for at, line in lines {
        if time_of_line(lines, at) is some(time) and time < handover { continue }
        text.add("{line}\n")
      }
    }
  }

  var warnings = List<Text>()
  for entry in list.trim().split_text("\n\n")[1..] {
    if entry.words().any(word => word.starts_with("2027-") and word >= handover) {
      warnings.push(entry[entry.find_or_end(' ') + 1..])
    }
  }

  CommandResult { exit_code: 0, stdout: text + ending(warnings, unjudged) }
}

// The time that a section's line stays or goes with, or none if it always stays.
fn time_of_line(lines: [Str], at: Int) -> Text? {
  line = lines[at]
  if line.strip_prefix("Process change: ") is some(time) { return time }
  row = if line.ends_with("- process change") or line.ends_with("- baseline begins") {
    lines[at..].first_where(below => is_row(below)) else panic("this divider has a row below it")
  } else if line.ends_with("- baseline ends") {
    lines[at - 1]
  } else {
    line
  }

  if not is_row(row) { return none }
  row.cut(' ').0
}

fn is_row(line: Str) -> Bool { line.starts_with("2027-") }
