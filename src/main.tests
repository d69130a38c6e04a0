// These tests run the real main, and the real Python, on a simulated machine.
import server/scenarios { CommandResult, run_command }
import ./helpers { alternating, minute }

const baseline = "--baseline 2027-01-04T00:00..2027-01-04T00:19"

fn with_tool(scene: fn()) { scenarios.run(main, autostart: false, scene) }

// A file with a row for each minute.
fn file_of(columns: Str, rows: [Str]) -> Text {
  var text = "time,{columns}\n"
  for at, row in rows { text.add("{minute(at)},{row}\n") }
  text
}

fn weights(later: [Str]) -> Text { file_of("value", alternating("10"[..], "11"[..]) + later) }

fn refusal(message: Str) -> CommandResult {
  CommandResult { exit_code: 1, stderr: "spc: {message}\n" }
}

test "ordinary variation raises no warning" with scenarios {
  with_tool(() => {
    result = run_command("- {baseline}", input: weights(["12", "9"]))
    expect result.exit_code == 0 and result.stdout.ends_with("\nNo warnings\n")
    expect result.stdout.starts_with("""
      Individuals chart (I-MR), for single measurements
      Baseline: 20 readings in 20 samples, from 2027-01-04T00:00 to 2027-01-04T00:19
      """)
  })
}

test "warnings come in order, each with its pattern, start and readings" with scenarios {
  input = weights(["9", "9.5", "10", "11", "12", "13", "7"])
  with_tool(() => {
    expect run_command("- {baseline}", input: input).stdout.cut_text("\n3 warnings\n\n").1 == """
      1. Value: steady climb, began at 2027-01-04T00:20
        6 points in a row keep rising
        line 22  2027-01-04T00:20  9
        line 23  2027-01-04T00:21  9.5
        line 24  2027-01-04T00:22  10
        line 25  2027-01-04T00:23  11
        line 26  2027-01-04T00:24  12
        line 27  2027-01-04T00:25  13

      2. Value: low outlier, began at 2027-01-04T00:26
        7.00 is below the lower limit of 7.84
        line 28  2027-01-04T00:26  7

      3. Moving range: high outlier, began at 2027-01-04T00:26
        6.00 is above the upper limit of 3.27
        line 27  2027-01-04T00:25  13
        line 28  2027-01-04T00:26  7

      """
  })
}

test "a warning about a count says how much was inspected" with scenarios {
  input = file_of("defective,inspected", alternating("40,100"[..], "60,400"[..]) + ["50,100"])
  with_tool(() => {
    expect run_command("- {baseline}", input: input).stdout.ends_with("""
      Defective units per 100: high outlier, began at 2027-01-04T00:20
        50.00 is above the upper limit of 32.00
        line 22  2027-01-04T00:20  50 of 100

      """)
  })
}

test "a declared change ends a shift" with scenarios {
  input = weights(List.filled(12, "10"[..]))
  changes = "--change 2027-01-05 --change 2027-01-04T00:25:30"
  with_tool(() => {
    expect run_command("- {baseline}", input: input).stdout
      .contains("sustained shift down, began at 2027-01-04T00:20\n  12 points in a row are below")
    expect run_command("- {baseline} {changes}", input: input).stdout.ends_with("No warnings\n")
  })
}

test "a baseline with a warning of its own gets a caution" with scenarios {
  input = weights(["20"])
  with_tool(() => {
    expect run_command("- --baseline 2027-01-04..2027-01-04", input: input).stdout
      .contains("\nCaution: ")
    after_baseline = run_command("- {baseline}", input: input).stdout
    expect after_baseline.contains("high outlier") and not after_baseline.contains("Caution")
  })
}

test "data that can't be charted is refused" with scenarios {
  with_tool(() => {
    expect run_command("- --baseline 2027-01-04T00:01..2027-01-04", input: weights([])) == refusal(
      "the baseline has too few readings: it needs them at 20 different times, and has them at 19"
    )
    expect run_command("- {baseline}", input: file_of("defects", List.filled(20, "0"[..])))
      == refusal("the baseline shows no variation to set limits from")
    expect run_command("- {baseline}", input: weights(["x"]))
      == refusal(`line 22: value must be a number from -1e100 to 1e100, not "x"`)
  })
}

test "times with and without an offset aren't mixed" with scenarios {
  mixed = refusal(
    "2027-01-04T01:00Z and 2027-01-04T00:00 can't be compared: "
      + "give every time a UTC offset, or none"
  )
  with_tool(() => {
    expect run_command("- {baseline}", input: weights([]) + "2027-01-04T01:00Z,10\n") == mixed
    expect run_command("- {baseline} --change 2027-01-04T01:00Z", input: weights([])) == mixed
  })
}

test "a wrong command line or a missing file exits with 2" with scenarios {
  with_tool(() => {
    expect run_command("x {baseline}")
      == CommandResult { exit_code: 2, stderr: "spc: \"x\": no such file or folder\n" }
    for options in [
      "",
      "--baseline 2027-01-04",
      "{baseline} --change noon",
      "{baseline} {baseline}",
    ] {
      expect run_command("- {options}").exit_code == 2
    }
  })
}
