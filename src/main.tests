// These tests run the real main, and the real Python, on a simulated machine.
import server/scenarios { CommandResult, run_command }
import ./helpers { alternating, minute }
import ./end_to_end/inputs {
  baseline, baseline_for, change_to, file_of, large_packs, since, small_packs, two_outliers,
  weights,
}
import ./end_to_end/outputs { refused_with }

pub fn with_tool(scene: fn()) { scenarios.run(main, autostart: false, scene) }

test "data that can't be charted is refused" with scenarios {
  with_tool(() => {
    expect run_command("- --baseline 2027-01-04T00:01..2027-01-04", input: weights([]))
      == refused_with(
        "the baseline has too few readings: it needs them at 20 different times, and has them at 19"
      )
    expect run_command("- {baseline}", input: file_of("defects", List.filled(20, "0"[..])))
      == refused_with("the baseline shows no variation to set limits from")
    expect run_command("- {baseline}", input: weights(["x"]))
      == refused_with(`line 22: value must be a number from -1e100 to 1e100, not "x"`)
  })
}

test "an individuals chart is refused with 9 moving ranges, and drawn with 10" with scenarios {
  changes = List.filled_by(10, at => "--change {minute(at + 1)}")
  with_tool(() => {
    expect run_command("- {baseline} {changes.join(" ")}", input: weights([])) == refused_with(
      "the baseline has too few readings: it needs 10 moving ranges, "
        + "and its process changes leave 9"
    )

    // The count of samples is checked first.
    short = "- --baseline 2027-01-04T00:01..2027-01-04 {changes.join(" ")}"
    expect run_command(short, input: weights([])).stderr.ends_with(" and has them at 19\n")

    result = run_command("- {baseline} {changes[..9].join(" ")}", input: weights([]))
    expect result.exit_code == 0 and result.stdout.ends_with("\nNo warnings\n")
    expect result.stdout.contains("\nValue: center 10.50, limits 7.84 to 13.16\n")
  })
}

test "a baseline that varies isn't told that it shows no variation at all" with scenarios {
  with_tool(() => {
    expect run_command(
      "- {baseline}",
      input: file_of("value", alternating("10;10"[..], "11;11"[..])),
    ) == refused_with("the baseline shows no variation within its groups to set limits from")

    step = file_of("value", List.filled(10, "10"[..]) + List.filled(10, "11"[..]))
    expect run_command("- {baseline} --change 2027-01-04T00:10", input: step) == refused_with(
      "the baseline shows no variation between samples of one process to set limits from"
    )
  })
}

test "times with and without an offset aren't mixed" with scenarios {
  mixed = refused_with(
    "2027-01-04T01:00Z and 2027-01-04T00:00 can't be compared: "
      + "give every time a UTC offset, or none"
  )
  with_tool(() => {
    expect run_command("- {baseline}", input: weights([]) + "2027-01-04T01:00Z,10\n") == mixed
    expect run_command("- {baseline} --change 2027-01-04T01:00Z", input: weights([])) == mixed
  })
}

test "a wrong command line or a missing file exits with 2" with scenarios {
  with_tool(() => {
    expect run_command("x {baseline}")
      == CommandResult { exit_code: 2, stderr: "spc: \"x\": no such file or folder\n" }
    for options in [
      "",
      "--baseline 2027-01-04",
      "{baseline} --change noon",
      "{baseline} {baseline}",
    ] {
      expect run_command("- {options}").exit_code == 2
    }
  })
}

fn run_on_packs(changes: Str) -> CommandResult {
  run_command(
    "- {baseline_for("500g", 0, 39)} {baseline_for("750g", 0, 39)} {changes}",
    input: file_of("value", small_packs() + large_packs()),
  )
}

test "one name's short baseline refuses the whole file" with scenarios {
  with_tool(() => {
    expect run_on_packs(change_to("750g", 21)) == refused_with(
      "750g: the baseline has too few readings: it needs them at 20 different times, "
        + "and has them at 19"
    )
  })
}

fn wrong_option(message: Str) -> CommandResult {
  CommandResult { exit_code: 2, stderr: "spc: {message} (see --help)\n" }
}

test "names that don't fit together exit with 2" with scenarios {
  with_tool(() => {
    expect run_on_packs(change_to("750G", 20))
      == wrong_option("--change names 750G, which has no --baseline")
    expect run_on_packs("{change_to("750g", 20)} {change_to("500g", 20)}") == wrong_option(
      "two names are put in force at one moment: 750g=2027-01-04T00:20 and 500g=2027-01-04T00:20"
    )
  })
}

test "a malformed name is given in the message, even if it begins with a dash" with scenarios {
  name = each("_a", "a=b", "", "-a", "--a")
  option = each("--baseline {name}=none", change_to(name, 20))
  with_tool(() => {
    result = run_on_packs(option)
    expect result.exit_code == 2 and result.stderr.starts_with("spc: \"{name}\" isn't a name: ")
  })
}

test "a forgotten value isn't taken for a name" with scenarios {
  next = each("--change", "--since")
  with_tool(() => {
    expect run_on_packs("--change {next}=2027-01-04").stderr
      .starts_with("spc: --change needs a value after it")
  })
}

test "the help has the named forms" with scenarios {
  form = each("--baseline NAME=FROM..TO", "--baseline NAME=none", "--change NAME=TIME")
  with_tool(() => { expect run_command("--help").stdout.contains(form) })
}

test "a malformed or repeated --since exits with 2" with scenarios {
  options = each(
    "--since yesterday",
    "--since 2027-02-30",
    "--since a=2027-01-04",
    "--since=",
    "--since",
    "{since(5)} {since(5)}",
  )
  with_tool(() => {
    result = run_command("- {baseline} {options}", input: two_outliers())
    expect result.exit_code == 2 and result.stdout == "" and result.stderr.contains("--since")
  })
}

test "the help has --since" with scenarios {
  with_tool(() => { expect run_command("--help").stdout.contains("--since TIME") })
}

fn noted_weights(later: [Str]) -> Text {
  file_of("value,note", alternating("10,"[..], "11,"[..]) + later)
}

test "ditto marks that would lose a reading refuse the file" with scenarios {
  in_the_middle =
    file_of("note,value", alternating(",10"[..], ",11"[..]) + ["\"new\nroll\",10", `" ,99`, `",11`])
  with_tool(() => {
    expect run_command("- {baseline}", input: noted_weights(["10,new roll", `11,"`, `99,"`]))
      == refused_with("line 23: a lone quote joins this row to a later line")
    expect run_command("- {baseline}", input: in_the_middle)
      == refused_with("line 24: a lone quote joins this row to a later line")
  })
}

test "other quoted cells are read, even over several lines" with scenarios {
  input = noted_weights(["10,\"new roll,\nfrom the store\"", `11,", and more"`, `99,""""`])
  with_tool(() => {
    expect run_command("- {baseline}", input: input).stdout.contains("""
      1. Value: high outlier, began at 2027-01-04T00:22
        99.00 is above the upper limit of 13.16
        line 25  2027-01-04T00:22  99

      """)
  })
}
