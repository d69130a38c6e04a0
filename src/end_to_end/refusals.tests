// Files and baselines that are refused, with exit code 1.
import server/scenarios { run_command }
import ../helpers { alternating, minute }
import ../main { with_tool }
import ./inputs { baseline, baseline_for, change_to, file_of, weights }
import ./outputs { refused_with, run_on_packs }

test "data that can't be charted is refused" with scenarios {
  with_tool(() => {
    expect run_command("- --baseline 2027-01-04T00:01..2027-01-04", input: weights([]))
      == refused_with(
        "the baseline has too few readings: it needs them at 20 different times, and has them at 19"
      )
    expect run_command("- {baseline}", input: file_of("defects", List.filled(20, "0"[..])))
      == refused_with("the baseline shows no variation to set limits from")
    expect run_command("- {baseline}", input: weights(["x"]))
      == refused_with(`line 22: value must be a number from -1e100 to 1e100, not "x"`)
  })
}

test "an individuals chart is refused with 9 moving ranges, and drawn with 10" with scenarios {
  changes = List.filled_by(10, at => "--change {minute(at + 1)}")
  with_tool(() => {
    expect run_command("- {baseline} {changes.join(" ")}", input: weights([])) == refused_with(
      "the baseline has too few readings: it needs 10 moving ranges, "
        + "and its process changes leave 9"
    )

    // The count of samples is checked first.
    short = "- --baseline 2027-01-04T00:01..2027-01-04 {changes.join(" ")}"
    expect run_command(short, input: weights([])).stderr.ends_with(" and has them at 19\n")

    result = run_command("- {baseline} {changes[..9].join(" ")}", input: weights([]))
    expect result.exit_code == 0 and result.stdout.ends_with("\nNo warnings\n")
    expect result.stdout.contains("\nValue: center 10.50, limits 7.84 to 13.16\n")
  })
}

test "a baseline that varies isn't told that it shows no variation at all" with scenarios {
  with_tool(() => {
    expect run_command(
      "- {baseline}",
      input: file_of("value", alternating("10;10"[..], "11;11"[..])),
    ) == refused_with("the baseline shows no variation within its groups to set limits from")

    step = file_of("value", List.filled(10, "10"[..]) + List.filled(10, "11"[..]))
    expect run_command("- {baseline} --change 2027-01-04T00:10", input: step) == refused_with(
      "the baseline shows no variation between samples of one process to set limits from"
    )
  })
}

test "one name's short baseline refuses the whole file" with scenarios {
  with_tool(() => {
    expect run_on_packs(change_to("750g", 21)) == refused_with(
      "750g: the baseline has too few readings: it needs them at 20 different times, "
        + "and has them at 19"
    )
  })
}

test "times with and without an offset aren't mixed" with scenarios {
  mixed = refused_with(
    "2027-01-04T01:00Z and 2027-01-04T00:00 can't be compared: "
      + "give every time a UTC offset, or none"
  )
  with_tool(() => {
    expect run_command("- {baseline}", input: weights([]) + "2027-01-04T01:00Z,10\n") == mixed
    expect run_command("- {baseline} --change 2027-01-04T01:00Z", input: weights([])) == mixed
  })
}

test "an offset among samples that aren't judged is refused before a short baseline"
    with scenarios {
  options = "{baseline_for("a", 0, 19)} --baseline b=none {change_to("b", 2)}"
  input = file_of("value", ["10", "11"]) + "{minute(2)}Z,12\n"
  with_tool(() => {
    expect run_command("- {options}", input: input) == refused_with(
      "{minute(2)}Z and {minute(0)} can't be compared: give every time a UTC offset, or none"
    )
  })
}

fn noted_weights(later: [Str]) -> Text {
  file_of("value,note", alternating("10,"[..], "11,"[..]) + later)
}

test "ditto marks that would lose a reading refuse the file" with scenarios {
  in_the_middle =
    file_of("note,value", alternating(",10"[..], ",11"[..]) + ["\"new\nroll\",10", `" ,99`, `",11`])
  with_tool(() => {
    expect run_command("- {baseline}", input: noted_weights(["10,new roll", `11,"`, `99,"`]))
      == refused_with("line 23: a lone quote joins this row to a later line")
    expect run_command("- {baseline}", input: in_the_middle)
      == refused_with("line 24: a lone quote joins this row to a later line")
  })
}

test "other quoted cells are read, even over several lines" with scenarios {
  input = noted_weights(["10,\"new roll,\nfrom the store\"", `11,", and more"`, `99,""""`])
  with_tool(() => {
    expect run_command("- {baseline}", input: input).stdout.contains("""
      1. Value: high outlier, began at 2027-01-04T00:22
        99.00 is above the upper limit of 13.16
        line 25  2027-01-04T00:22  99

      """)
  })
}
