// A report with --since.
import random
import server/scenarios { CommandResult, run_command }
import ../charts { Chart }
import ../drawing { legend }
import ../helpers { alternating, minute }
import ../main { with_tool }
import ../trials { MixedTrial }
import ./inputs {
  baseline, baseline_for, change_to, file_of, large_packs, since, small_packs, two_outliers,
  weights,
}
import ./outputs { check_golden, refused_with }
import ./since_model { cut_by_hand }

test "--since leaves out earlier rows and warnings" with scenarios {
  check_golden("since.txt", two_outliers(), "{baseline} {since(24)}")
}

test "--since covers each product, and the samples that aren't judged" with scenarios {
  later: List<Str> = ["744", "1000", "1002", "1001", "1003", "500", "501", "504"]
  options = [
    baseline_for("500g", 0, 19),
    baseline_for("750g", 20, 39),
    "--baseline 1kg=none",
    change_to("750g", 20),
    change_to("1kg", 41),
    change_to("500g", 45),
    since(43),
  ]
  input = file_of("value", small_packs() + large_packs() + later)
  check_golden("since-products.txt", input, options.join(" "))
}

test "--since keeps a heading's caution, but not its earlier changes" with scenarios {
  var samples = alternating("1,50"[..], "3,50"[..]) + alternating("3,50"[..], "4,50"[..])[..9]
  samples[2] = "9,50"
  input = file_of("defective,inspected", samples + ["1,50"])
  options = "{baseline} --change {minute(6)} --change {minute(20)} {since(18)}"
  check_golden("since-in-baseline.txt", input, options)
}

test "--since before the first sample leaves nothing out" with scenarios {
  var input = "time,defects\n"
  for at, count in alternating(1, 3) + [9] { input.add("{minute(at + 5)},{count}\n") }
  check_golden("since-before-all.txt", input, "--baseline {minute(5)}..{minute(24)} {since(0)}")
}

test "--since after the last sample has no samples to show" with scenarios {
  start = each("2027-01-04T00:28", "2027-01-04T00:27:00.000001", "9999-12-31")
  with_tool(() => {
    expect run_command("- {baseline} --since {start}", input: two_outliers()) == CommandResult {
      exit_code: 0,
      stdout: "Since {start}\n\nNo samples to show\n\n{legend}\n\nNo warnings\n",
    }
  })
}

test "--since takes a date alone as its midnight" with scenarios {
  with_tool(() => {
    full = run_command("- {baseline}", input: two_outliers()).stdout
    expect run_command("- {baseline} --since 2027-01-04", input: two_outliers()).stdout
      == "Since 2027-01-04\n\n{full}"
  })
}

test "a run that straddles --since is listed whole, from where it began" with scenarios {
  input = weights(["9", "9.5", "10", "11", "12", "13"])
  with_tool(() => {
    output = run_command("- {baseline} {since(25)}", input: input).stdout
    expect output.contains("""
      Value: center 10.50, limits 7.84 to 13.16
      2027-01-04T00:25  13.00         :           |          C:

      Moving range:
      """)
    expect output.cut_text("\n1 warning\n\n").1 == """
      1. Value: steady climb, began at 2027-01-04T00:20
        6 points in a row keep rising
        line 22  2027-01-04T00:20  9
        line 23  2027-01-04T00:21  9.5
        line 24  2027-01-04T00:22  10
        line 25  2027-01-04T00:23  11
        line 26  2027-01-04T00:24  12
        line 27  2027-01-04T00:25  13

      """
  })
}

test "a moving range's outlier at the time of --since lists both of its readings" with scenarios {
  with_tool(() => {
    output = run_command("- {baseline} {since(21)}", input: weights(["16", "10"])).stdout
    expect output.cut_text("\n1 warning\n\n").1 == """
      1. Moving range: high outlier, began at 2027-01-04T00:21
        6.00 is above the upper limit of 3.27
        line 22  2027-01-04T00:20  16
        line 23  2027-01-04T00:21  10

      """
  })
}

test "the rows that remain keep the full report's column widths" with scenarios {
  input = weights(["10", "11"]) + "2027-01-04T00:19:30.5,12345\n"
  with_tool(() => {
    expect run_command("- {baseline} {since(21)}", input: input).stdout
      .contains("\n2027-01-04T00:21          11.00         :           | o         :\n")
  })
}

test "a fault from before --since still refuses the file" with scenarios {
  options = "{baseline_for("500g", 0, 18)} {baseline_for("750g", 19, 38)} {change_to("750g", 19)}"
  input = file_of("value", small_packs()[..19] + large_packs())
  with_tool(() => {
    expect run_command("- {options} {since(30)}", input: input) == refused_with(
      "500g: the baseline has too few readings: it needs them at 20 different times, "
        + "and has them at 19"
    )
    expect run_command("- {baseline} {since(21)}", input: weights(["x", "10"]))
      == refused_with(`line 22: value must be a number from -1e100 to 1e100, not "x"`)
  })
}

test "--since has a UTC offset just if the other times do" with scenarios {
  advice = "can't be compared: give every time a UTC offset, or none"
  zoned = two_outliers().replace(",", "Z,").replace("timeZ", "time")
  options = "- --baseline {minute(0)}Z..{minute(19)}Z"
  with_tool(() => {
    expect run_command("- {baseline} {since(24)}Z", input: two_outliers())
      == refused_with("{minute(24)}Z and {minute(0)} {advice}")
    expect run_command("{options} {since(24)}", input: zoned)
      == refused_with("{minute(24)} and {minute(0)}Z {advice}")

    output = run_command("{options} --since 2027-01-04T02:24+02:00", input: zoned).stdout
    expect output.starts_with("Since 2027-01-04T02:24+02:00\n\n")
    expect output.contains(" to 503.16\n2027-01-04T00:24Z ")
  })
}

test "--since tells the two hours apart when the clocks go back" with scenarios {
  var input = "time,value\n"
  for at, value in alternating(10, 11) + [14, 12, 10, 7, 9] {
    // A reading is taken every quarter of an hour from 21:45, and 03:00 becomes 02:00.
    (quarter, offset) = if at < 21 { (87 + at, "+02:00") } else { (83 + at, "+01:00") }
    clock = "{(quarter / 4 % 24).zero_pad(2)}:{(quarter % 4 * 15).zero_pad(2)}"
    input.add("2027-10-{30 + quarter / 96}T{clock}{offset},{value}\n")
  }

  period = "2027-10-30T21:45+02:00..2027-10-31T02:30+02:00"
  check_golden("clocks-go-back.txt", input, "--baseline {period} --since 2027-10-31T02:00+01:00")
}

test "--since gives the full report without what's earlier, or the same refusal" (
  chart: Chart,
  seed: u64,
) with scenarios {
  mixed = MixedTrial(chart, seed)

  // One time is on or just after a sample, and one is on or just after a divider's time.
  var rng = random.new(seed)
  var edges = mixed.changes.map(change => change.0)
  for (first, last) in mixed.baselines.filter_map(period => period) { edges.append([first, last]) }
  moments = [mixed.rows[rng.below(mixed.rows.size)].minute, edges[rng.below(edges.size)]]
  starts = moments.map(moment => moment + rng.below(2))
  with_tool(() => {
    full = run_command("- {mixed.options()}", input: mixed.file())
    for start in starts {
      expect run_command("- {mixed.options()} {since(start)}", input: mixed.file())
        == cut_by_hand(mixed, full, start)
    }
  })
}
