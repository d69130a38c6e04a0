// A report of several products.
import server/scenarios { run_command }
import ../charts { Chart }
import ../helpers { alternating, minute }
import ../main { with_tool }
import ../trials { MixedTrial }
import ./inputs { baseline_for, change_to, file_of, large_packs, small_packs, weights }
import ./outputs { check_golden }
import ./products_model { split_by_hand }

test "a single named baseline gets a section" with scenarios {
  input = file_of("defective,inspected", alternating("1,50"[..], "3,50"[..]) + ["9,50"])
  check_golden("one-name.txt", input, baseline_for("A", 0, 19))
}

test "a product that comes back gets its old limits, and its runs start afresh" with scenarios {
  samples =
    small_packs() + ["501"; 4] + large_packs() + ["744", "750"] + ["501"; 5] + ["500", "497"]
  options = [
    baseline_for("500g", 0, 19),
    baseline_for("750g", 24, 43),
    change_to("750g", 24),
    change_to("500g", 46),
  ]
  check_golden("return.txt", file_of("value", samples), options.join(" "))
}

test "a baseline may gather short batches, with the rows and changes in any order" with scenarios {
  small = small_packs()[..10]
  large = alternating("749;751"[..], "750;752"[..])[..10]
  rows = file_of("value", small + large + small + large + ["757;759", "750;751", "505"]).lines()
  input = (rows[..31] + rows[41..61] + rows[31..41] + rows[61..]).join("\n")
  options = [
    baseline_for("small", 0, 39),
    baseline_for("Large-2", 0, 39),
    change_to("small", 42),
    change_to("Large-2", 30),
    "--change {minute(41)}",
    change_to("Large-2", 10),
    change_to("small", 20),
  ]
  check_golden("batches.txt", input, options.join(" "))
}

test "each name has its own expected count" with scenarios {
  cans = List.filled_by(29, at => if [1, 5, 8, 12, 15, 19].has(at) { "1"[..] } else { "0" })
  input = file_of("defects", cans + alternating("1"[..], "3"[..]) + ["0"; 9])
  options = "{baseline_for("cans", 0, 19)} {baseline_for("jars", 29, 48)} {change_to("jars", 29)}"
  check_golden("expected.txt", input, options)
}

test "samples that aren't judged are counted" with scenarios {
  input = file_of("value", small_packs() + ["1000;1002"; 4] + ["501"])
  changes = "{change_to("1kg", 20)} {change_to("500g", 24)}"
  check_golden(
    "not-judged.txt",
    input,
    "{baseline_for("500g", 0, 19)} --baseline 1kg=none {changes}",
  )
}

test "the count of warnings says how many samples weren't judged in all, if any" with scenarios {
  options = "- {baseline_for("a", 0, 19)} --baseline b=none --baseline c=none"
  input = weights(["16", "1", "1;1", "1"])
  (changes, count) = each(
    ("{change_to("b", 21)} {change_to("c", 23)}", "2 warnings (3 samples not judged)"),
    ("{change_to("c", 23)} --change {minute(21)}", "4 warnings (1 sample not judged)"),
    ("--change {minute(21)}", "5 warnings"),
  )
  with_tool(() => {
    output = run_command("{options} {changes}", input: input).stdout
    expect output.contains("\n\n{count}\n\n1. a: Value: high outlier")
    expect output.contains("\n== b ==\nNot judged: 0 readings in 0 samples\n")
      == not changes.contains("b=")
  })
}

test "each name gets what a file of just its readings gets" (chart: Chart, seed: u64)
    with scenarios {
  mixed = MixedTrial(chart, seed)
  with_tool(() => {
    expect run_command("- {mixed.options()}", input: mixed.file()) == split_by_hand(mixed)
  })
}
