// Each chart's whole output, and its headings.
import server/scenarios { run_command, write_file }
import ../helpers { alternating, minute }
import ../main { with_tool }
import ./inputs { baseline, file_of, weights }
import ./outputs { check_golden, golden_result, run_report }

test "the whole output of an X-bar and S chart" with scenarios {
  samples = alternating("9;10;11"[..], "10;11;12"[..]) + ["13;14", "5;10;15", "10"]
  check_golden("means.txt", file_of("value", samples), baseline)
}

test "the whole output of an np chart" with scenarios {
  samples = alternating("8,100"[..], "12,100"[..])
    + ["12,100", "11,100", "10,100", "9,100", "8,100", "4,200"]
  check_golden("np.txt", file_of("defective,inspected", samples), baseline)
}

test "the whole output of a p chart" with scenarios {
  samples = alternating("24,100"[..], "76,400"[..]) + List.filled(8, "38,200"[..]) + ["0,1"]
  check_golden(
    "p.txt",
    file_of("defective,inspected", samples),
    "{baseline} --change 2027-01-04T00:28",
  )
}

test "the whole output of a c chart" with scenarios {
  check_golden(
    "c.txt",
    file_of("defects", alternating("12"[..], "20"[..]) + ["28", "29", "3"]),
    baseline,
  )
}

test "the whole output of a u chart" with scenarios {
  samples = alternating("6,1"[..], "34,9"[..]) + ["11,1", "20,2;10,0.5", "0,9"]
  check_golden("u.txt", file_of("defects,inspected", samples), baseline)
}

test "a u chart's outlier lists each row of its sample" with scenarios {
  samples = alternating("6,1"[..], "34,9"[..]) + ["10,1", "20,2;10,0.5", "9,9"]
  check_golden("u-split-sample.txt", file_of("defects,inspected", samples), baseline)
}

test "a single reading on an X-bar chart has wider limits, and no deviation" with scenarios {
  samples = alternating("9;10;11"[..], "10;11;12"[..]) + ["5;10;15", "13", "13;14"]
  check_golden("means-single-reading.txt", file_of("value", samples), baseline)
}

test "a log with dates alone has a sample for each day" with scenarios {
  var input = "time,value\n"
  for at, value in alternating("10"[..], "11"[..]) + ["13.16"] {
    input.add("2027-01-{(at + 1).zero_pad(2)},{value}\n")
  }

  check_golden("daily.txt", input, "--baseline 2027-01-01..2027-01-20")
}

test "a named file is charted, with its rows and columns in any order" with scenarios {
  var export = "Note,VALUE,note,Time\r\n"
  for at, value in reverse alternating(10, 11) + [16] { export.add("a,{value},b,{minute(at)}\r\n") }
  with_tool(() => {
    write_file("logs/line 2.csv", export)
    expect run_command("'logs/line 2.csv' {baseline}") == golden_result("export.txt")
  })
}

test "a heading goes by the baseline's median size, or the larger of the middle two"
    with scenarios {
  // There are 4 defects to the unit. The later samples would make the median 400.
  samples: List<Str> = List.filled(9, "400,100"[..]) + ["16,4", "36,9"] + List.filled(9, "4,1"[..])
  input = file_of("defects,inspected", samples + List.filled(30, "1600,400"[..]))
  with_tool(() => {
    expect run_report(baseline, input).panel_headings()
      == ["Defects per unit: center 4.00, limits 2.00 to 6.00 for a sample of 9"]
  })
}

test "the S panel has a heading even if half of the samples are single readings" with scenarios {
  input = file_of("value", alternating("10"[..], "9;10;11"[..]))
  with_tool(() => {
    expect run_report(baseline, input).panel_headings() == [
      "Group mean: center 10.00, limits 8.05 to 11.95 for a sample of 3",
      "Group deviation: center 1.00, limits 0.00 to 2.57 for a sample of 3",
    ]
  })
}

test "a c chart's heading names the amount inspected, as it is on paper" with scenarios {
  input = file_of("defects,inspected", alternating("4,0.1;8,0.2"[..], "20,0.3"[..]))
  with_tool(() => {
    expect run_report(baseline, input).panel_headings()
      == ["Defects per 0.3: center 16.0, limits 4.0 to 28.0 for a sample of 0.3"]
  })
}

test "the heading lists the changes in time order" with scenarios {
  changes = "--change 2027-01-06 --change 2027-01-07 --change 2027-01-05"
  with_tool(() => {
    expect run_command("- {baseline} {changes}", input: weights([])).stdout.contains("""
      Process change: 2027-01-05
      Process change: 2027-01-06
      Process change: 2027-01-07
      """)
  })
}
