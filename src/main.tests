// These tests of the command line run the real main, and the real Python, on a simulated machine.
// So do those in end_to_end/, which has a file for each topic of the report.
import server/scenarios { CommandResult, run_command }
import ./end_to_end/inputs { baseline, change_to, since, two_outliers }
import ./end_to_end/outputs { run_on_packs }

pub fn with_tool(scene: fn()) { scenarios.run(main, autostart: false, scene) }

fn wrong_option(message: Str) -> CommandResult {
  CommandResult { exit_code: 2, stderr: "spc: {message} (see --help)\n" }
}

test "a wrong command line or a missing file exits with 2" with scenarios {
  with_tool(() => {
    expect run_command("x {baseline}")
      == CommandResult { exit_code: 2, stderr: "spc: \"x\": no such file or folder\n" }
    for options in [
      "",
      "--baseline 2027-01-04",
      "{baseline} --change noon",
      "{baseline} {baseline}",
    ] {
      expect run_command("- {options}").exit_code == 2
    }
  })
}

test "names that don't fit together exit with 2" with scenarios {
  with_tool(() => {
    expect run_on_packs(change_to("750G", 20))
      == wrong_option("--change names 750G, which has no --baseline")
    expect run_on_packs("{change_to("750g", 20)} {change_to("500g", 20)}") == wrong_option(
      "two names are put in force at one moment: 750g=2027-01-04T00:20 and 500g=2027-01-04T00:20"
    )
  })
}

test "a malformed name is given in the message, even if it begins with a dash" with scenarios {
  name = each("_a", "a=b", "", "-a", "--a")
  option = each("--baseline {name}=none", change_to(name, 20))
  with_tool(() => {
    result = run_on_packs(option)
    expect result.exit_code == 2 and result.stderr.starts_with("spc: \"{name}\" isn't a name: ")
  })
}

test "a forgotten value isn't taken for a name" with scenarios {
  next = each("--change", "--since")
  with_tool(() => {
    expect run_on_packs("--change {next}=2027-01-04").stderr
      .starts_with("spc: --change needs a value after it")
  })
}

test "a malformed or repeated --since exits with 2" with scenarios {
  options = each(
    "--since yesterday",
    "--since 2027-02-30",
    "--since a=2027-01-04",
    "--since=",
    "--since",
    "{since(5)} {since(5)}",
  )
  with_tool(() => {
    result = run_command("- {baseline} {options}", input: two_outliers())
    expect result.exit_code == 2 and result.stdout == "" and result.stderr.contains("--since")
  })
}

test "the help has the named forms" with scenarios {
  form = each("--baseline NAME=FROM..TO", "--baseline NAME=none", "--change NAME=TIME")
  with_tool(() => { expect run_command("--help").stdout.contains(form) })
}

test "the help has --since" with scenarios {
  with_tool(() => { expect run_command("--help").stdout.contains("--since TIME") })
}
