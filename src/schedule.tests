import ./helpers { minute, schedule_of }

const day = "2027-01-04..2027-01-04"

fn refusal(baselines: Str, changes: Str = "") -> Text? {
  _ = schedule_of(baselines, changes) catch e { return "{e}" }
  none
}

test "a malformed name is refused, in either option" {
  message = `"a/b" isn't a name: it may have ASCII letters, digits, dots, dashes and underscores, `
    + "and must begin with a letter or digit"
  expect refusal("a={day} a/b=none") == message
  expect refusal("a={day}", "a/b=2027-01-04") == message
}

test "a baseline needs a name of its own, unless it's alone" {
  expect refusal(each(day, "a={day}", "a={day} A={day}")) is none
  expect refusal("") == "--baseline is needed"
  expect refusal("{day} {day}") == "--baseline was given twice"
  expect refusal("a={day} b={day} a=none") == "--baseline was given twice for a"
  expect refusal(each("{day} a=none", "a={day} {day}"))
    == "a --baseline with no name can't be given beside the one for a"
}

test "a change's name needs a baseline" {
  expect refusal(each(day, "750g={day}"), "750G=2027-01-04")
    == "--change names 750G, which has no --baseline"
}

test "two names can't be put in force at one moment, however it's written" {
  both = "a={day} b={day}"
  expect refusal(both, "a=2027-01-04 2027-01-04 a=2027-01-05 b=2027-01-04T00:00")
    == "two names are put in force at one moment: a=2027-01-04 and b=2027-01-04T00:00"
  expect refusal(both, "a=2027-01-04T08:00Z b=2027-01-04T09:00+01:00") is not none
  expect refusal(both, "a=2027-01-04 a=2027-01-04 2027-01-04") is none
  expect refusal(both, "a=2027-01-04T08:00Z b=2027-01-04T08:00") is none
}

test "some baseline needs a period" {
  expect refusal("a=none b=none")
    == "every --baseline is none, so there's nothing to chart: a=none, b=none"
  expect refusal("a=none b={day}") is none
}

test "a name is in force from the very time of its change until the next named one" {
  schedule = schedule_of(
    "a=none b={day} c=none",
    "b={minute(6)} {minute(3)} a={minute(4)} c={minute(2)} {minute(6)} b={minute(7)}",
  )
  expect List.filled_by(9, at => schedule.product_at(minute(at).moment))
    == [0, 0, 2, 2, 0, 0, 1, 1, 1]
}
