import ./helpers { period_of, time_of }

const day = "2027-01-04..2027-01-04"

test "a baseline may have a name, and then may be none" {
  expect Product.read(day) == Product { name: none, period: period_of(day) }
  expect Product.read("500g={day}") == Product { name: "500g", period: period_of(day) }
  expect Product.read("1kg=none") == Product { name: "1kg", period: none }
  expect Product.read(each("none", "1kg", "1kg=", "1kg=None", "1kg=2027-01-04")) is none
}

test "a change may have a name" {
  expect Change.read("2027-01-04 08:30") == Change { name: none, time: time_of("2027-01-04 08:30") }
  expect Change.read("a=2027-01-04") == Change { name: "a", time: time_of("2027-01-04") }
  expect Change.read(each("a", "a=", "a=none", "a={day}")) is none
}

test "a name is kept as it was written, even if it's malformed or looks like a time" {
  name = each("", "a b", "a=b", "none", "1..2", "2027-01-04", day)
  expect Product.read("{name}={each(day, "none")}")?.name == name
  expect Change.read("{name}=2027-01-04")?.name == name
}

test "an = within a time doesn't end a name" {
  tagged = "2027-01-04T08:30Z[u-ca=hebrew]"
  expect Change.read(tagged) == Change { name: none, time: time_of(tagged) }
  expect Change.read("a={tagged}") == Change { name: "a", time: time_of(tagged) }
}

test "an option prints as it was written" {
  baseline = each(day, "a={day}", "a=none")
  change = each("2027-01-04", "a=2027-01-04")
  expect Product.read(baseline).map(product => "{product}") == baseline
  expect Change.read(change).map(given => "{given}") == change
}

test "a name is an ASCII letter or digit, and then any of those, -, _ or ." {
  expect is_name(each("A", "7", "500g", "Large-2", "0.5_l-", "none"))
  expect not is_name(each("", "-a", "_a", ".a", "a b", " a", "a=b", "a/b", "é", "aé", "a\n"))
}
