import ./helpers { period_of, time_of }

test "one moment may be written in several ways" {
  expect time_of("2027-01-04 08:30").moment == time_of("2027-01-04T08:30:00").moment
  expect time_of("2027-01-04").moment == time_of("2027-01-04 00:00").moment
  expect time_of("2027-01-04T08:30+02:00").moment == time_of("2027-01-04T06:30Z").moment
  expect time_of("2027-01-04T06:30Z").has_offset and not time_of("2027-01-04T06:30").has_offset
  expect time_of("2027-01-04T06:30:00.000001").moment > time_of("2027-01-04T06:30").moment
}

test "a time begins with a real date" {
  expect Time.read(each("", "08:30", "20270104", "2027-02-30", "2027-01-04 25:00", "1/4/27"))
    is none
}

test "a time is safe to print as it was written" {
  expect Time.read("2027-01-04T06:30Z[{Char(u8(27))}c]") is none
  expect Time.read("2027-01-04\n06:30") is none
}

test "a period includes both of its ends" {
  period = period_of("2027-01-04 06:00..2027-01-04 16:00")
  expect period.has(time_of(each("2027-01-04 06:00", "2027-01-04 16:00")))
  expect not period.has(time_of(each("2027-01-04 05:59:59", "2027-01-04 16:00:01")))
}

test "a period that ends with a date includes that whole day" {
  period = period_of("2027-01-04..2027-01-04")
  expect period.has(time_of("2027-01-04 23:59:59.999999"))
  expect not period.has(time_of("2027-01-05"))
}

test "a period has two ends, in order and on one clock" {
  text =
    each("2027-01-04", "2027-01-04..", "2027-01-05..2027-01-04", "2027-01-04..2027-01-05T00:00Z")
  expect Period.read(text) is none
}
