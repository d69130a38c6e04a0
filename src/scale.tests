fn reaching(reach: F64) -> Scale { Scale(Limits { lower: -reach, center: 0.0, upper: reach }) }

test "a number has as many places as the limits call for" {
  expect reaching(2.5).number(500.0) == "500.00"
  expect reaching(0.004).number(12.3456789) == "12.34568"
  expect reaching(4000.0).number(12345.6) == "12346"
  expect reaching(2.5).number(-0.0001) == "0.00"
}

test "an extreme number has an exponent" {
  expect reaching(1e-30).number(2e-30) == "2e-30"
  expect reaching(2.5).number(1e100).size < 8
}
