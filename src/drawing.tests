const usual = Limits { lower: 88.0, center: 100.0, upper: 112.0 }

fn drawn(value: F64, mark: Mark = :ordinary, limits: Limits = usual) -> Text {
  strip(Point(value, limits), mark, Scale(usual))
}

test "a point is drawn to scale" {
  expect drawn(100.0) == "        :           o           :        "
  expect drawn(106.0) == "        :           |     o     :        "
  expect drawn(112.0) == "        :           |           o        "
}

test "a point that's barely past a line is drawn past it" {
  expect drawn(100.01, :shift) == "        :           |S          :        "
  expect drawn(112.01) == "        :           |           :X       "
  expect drawn(87.99) == "       X:           |           :        "
}

test "a far outlier is drawn at the edge" {
  expect drawn(1e100) == "        :           |           :      X>"
  expect drawn(-1e100) == "<X      :           |           :        "
}

test "each point has its own limits, where they fit" {
  narrow = Limits { lower: 96.0, center: 100.0, upper: 104.0 }
  wide = Limits { lower: 50.0, center: 100.0, upper: 150.0 }
  expect drawn(98.0, limits: narrow) == "                : o |   :                "
  expect drawn(98.0, limits: wide) == "                  o |                    "
}

fn drawn_among(lowest: F64, value: F64, highest: F64, mark: Mark = :ordinary) -> Text {
  strip(Point { value, lowest, highest, limits: usual }, mark, Scale(usual))
}

test "an X is drawn at each extreme that's beyond a limit, and covers what's there" {
  expect drawn_among(88.0, 103.0, 112.0) == "        :           |  o        :        "
  expect drawn_among(87.99, 103.0, 115.0, :shift) == "       X:           |  S        :  X     "
  expect drawn_among(110.0, 114.0, 118.0, :climb) == "        :           |           : C   X  "
  expect drawn_among(114.8, 115.0, 115.2, :fall) == "        :           |           :  X     "
  expect drawn_among(110.0, 120.0, 130.0) == "        :           |           :      X>"
  expect drawn_among(0.0, 150.0, 300.0) == "<X      :           |           :      X>"
}
