import ./patterns { Limits }

const usual = Limits { lower: 88.0, center: 100.0, upper: 112.0 }

fn drawn(value: F64, mark: Mark = :ordinary, limits: Limits = usual) -> Text {
  strip(Point { value, limits }, mark, Scale(usual))
}

test "a point is drawn to scale" {
  expect drawn(100.0) == "        :           o           :        "
  expect drawn(106.0) == "        :           |     o     :        "
  expect drawn(112.0) == "        :           |           o        "
}

test "a point that's barely past a line is drawn past it" {
  expect drawn(100.01, :shift) == "        :           |S          :        "
  expect drawn(112.01, :outlier) == "        :           |           :X       "
  expect drawn(87.99, :outlier) == "       X:           |           :        "
}

test "a far outlier is drawn at the edge" {
  expect drawn(1e100, :outlier) == "        :           |           :      X>"
  expect drawn(-1e100, :outlier) == "<X      :           |           :        "
}

test "each point has its own limits, where they fit" {
  narrow = Limits { lower: 96.0, center: 100.0, upper: 104.0 }
  wide = Limits { lower: 50.0, center: 100.0, upper: 150.0 }
  expect drawn(98.0, limits: narrow) == "                : o |   :                "
  expect drawn(98.0, limits: wide) == "                  o |                    "
}
