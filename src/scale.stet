// How a panel's numbers are shown. It goes by the baseline's limits, so later readings can't change
// it.
import ./patterns { Limits }

pub const width = 41
const center_column = 20
const reach_columns = 12
const max_places = 15

pub type Scale {
  center: F64,
  reach: F64,  // from the center to the farther limit
}

pub fn Scale.new(limits: Limits) -> Scale {
  Limits { lower, center, upper } = limits
  Scale { center, reach: max(upper - center, center - lower) }
}

// A value that's off the chart gets -1 or `width`.
pub fn Scale.column(self, value: F64) -> Int {
  offset = ((value - @center) / @reach * F64(reach_columns)).round()
  (F64(center_column) + offset).to_int_clamped(-1, width)
}

// Rounds to the place of the reach's third digit.
pub fn Scale.number(self, value: F64, extra_places: Int = 0) -> Text {
  wanted_places = max(2.0 - @reach.log10().floor(), 0.0) + F64(extra_places)
  if wanted_places.to_int(0, max_places) is some(places) and value.abs() < 1e15 {
    value.round_to(places).to_fixed(places)
  } else {
    "{value}"
  }
}

// Two different numbers, with as many more places as it takes to see that they differ.
pub fn Scale.tell_apart(self, one: F64, other: F64) -> (Text, Text) {
  for extra_places in 0..=max_places {
    texts = (@number(one, extra_places), @number(other, extra_places))
    if texts.0.to_float() != texts.1.to_float() { return texts }
  }

  ("{one}", "{other}")
}
