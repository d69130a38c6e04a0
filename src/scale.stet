// How a panel's numbers are shown. It goes by the baseline's limits, so later readings can't change
// it.
import ./patterns { Limits }

pub const width = 41
const center_column = 20
const reach_columns = 12

pub type Scale {
  center: F64,
  reach: F64,  // from the center to the farther limit
}

pub fn Scale.new(limits: Limits) -> Scale {
  Limits { lower, center, upper } = limits
  Scale { center, reach: max(upper - center, center - lower) }
}

// A value that's off the chart gets -1 or `width`.
pub fn Scale.column(self, value: F64) -> Int {
  offset = ((value - @center) / @reach * F64(reach_columns)).round()
  (F64(center_column) + offset).to_int_clamped(-1, width)
}

// Rounds to the place of the reach's third digit.
pub fn Scale.number(self, value: F64) -> Text {
  wanted_places = max(2.0 - @reach.log10().floor(), 0.0)
  if wanted_places.to_int(0, 15) is some(places) and value.abs() < 1e15 {
    value.round_to(places).to_fixed(places)
  } else {
    "{value}"
  }
}
