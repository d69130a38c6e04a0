// How a panel's numbers are shown. It goes by the baseline's limits, so later readings can't change
// it.
import ./patterns { Limits }

pub type Scale { reach: F64 }  // from the center to the farther limit

pub fn Scale.new(limits: Limits) -> Scale {
  Scale { reach: max(limits.upper - limits.center, limits.center - limits.lower) }
}

// Rounds to the place of the reach's third digit.
pub fn Scale.number(self, value: F64) -> Text {
  wanted_places = max(2.0 - @reach.log10().floor(), 0.0)
  if wanted_places.to_int(0, 15) is some(places) and value.abs() < 1e15 {
    value.round_to(places).to_fixed(places)
  } else {
    "{value}"
  }
}
