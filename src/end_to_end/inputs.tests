// The files and options that the tests give to the command.
import ../helpers { alternating, minute }

// A file with a sample for each minute. A semicolon parts the rows of one sample.
pub fn file_of(columns: Str, samples: [Str]) -> Text {
  var text = "time,{columns}\n"
  for at, sample in samples {
    for row in sample.split(';') { text.add("{minute(at)},{row}\n") }
  }

  text
}

pub fn weights(later: [Str]) -> Text { file_of("value", alternating("10"[..], "11"[..]) + later) }

pub fn small_packs() -> List<Str> { alternating("500"[..], "501"[..]) }
pub fn large_packs() -> List<Str> { alternating("749"[..], "751"[..]) }

// There's a high outlier at minute 20, and a low one at 26.
pub fn two_outliers() -> Text {
  file_of("value", small_packs() + ["505", "502", "500", "501", "500", "499", "497", "500"])
}

pub const baseline = "--baseline 2027-01-04T00:00..2027-01-04T00:19"

pub fn baseline_for(name: Str, first: Int, last: Int) -> Text {
  "--baseline {name}={minute(first)}..{minute(last)}"
}

pub fn change_to(name: Str, at: Int) -> Text { "--change {name}={minute(at)}" }

pub fn since(at: Int) -> Text { "--since {minute(at)}" }
