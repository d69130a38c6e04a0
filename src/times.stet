// Times and periods, as a supervisor writes them.
import time
import zone

// A time with no UTC offset is on the plant's own clock. Its moment is read as if that were UTC, so
// it can only be compared with other times that have no offset.
pub data Time { moment: Moment, has_offset: Bool, written: Text }

pub Time is Shown {
  fn text(self) -> Text { @written }
}

pub Time is FromText {
  misfit = "must be a time such as 2027-01-04 08:30"

  fn read(text: Str) -> Time? {
    // Other ISO 8601 forms are refused, so that a batch number can't pass for a date.
    _ = try time.Date.read(text.first_bytes("YYYY-MM-DD".size))
    var parsed = try zone.parse_iso8601(text)
    has_offset = parsed.offset is not none
    if not has_offset { parsed.offset = 0 }
    Time { moment: try parsed.moment(), has_offset, written: text }
  }
}

pub data Period { first: Time, last: Time }

pub fn Period.has(self, time_taken: Time) -> Bool {
  @first.moment <= time_taken.moment <= @last.moment
}

pub Period is Shown {
  fn text(self) -> Text { "{@first}..{@last}" }
}

pub Period is FromText {
  misfit = "must be two times in order, such as 2027-01-04T06:00..2027-01-04T16:00"

  fn read(text: Str) -> Period? {
    (from, to) = text.cut_text("..")
    first = try Time.read(from.trim())
    var last = try Time.read((try to).trim())

    // A period that ends with a date takes in all of that day.
    if time.Date.read(last.written) is not none { last.moment = last.moment + (24h - 1us) }
    if first.has_offset != last.has_offset or last.moment < first.moment { return none }
    Period { first, last }
  }
}
