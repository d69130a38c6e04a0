// The values of --baseline and --change, either of which may begin with a product's name.
import ./times { Period, Time }

// With no period, its samples aren't judged. A run without names has one product, with no name.
pub data Product { name: Text?, period: Period? }

// With a name, it also puts that product in force.
pub data Change { name: Text?, time: Time }

pub Product is Shown {
  fn text(self) -> Text {
    with_name(@name, @period.map(period => "{period}") else "none")
  }
}

pub Product is FromText {
  misfit = Period.misfit

  fn read(text: Str) -> Product? {
    if text.strip_suffix("=none") is some(name) { return Product { name, period: none } }
    (name, period) = try read_named<Period>(text)
    Product { name, period }
  }
}

pub Change is Shown {
  fn text(self) -> Text { with_name(@name, @time.written) }
}

pub Change is FromText {
  misfit = Time.misfit

  fn read(text: Str) -> Change? {
    (name, time) = try read_named<Time>(text)
    Change { name, time }
  }
}

fn with_name(name: Text?, value: Str) -> Text {
  if name is some(given) { "{given}={value}" } else { value }
}

// A time may have an = of its own, as in 2027-01-04T08:30Z[u-ca=hebrew]. Any name is taken here,
// since an error from `read` couldn't say which one is malformed.
fn read_named<T: FromText>(text: Str) -> (Text?, T)? {
  if T.read(text) is some(value) { return (none, value) }
  for at, byte in text.bytes {
    if byte == '=' and T.read(text[at + 1..]) is some(value) { return ("{text[..at]}", value) }
  }

  none
}

pub fn is_name(text: Str) -> Bool {
  [first, ..] = text.bytes else return false
  (first.is_letter() or first.is_digit())
    and text.bytes.all(byte => byte.is_letter() or byte.is_digit() or byte is '-' | '_' | '.')
}
