import ./helpers { alternating, measured, minute, schedule_of, time_of }

const day = "2027-01-04..2027-01-04"

// Twenty small packs, twenty pairs of large ones, and then two more small ones.
fn packs() -> Dataset {
  groups: List<List<F64>> =
    alternating([500.0], [501.0]) + alternating([749.0, 751.0], [750.0, 752.0]) + [[500.0], [501.0]]
  Dataset { kind: :measurements, readings: measured(groups) }
}

fn changeovers() -> Text { "large={minute(20)} small={minute(40)}" }

fn refusal(dataset: Dataset, baselines: Str, changes: Str, since: Time? = none) -> Text? {
  _ = judge(dataset, schedule_of(baselines, changes), since) catch e { return "{e}" }
  none
}

test "each name gets a chart and limits from its own samples, though the periods overlap" {
  [first, second] = judge(packs(), schedule_of("small={day} large={day}", changeovers()), none)
    else panic("there are two names")
  (:judged(small), :judged(large)) = (first.outcome, second.outcome) else panic("both have periods")
  expect (small.standard.chart, small.standard.center, small.samples.size)
    == (:individuals, 500.5, 22)
  expect (large.standard.chart, large.standard.center, large.samples.size) == (:means, 750.5, 20)

  // The moving ranges start afresh when the small packs come back.
  expect small.panels[1].slots[20].point is none
}

test "a name's changes are those at whose time it's in force" {
  changes = "{minute(41)} {changeovers()} {minute(20)} {minute(5)}"
  expect judge(packs(), schedule_of("small={day} large=none", changes), none)
      .map(each => each.changes)
    == [[minute(41), minute(40), minute(5)], [minute(20), minute(20)]]
}

test "a name that's none keeps its samples, unjudged" {
  sections = judge(packs(), schedule_of("small=none large={day} spare=none", changeovers()), none)
  expect sections[0].outcome is :not_judged(small) and small.size == 22
  expect sections[2].outcome is :not_judged([])
}

test "the first baseline that's refused is named" {
  too_few =
    "the baseline has too few readings: it needs them at 20 different times, and has them at"
  short = "{minute(0)}..{minute(38)}"
  expect refusal(packs(), "small={day} large={short} spare={day}", changeovers())
    == "large: {too_few} 19"
  expect refusal(packs(), "small={day} spare={day} large={short}", changeovers())
    == "spare: {too_few} 0"
  expect refusal(packs(), "{minute(0)}..{minute(18)}", "") == "{too_few} 19"
}

test "mixed clocks are refused before any baseline is, even among samples that aren't judged" {
  zoned = "2027-01-04T00:30Z"
  var dataset = packs(), baselines = "small={minute(0)}..{minute(1)} large=none"
  var changes = changeovers(), since: Time? = none
  match each(0..5) {
    0 => dataset.readings[30].time = time_of(zoned)
    1 => baselines.add(" spare={zoned}..{zoned}")
    2 => changes.add(" {zoned}")
    3 => since = time_of(zoned)
    else => changes.add(" small={zoned} large={minute(30)}")
  }

  expect refusal(dataset, baselines, changes, since)
    == "{zoned} and {minute(0)} can't be compared: give every time a UTC offset, or none"
}
