// Makes files for every chart, with runs, ties, stray sizes and changes, and their rows shuffled.
import random
import ./charts { Chart }
import ./helpers { minute }
import ./readings { Dataset, Kind }
import ./times { Period }

// The value and the units are in tenths.
pub data Row { line: Int, minute: Int, value: Int, units: Int }

// The baseline is from minute `first` to minute `last`.
pub data Trial { kind: Kind, rows: List<Row>, first: Int, last: Int, changes: List<Int> }

// What a sample is made from. Its level is counted from the usual one.
data Plan { level: Int, size: Int, spread: Int }

// The data suits this chart, unless the baseline happens to take in a sample of a stray size.
pub fn Trial.new(chart: Chart, seed: u64) -> Trial {
  var rng = random.new(seed)
  var plans = stretches(edit rng, chart, count: 1)
  start = plans.size

  // These balance, so that other samples can be exactly on the center, or on a count's limit.
  for _ in 0..10 {
    plan = Plan { level: 1 + rng.below(3), size: usual_size(edit rng, chart), spread: 4 }
    plans.append([plan, Plan { ..plan, level: -plan.level }])
  }

  plans.append(stretches(edit rng, chart, count: 6))

  // Samples are at even minutes, so a change or an end of the baseline may be on one or between.
  var rows = List<Row>()
  for at, plan in plans { rows.append(rows_for(edit rng, chart, plan, 2 * at)) }
  rng.shuffle(edit rows)
  for at in 0..rows.size { rows[at].line = at + 2 }

  margin = if rng.below(3) == 0 { rng.below(24) } else { 0 }
  var changes = List<Int>()
  for _ in 0..rng.below(4) { changes.push(rng.below(2 * plans.size + 2)) }
  Trial {
    kind: kind_for(chart),
    rows,
    first: max(2 * start - margin, 0),
    last: 2 * (start + 19) + margin,
    changes,
  }
}

pub type Counts = Chart where it is :np | :p | :c | :u

// Clean stretches among ones with a few defects, so that a run may expect more or less than 15.
pub fn Trial.with_rare_defects(chart: Counts, seed: u64) -> Trial {
  var rng = random.new(seed)
  kind = kind_for(chart)
  (most, unit) = (1 + rng.below(8), if kind is :defectives { 1000 } else { 1 })
  var counts = List<Int>()
  while counts.size < 90 {
    counts.grow_by(rng.below(25), 0)
    for _ in 0..=rng.below(12) { counts.push(rng.below(most + 1)) }
  }

  start = rng.below(20)
  counts[start + rng.below(20)] += 1  // A baseline with no defects would be refused.
  var rows = List<Row>()
  for at, count in counts {
    size = if at >= start + 20 and rng.below(10) == 0 { 2 } else { usual_size(edit rng, chart) }
    row = Row { line: 0, minute: 2 * at, value: 10 * count, units: unit }
    if rng.below(2) == 0 {
      rows.push(Row { ..row, units: unit * size })
    } else {
      rows.append([row] + List.filled(size - 1, Row { ..row, value: 0 }))
    }
  }

  rng.shuffle(edit rows)
  for at in 0..rows.size { rows[at].line = at + 2 }
  changes = List.filled_by(rng.below(4), _ => rng.below(2 * counts.size))
  Trial { kind, rows, first: 2 * start, last: 2 * (start + 19), changes }
}

table kind_for(chart: Chart) -> Kind {
  :individuals or :means => :measurements
  :np or :p              => :defectives
  :c or :u               => :defects
}

fn usual_size(edit rng: random.Rng, chart: Chart) -> Int {
  match chart {
    :individuals | :np | :c => 1
    :means => 2 + rng.below(7)
    :p | :u => 1 + rng.below(4)
  }
}

// Straight lines make runs far more often than separate random levels would.
fn stretches(edit rng: random.Rng, chart: Chart, count: Int) -> List<Plan> {
  var plans = List<Plan>()
  for _ in 0..count {
    (from, step) = (rng.below(17) - 8, rng.below(5) - 2)
    for at in 0..rng.below(13) {
      size = if rng.below(10) == 0 { 1 + rng.below(4) } else { usual_size(edit rng, chart) }
      spread = match rng.below(12) {
        0 => 0
        1 => 15
        else => 2 + rng.below(5)
      }

      plans.push(Plan { level: (from + at * step).clamp(-16, 16), size, spread })
    }
  }

  plans
}

// At their usual levels, 20 defective of 100 and 16 defects both have limits that are 12 away.
fn rows_for(edit rng: random.Rng, chart: Chart, plan: Plan, at: Int) -> List<Row> {
  Plan { level, size, spread } = plan
  kind = kind_for(chart)
  (value, units) = match kind {
    :measurements => (100 + level, 10)
    :defectives => (10 * (20 + level), 1000)
    :defects | :defects_per_row => (10 * (16 + level), 1)
  }

  row = Row { line: 0, minute: at, value, units }
  if kind is :measurements {
    return List.filled_by(size, place => Row {
      ..row,
      value: value + spread * (2 * place + 1 - size),
    })
  }

  if rng.below(2) == 0 { return List.filled(size, row) }
  [Row { ..row, value: value * size, units: units * size }]
}

pub fn decimal(tenths: Int) -> Text {
  sign = if tenths < 0 { "-" } else { "" }
  "{sign}{tenths.abs() / 10}.{tenths.abs() % 10}".trim_suffix(".0")
}

pub fn Trial.file(self) -> Text {
  var text = "time,{@kind.column},inspected\n"
  for row in @rows {
    text.add("{minute(row.minute)},{decimal(row.value)},{decimal(row.units)}\n")
  }

  text
}

pub fn Trial.baseline_alone(self) -> Trial {
  Trial { ..self, rows: @rows.filter(row => @first <= row.minute <= @last) }
}

pub fn Trial.dataset(self) -> Dataset { readings.parse(@file()) }
pub fn Trial.period(self) -> Period { Period { first: minute(@first), last: minute(@last) } }

pub fn Trial.options(self) -> Text {
  "--baseline {@period()} {@changes.map(change => "--change {minute(change)}").join(" ")}"
}

// A line that makes several products by turns. The first is named p0, and so on. A product's
// baseline is a first and a last minute, and a change is a minute and the product that it names.
pub data MixedTrial {
  kind: Kind,
  rows: List<Row>,
  baselines: List<(Int, Int)?>,
  changes: List<(Int, Int?)>,
}

// Cuts a trial for each product into batches, and deals them out in turn. The first product suits
// this chart, and the others suit any for the same kind of file.
pub fn MixedTrial.new(chart: Chart, seed: u64) -> MixedTrial {
  var rng = random.new(seed)
  kind = kind_for(chart)
  charts = Chart.all.filter(other => kind_for(other) == kind)
  (count, batch) = (1 + rng.below(3), 4 + rng.below(40))
  var mixed = MixedTrial { kind, rows: [], baselines: [], changes: [] }
  for product in 0..count {
    trial = Trial(if product == 0 { chart } else { charts[rng.below(charts.size)] }, rng.next())
    turns = Turns { count, batch, product }
    mixed.rows.append(trial.rows.map(row => Row { ..row, minute: turns.place(row.minute) }))
    mixed.changes.append(trial.changes.map(change => (turns.place(change), none)))
    for start in 0..=trial.rows.map(row => row.minute).sorted()[trial.rows.size - 1] by batch {
      if turns.place(start) > 0 { mixed.changes.push((turns.place(start), product)) }
    }

    // Now and then, a baseline is a sample short.
    last = if rng.below(12) == 0 { trial.last - 1 } else { trial.last }
    mixed.baselines.push((turns.place(trial.first), turns.place(last)))
  }

  if count > 1 and rng.below(3) == 0 { mixed.baselines[rng.below(count)] = none }
  rng.shuffle(edit mixed.changes)
  rng.shuffle(edit mixed.rows)
  for at in 0..mixed.rows.size { mixed.rows[at].line = at + 2 }
  mixed
}

data Turns { count: Int, batch: Int, product: Int }

// When a minute of the product's own trial comes on the shared line.
fn Turns.place(self, own: Int) -> Int { (own / @batch * @count + @product) * @batch + own % @batch }

pub fn MixedTrial.file(self) -> Text {
  Trial { kind: @kind, rows: @rows, first: 0, last: 0, changes: [] }.file()
}

pub fn MixedTrial.options(self) -> Text {
  var options = List<Text>()
  for at, baseline in @baselines {
    period = baseline.map(((first, last)) => "{minute(first)}..{minute(last)}") else "none"
    options.push("--baseline p{at}={period}")
  }

  for (time, product) in @changes {
    options.push("--change {product.map(at => "p{at}=") else ""}{minute(time)}")
  }

  options.join(" ")
}
