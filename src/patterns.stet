// Finds the patterns that ordinary variation seldom makes. They are Nelson's rules 1 to 3.

pub data Limits { lower: F64, center: F64, upper: F64 }

// Runs go by `value`, and outliers by `lowest` and `highest`.
pub data Point { value: F64, lowest: F64, highest: F64, limits: Limits }

// A point that's judged by its value alone.
pub fn Point.new(value: F64, limits: Limits) -> Point {
  Point { value, lowest: value, highest: value, limits }
}

pub table Pattern | min_points: Int | title: Str {
  high_outlier    | 1               | "high outlier"
  low_outlier     | 1               | "low outlier"
  shift_up        | 9               | "sustained shift up"
  shift_down      | 9               | "sustained shift down"
  climb           | 6               | "steady climb"
  fall            | 6               | "steady fall"
}

// The points at the positions `start..end` make the pattern.
pub data Run { pattern: Pattern, start: Int, end: Int }

// A chart has a slot for each sample. It's empty if there's nothing to plot, as for the deviation
// of a single reading.
pub data Slot { point: Point?, follows_change: Bool }

// Whether the slot may be in a run of this pattern, whatever its neighbors are.
fn Pattern.admits(self, slot: Slot) -> Bool {
  point = slot.point else return false
  match self {
    :high_outlier => point.highest > point.limits.upper
    :low_outlier => point.lowest < point.limits.lower
    :shift_up => point.value > point.limits.center
    :shift_down => point.value < point.limits.center
    :climb | :fall => true
  }
}

// Whether a run that has reached `previous` goes on to `next`.
fn Pattern.continues(self, previous: Slot, next: Slot) -> Bool {
  if next.follows_change { return false }
  (some(from), some(to)) = (previous.point, next.point) else return false
  match self {
    :high_outlier | :low_outlier => false
    :shift_up | :shift_down => @admits(previous) and @admits(next)
    :climb => to.value > from.value
    :fall => to.value < from.value
  }
}

// The run is long enough, all of it makes the pattern, and it can't be extended at either end.
pub spec fn is_whole_run(slots: [Slot], run: Run) -> Bool {
  Run { pattern, start, end } = run
  0 <= start
    and start + pattern.min_points <= end <= slots.size
    and (every i in start..end { pattern.admits(slots[i]) })
    and (every i in start + 1..end { pattern.continues(slots[i - 1], slots[i]) })
    and (start == 0 or not pattern.continues(slots[start - 1], slots[start]))
    and (end == slots.size or not pattern.continues(slots[end - 1], slots[end]))
}

pub fn find_runs(slots: [Slot], pattern: Pattern) -> List<Run> {
  // No false alarm, none missed, and none twice.
  claim every run in result { run.pattern == pattern and is_whole_run(slots, run) }
  claim every run: Run {
    if run.pattern == pattern and is_whole_run(slots, run) { result.has(run) }
  }

  claim every j in 0..result.size {
    every i in 0..j { result[i].end <= result[j].start }
  }

  var runs = List<Run>(), start = 0
  for at, slot in slots {
    // `start..at` is the run in progress, and `runs` has those that ended before it.
    invariant 0 <= start <= at and (at < slots.size or start == at)
    invariant if 0 < start < slots.size { not pattern.continues(slots[start - 1], slots[start]) }
    invariant every i in start + 1..at + 1 { pattern.continues(slots[i - 1], slots[i]) }
    invariant every i in start..at { pattern.admits(slots[i]) }
    invariant every run in runs { run.pattern == pattern and is_whole_run(slots, run) }
    invariant every run: Run {
      if run.pattern == pattern and is_whole_run(slots, run) and run.end <= at { runs.has(run) }
    }

    end = at + 1
    if end < slots.size and pattern.continues(slot, slots[end]) { continue }
    if pattern.admits(slot) and end - start >= pattern.min_points {
      runs.push(Run { pattern, start, end })
    }

    start = end
  }

  runs
}

// What each name promises a supervisor, in words that don't lean on `admits`, `continues` or
// `min_points`. The span may be just a part of a longer run.
pub spec fn is_as_named(slots: [Slot], span: Run) -> Bool {
  opaque
  Run { pattern, start, end } = span
  0 <= start < end <= slots.size and every at in start..end {
    (at == start or not slots[at].follows_change)
      and slots[at].point is some(point)
      and match pattern {
        :high_outlier => end - start == 1 and point.highest > point.limits.upper
        :low_outlier => end - start == 1 and point.lowest < point.limits.lower
        :shift_up => end - start >= 9 and point.value > point.limits.center
        :shift_down => end - start >= 9 and point.value < point.limits.center
        :climb => end - start >= 6
          and (at == start or (slots[at - 1].point is some(last) and point.value > last.value))
        :fall => end - start >= 6
          and (at == start or (slots[at - 1].point is some(last) and point.value < last.value))
      }
  }
}

pub spec fn Run.covers(self, span: Run) -> Bool {
  @pattern == span.pattern and @start <= span.start and span.end <= @end
}

pub spec fn Run.is_apart_from(self, other: Run) -> Bool {
  @pattern != other.pattern or @end <= other.start or other.end <= @start
}

pub proof fn a_run_is_what_its_name_says(slots: [Slot], run: Run) {
  require is_whole_run(slots, run)

  claim is_as_named(slots, run)
}

// A rule that asked for too much would raise no false alarm, but it would fail this.
pub proof fn no_pattern_is_missed(slots: [Slot], span: Run) {
  require is_as_named(slots, span)
  decreases span.start + slots.size - span.end

  claim any run: Run { is_whole_run(slots, run) and run.covers(span) }

  Run { pattern, start, end } = span
  if start > 0 and pattern.continues(slots[start - 1], slots[start]) {
    no_pattern_is_missed(slots, Run { pattern, start: start - 1, end })
  } else if end < slots.size and pattern.continues(slots[end - 1], slots[end]) {
    no_pattern_is_missed(slots, Run { pattern, start, end: end + 1 })
  }
}
