// Finds where the inside sensor repeated itself in an outage, while the unit should have warmed.
import ./logs { Celsius, degrees }
import ./model { Model }
import ./steps { Step }

// A run of one inside value is frozen if it has this many readings, and should have risen by this
// many °C. A coarse sensor on a unit that warms slowly repeats itself too, but hides less.
const min_frozen_readings = 4
const min_hidden_rise = 1.0

// The inside read this from `first` to `last`. The logs can't tell a stuck sensor from melting ice.
pub data FrozenRun { inside: Celsius, first: Moment, last: Moment }

// The steps from `first` until `end` join a whole run of 4 or more readings with one inside value,
// over which the model predicts a rise of 1 °C or more.
spec fn is_frozen(stretch: [Step], fitted: Model, first: Int, end: Int) -> Bool {
  0 <= first
    and first + 3 <= end <= stretch.size
    and (every at in first..end { stretch[at].end.inside == stretch[at].start.inside })
    and (first == 0 or stretch[first - 1].end.inside != stretch[first - 1].start.inside)
    and (end == stretch.size or stretch[end].end.inside != stretch[end].start.inside)
    and predicted_rise(stretch[first].start.inside, stretch[first..end], fitted) >= 1.0
}

spec fn is_none_frozen_before(stretch: [Step], fitted: Model, limit: Int) -> Bool {
  every first in 0..limit {
    every end in 0..=stretch.size { not is_frozen(stretch, fitted, first, end) }
  }
}

pub spec fn is_first_frozen_run(found: FrozenRun?, stretch: [Step], fitted: Model) -> Bool {
  run = found else return is_none_frozen_before(stretch, fitted, stretch.size)
  any end in 0..=stretch.size {
    any first in 0..end {
      is_frozen(stretch, fitted, first, end)
        and is_none_frozen_before(stretch, fitted, first)
        and run.inside == stretch[first].start.inside
        and run.first == stretch[first].start.time
        and run.last == stretch[end - 1].end.time
    }
  }
}

// Returns the stretch's first frozen run.
pub fn find(stretch: [Step], fitted: Model) -> FrozenRun? {
  claim is_first_frozen_run(result, stretch, fitted)

  var start = 0
  for at, step in stretch {
    // The steps from `start` until `at` are the run so far.
    invariant is_none_frozen_before(stretch, fitted, start)
    invariant every i in start..at { stretch[i].end.inside == stretch[i].start.inside }
    invariant start == at
      or (at < stretch.size and stretch[at].end.inside == stretch[at].start.inside)
    invariant start == 0
      or start == stretch.size
      or stretch[start - 1].end.inside != stretch[start - 1].start.inside
      or stretch[start].end.inside != stretch[start].start.inside

    if step.end.inside != step.start.inside {
      start = at + 1
      continue
    }

    if stretch.get(at + 1) is some(next) and next.end.inside == next.start.inside { continue }
    run = stretch[start..=at]
    inside = run[0].start.inside
    if run.size + 1 >= min_frozen_readings
        and predicted_rise(inside, run, fitted) >= min_hidden_rise {
      return FrozenRun { inside, first: run[0].start.time, last: step.end.time }
    }

    start = at + 1
  }

  none
}

// How much the model warms over these steps, starting from `inside`.
fn predicted_rise(inside: Celsius, run: [Step], fitted: Model) -> F64 {
  initial = degrees(inside)
  var predicted = initial
  for step in run {
    predicted = fitted.warmed(predicted, step.mean_room(), step.hours())
  }

  predicted - initial
}
