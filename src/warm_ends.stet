// Whether a unit's log ends with it already too warm. This goes by the inside values alone, with no
// screening, since the vaccines are just as warm whatever the door or the compressor was doing.
import ./logs { Celsius, Log, max_unseen, warmest_safe }

// A shorter spell may only be a delivery, or a glitch.
const min_warm_time = 2h

data Value { time: Moment, inside: Celsius }

// The log's inside values end in a run above 8 °C that lasts 2 hours or more.
pub spec fn ends_warm(log: Log) -> Bool {
  values = inside_values(log)
  any first in 0..values.size {
    (every at in first..values.size { values[at].inside > 8 })
      and micros_to_end(values, first) >= 2h.micros()
  }
}

// How long it is from the value at `at` to the last one. A gap counts for an hour at most.
spec fn micros_to_end(values: [Value], at: Int) -> Int {
  decreases values.size - at

  if not (0 <= at < values.size - 1) { return 0 }
  min(values[at + 1].time - values[at].time, 1h).micros() + micros_to_end(values, at + 1)
}

// Returns the last inside value, if the log ends warm.
pub fn find(log: Log) -> Celsius? {
  claim (result is not none) == ends_warm(log)
  claim if result is some(inside) { inside > 8 and inside_values(log).last()?.inside == inside }

  values = inside_values(log)
  var watched = 0s
  for at, value in reverse values {
    invariant watched.micros() == micros_to_end(values, at)
    invariant every later in at..values.size {
      values[later].inside > 8 and micros_to_end(values, later) < 2h.micros()
    }

    if value.inside <= warmest_safe { return none }
    if values.get(at + 1) is some(next) { watched += min(next.time - value.time, max_unseen) }
    prove watched.micros() == micros_to_end(values, at)
    if watched >= min_warm_time { return values[values.size - 1].inside }
  }

  none
}

spec fn is_logged(value: Value, log: Log) -> Bool {
  (any one in log.readings { one.time == value.time and one.inside == value.inside })
    or any row in log.unusable { row.time == value.time and row.inside == value.inside }
}

spec fn has_as_warm(values: [Value], time: Moment, inside: Celsius) -> Bool {
  any value in values { value.time == time and value.inside >= inside }
}

// The usable inside values since any repair, in order. Rows that lack another value may differ
// from the others for their time, and then the warmest is taken.
fn inside_values(log: Log) -> List<Value> {
  claim every at in 1..result.size { result[at - 1].time < result[at].time }
  claim every value in result { is_logged(value, log) and log.counts(value.time) }
  claim every one in log.readings {
    if log.counts(one.time) { has_as_warm(result, one.time, one.inside) }
  }

  claim every row in log.unusable {
    if log.counts(row.time) and row.inside is some(inside) { has_as_warm(result, row.time, inside) }
  }

  var values = log.readings.map(one => Value { time: one.time, inside: one.inside })
    + log.unusable.filter_map(row => Value { time: row.time, inside: try row.inside })
  values.retain(value => log.counts(value.time))
  values.sort_by(value => (value.time, -value.inside.units))
  values.dedup_by(value => value.time)
  values
}
