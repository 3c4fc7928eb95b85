// Whether a unit's log ends with it already too warm. This goes by the inside values alone, with no
// screening, since the vaccines are just as warm whatever the door or the compressor was doing.
import ./logs { Celsius, Log }

data Value { time: Moment, inside: Celsius }

// The log's inside values end in a run above 8 °C that lasts 2 hours or more.
pub spec fn ends_warm(log: Log) -> Bool {
  values = inside_values(log)
  any first in 0..values.size {
    (every at in first..values.size { values[at].inside > 8 })
      and micros_to_end(values, first) >= 2h.micros()
  }
}

// How long it is from the value at `at` to the last one. A gap counts for an hour at most.
spec fn micros_to_end(values: [Value], at: Int) -> Int {
  decreases values.size - at

  if not (0 <= at < values.size - 1) { return 0 }
  min(values[at + 1].time - values[at].time, 1h).micros() + micros_to_end(values, at + 1)
}

// The usable inside values since any repair, in order. Rows that lack another value may differ
// from the others for their time, and then the warmest is taken.
fn inside_values(log: Log) -> List<Value> {
  var values = log.readings.map(one => Value { time: one.time, inside: one.inside })
    + log.unusable.filter_map(row => Value { time: row.time, inside: try row.inside })
  values.retain(value => log.counts(value.time))
  values.sort_by(value => (value.time, -value.inside.units))
  values.dedup_by(value => value.time)
  values
}
