// Things that go wrong with a log, or happen to its unit.
import ../logs { Log, Rows }

// The inside sensor repeats what it read at `first`, up to and including `last`.
pub fn with_frozen_inside(take rows: Rows, first: Moment, last: Moment) -> Rows {
  held = rows.readings.first_where(one => one.time == first)?.inside else panic("it was read then")
  for edit reading in rows.readings {
    if first <= reading.time <= last { reading.inside = held }
  }

  rows
}

// The logger writes nothing from `first` until `end`.
pub fn with_gap(take rows: Rows, first: Moment, end: Moment) -> Rows {
  rows.readings.retain(reading => not (first <= reading.time < end))
  rows.door_marks.retain(mark => not (first <= mark.time < end))
  rows
}

pub fn repaired_at(repair: Moment, take log: Log) -> Log {
  log.repaired = repair
  log
}
