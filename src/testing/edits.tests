// Things that go wrong with a log, or happen to its unit.
import ../faults { Sensor, Signal }
import ../logs { Log, Row, Rows }

// One sensor gives this value from `first` to `last`.
pub fn with_signal(take rows: Rows, signal: Signal, first: Moment, last: Moment) -> Rows {
  for edit reading in rows.readings {
    if not (first <= reading.time <= last) { continue }
    match signal {
      :inside(value) => reading.inside = value
      :room(value) => reading.room = value
      :compressor(state) => reading.compressor = state
      :door(_) => {}
      :missing(_) => panic("use `without` to take a value out")
    }
  }

  for edit mark in rows.door_marks {
    if first <= mark.time <= last and signal is :door(state) { mark.door = state }
  }

  rows
}

// Takes one sensor's value out of the readings whose times are picked.
pub fn without(take rows: Rows, sensor: Sensor, is_picked: fn(Moment) -> Bool) -> Rows {
  for reading in rows.readings.filter(one => is_picked(one.time)) {
    rows.unusable.push(match sensor {
      :inside => Row { ..reading.row(), inside: none }
      :room => Row { ..reading.row(), room: none }
      :compressor => Row { ..reading.row(), compressor: none }
    })
  }

  rows.readings.retain(reading => not is_picked(reading.time))
  rows
}

// The inside sensor repeats what it read at `first`, up to and including `last`.
pub fn with_frozen_inside(take rows: Rows, first: Moment, last: Moment) -> Rows {
  held = rows.readings.first_where(one => one.time == first)?.inside else panic("it was read then")
  with_signal(rows, :inside(held), first, last)
}

// The logger writes nothing from `first` until `end`.
pub fn with_gap(take rows: Rows, first: Moment, end: Moment) -> Rows {
  rows.readings.retain(reading => not (first <= reading.time < end))
  rows.door_marks.retain(mark => not (first <= mark.time < end))
  rows
}

pub fn repaired_at(repair: Moment, take log: Log) -> Log {
  log.repaired = repair
  log
}

// Every other mark from `first` on has the door open, so none of those readings is undisturbed.
pub fn with_busy_door(take rows: Rows, first: Moment) -> Rows {
  for n, edit mark in rows.door_marks {
    if mark.time >= first and n % 2 == 1 { mark.door = :open }
  }

  rows
}
