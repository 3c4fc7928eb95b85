// What a refrigerator's logger recorded, in order of time.
import ./local_time

pub type Hundredths = Decimal(2)

// A logger that reports a temperature outside this range, such as -127, has lost its probe.
pub type Celsius = Hundredths where -50 <= it <= 70

// Vaccines have to stay at or below this. Claims write their own 8, so that they check it.
pub const warmest_safe: Celsius = 8

// Nobody saw what a sensor gave during a gap, so a longer gap only counts for this much of a spell.
pub const max_unseen = 1h

pub fn degrees(temperature: Celsius) -> F64 { F64(temperature.units) / 100.0 }

// `off` is the rest between two cooling cycles, and `outage` means that there's no power.
pub type Compressor = on | off | outage
pub type Door = closed | open

pub data Reading { time: Moment, inside: Celsius, room: Celsius, compressor: Compressor }

// What the sensors gave in one row. A value that's blank or impossible is none.
pub data Row { time: Moment, inside: Celsius?, room: Celsius?, compressor: Compressor? }

pub fn Reading.row(self) -> Row {
  claim result.time == @time
    and result.inside == @inside
    and result.room == @room
    and result.compressor == @compressor

  Row { time: @time, inside: @inside, room: @room, compressor: @compressor }
}

// Rows for one time are ordered by their values, so that the order they were read in can't matter.
fn Row.sort_key(self) -> (Moment, Int, Int, Int) {
  blank = Int.min_value()
  (
    @time,
    @inside?.units else blank,
    @room?.units else blank,
    @compressor.map(state => Int(state)) else blank,
  )
}

// The door was seen in this state at this time.
pub data DoorMark { time: Moment, door: Door }

// One unit's rows as they were read, in any order and perhaps with repeats.
pub data Rows {
  readings: List<Reading> = [],
  door_marks: List<DoorMark> = [],
  unusable: List<Row> = [],  // these lack a value, but the others can still show a stuck sensor
}

pub type Log {
  pub readonly unit: Text,
  pub readonly readings: List<Reading>,
  pub readonly door_marks: List<DoorMark>,
  pub readonly unusable: List<Row>,
  // The unit is judged from this time on. The earlier rows stay, since they may show that a later
  // reading can't be trusted.
  pub repaired: Moment? = none,
}
  claim every j in 0..@readings.size {
    every i in 0..j { @readings[i].time < @readings[j].time }
  }
  claim every j in 0..@door_marks.size {
    every i in 0..j { @door_marks[i].time <= @door_marks[j].time }
  }
  claim every j in 0..@unusable.size {
    every i in 0..j { @unusable[i].time <= @unusable[j].time }
  }

// Whether a row for this time is one that the unit is judged on.
pub fn Log.counts(self, time: Moment) -> Bool {
  claim result == not (@repaired is some(repair) and time < repair)

  time >= (@repaired else return true)
}

// The log as it would be if its rows from before `start` had been deleted.
pub fn Log.since(self, start: Moment) -> Log {
  claim result.readings == @readings.filter(reading => reading.time >= start)
  claim result.door_marks == @door_marks.filter(mark => mark.time >= start)
  claim result.unusable == @unusable.filter(row => row.time >= start)

  Log {
    unit: @unit,
    readings: @readings.filter(reading => reading.time >= start),
    door_marks: @door_marks.filter(mark => mark.time >= start),
    unusable: @unusable.filter(row => row.time >= start),
  }
}

// The log has every one of these rows, and no others.
pub spec fn Log.has_exactly(self, rows: Rows) -> Bool {
  (every reading in rows.readings { @readings.has(reading) })
    and (every reading in @readings { rows.readings.has(reading) })
    and (every mark in rows.door_marks { @door_marks.has(mark) })
    and (every mark in @door_marks { rows.door_marks.has(mark) })
    and (every row in rows.unusable { @unusable.has(row) })
    and (every row in @unusable { rows.unusable.has(row) })
}

// A unit has two different readings for one time.
pub data Conflict { unit: Text, time: Moment }

pub fn Conflict.message(self) -> Text {
  "{@unit} has two different readings for {local_time.format(@time)}"
}

// Puts the rows in order. Exports often overlap, so a repeated row counts once.
pub fn Log.new(unit: Str, take rows: Rows) -> Log {
  claim if succeeds { result.unit == unit and result.has_exactly(old rows) }
  claim if succeeds { result.repaired is none }
  claim fails == any one in (old rows).readings {
    any other in (old rows).readings { one.time == other.time and one != other }
  }

  rows.readings.sort_by(reading => reading.time)
  rows.readings.dedup()
  prove every reading in (old rows).readings { rows.readings.has(reading) }
  prove every reading in rows.readings { (old rows).readings.has(reading) }
  for at in 1..rows.readings.size {
    time = rows.readings[at].time
    if time == rows.readings[at - 1].time { fail Conflict { unit, time } }
  }

  prove every j in 0..rows.readings.size {
    every i in 0..j { rows.readings[i].time < rows.readings[j].time }
  }

  rows.door_marks.sort_by(mark => (mark.time, Int(mark.door)))
  rows.door_marks.dedup()
  rows.unusable.sort_by(row => row.sort_key())
  rows.unusable.dedup()

  Rows { readings, door_marks, unusable } = take rows
  Log { unit, readings, door_marks, unusable }
}
