// Finds stuck sensors, which keep reporting exactly the same value, or no usable one.
import ./logs { Celsius, Compressor, Door, Log, Reading, Row, max_unseen, warmest_safe }

// The sensors whose values a row may lack. Every row has the door's.
pub type Sensor = inside | room | compressor

// One sensor's value.
pub type Signal =
  | inside(Celsius)
  | room(Celsius)
  | compressor(Compressor)
  | door(Door)
  | missing(Sensor)  // a blank, or an impossible value such as a lost probe's -127

pub data Sample { time: Moment, signal: Signal }

// A sensor gave this one value from `first` to `last`. It's ongoing if it has given no other since.
pub data Fault { signal: Signal, first: Moment, last: Moment, is_ongoing: Bool }

// A few equal readings are no sign of a stuck sensor, however far apart they are.
const min_stuck_samples = 12

// How long a sensor has to give this value to count as stuck.
table stuck_after(signal: Signal) -> Duration {
  :inside(_) or :missing(:inside)         => 6h
  :room(_) or :missing(:room)             => 12h
  :compressor(_) or :missing(:compressor) => 3 * 24h
  :door(:open)                            => 6h
  :door(:closed)                          => 30 * 24h
}

// A door that never opens may just belong to a spare refrigerator, so its readings are still used.
pub fn Fault.spoils_readings(self) -> Bool { @signal is not :door(:closed) }

// A compressor's spell runs on across outages, whose readings are still good.
pub fn Fault.spoils(self, reading: Reading) -> Bool {
  is_spared = reading.compressor == :outage
    and @signal is :compressor(:on) | :compressor(:off) | :missing(:compressor)
  @first <= reading.time <= @last and @spoils_readings() and not is_spared
}

// The limits as NOTES.md gives them. They're kept apart from `stuck_after`, which they check.
spec fn is_long_enough(signal: Signal, spell_micros: Int) -> Bool {
  hours = spell_micros / 3_600_000_000
  match signal {
    :inside(_) | :missing(:inside) | :door(:open) => hours >= 6
    :room(_) | :missing(:room) => hours >= 12
    :compressor(_) | :missing(:compressor) => hours >= 72
    :door(:closed) => hours >= 720
  }
}

// For how long the sensor had been watched by the sample at `at`. A gap counts for an hour at most.
spec fn watched_micros(samples: [Sample], at: Int) -> Int {
  decreases at

  if not (1 <= at < samples.size) { return 0 }
  watched_micros(samples, at - 1) + min(samples[at].time - samples[at - 1].time, 1h).micros()
}

proof fn watched_time_grows(samples: [Sample], count: Int) {
  require is_in_order(samples), count <= samples.size
  decreases count
  claim every j in 0..count {
    every i in 0..=j { watched_micros(samples, i) <= watched_micros(samples, j) }
  }

  if count > 0 { watched_time_grows(samples, count - 1) }
}

// The samples from `first` to `last` are all the same, for long enough to count as stuck.
spec fn is_stuck(samples: [Sample], first: Int, last: Int) -> Bool {
  0 <= first
    and first + 11 <= last < samples.size
    and (every at in first..=last { samples[at].signal == samples[first].signal })
    and is_long_enough(
      samples[first].signal,
      watched_micros(samples, last) - watched_micros(samples, first),
    )
}

// If those samples are stuck, a fault covers them. It's ongoing if they're the sensor's last.
spec fn is_reported_if_stuck(faults: [Fault], samples: [Sample], first: Int, last: Int) -> Bool {
  if is_stuck(samples, first, last) {
    any fault in faults {
      fault.signal == samples[first].signal
        and fault.first <= samples[first].time
        and samples[last].time <= fault.last
        and (fault.is_ongoing or last < samples.size - 1)
    }
  }
}

spec fn are_all_reported(faults: [Fault], samples: [Sample]) -> Bool {
  every last in 0..samples.size {
    every first in 0..last { is_reported_if_stuck(faults, samples, first, last) }
  }
}

spec fn are_all_missing_reported(faults: [Fault], samples: [Sample]) -> Bool {
  every last in 0..samples.size {
    every first in 0..last {
      if samples[first].signal is :missing(_) { is_reported_if_stuck(faults, samples, first, last) }
    }
  }
}

// The fault is no false alarm: these samples were stuck just as it says.
spec fn is_real(fault: Fault, samples: [Sample]) -> Bool {
  any last in 0..samples.size {
    any first in 0..last {
      is_stuck(samples, first, last)
        and fault.signal == samples[first].signal
        and fault.first == samples[first].time
        and fault.last == samples[last].time
        and fault.is_ongoing == (last == samples.size - 1)
    }
  }
}

spec fn is_in_order(samples: [Sample]) -> Bool {
  every j in 0..samples.size {
    every i in 0..j { samples[i].time <= samples[j].time }
  }
}

// Takes one sensor's samples.
fn stuck_spells(samples: [Sample]) -> List<Fault> {
  proved require is_in_order(samples)

  claim are_all_reported(result, samples)
  claim every fault in result { is_real(fault, samples) }

  // So no part of a spell is longer than the whole of it.
  proof watched_time_grows(samples, samples.size)

  var faults = List<Fault>(), start = 0, watched = 0s
  for at, sample in samples {
    invariant at == samples.size
      or watched.micros() == watched_micros(samples, at) - watched_micros(samples, start)
    invariant at == samples.size or 0s <= watched <= samples[at].time - samples[start].time
    invariant every i in start..at { samples[i].signal == samples[at].signal }
    invariant start == 0
      or start == samples.size
      or samples[start - 1].signal != samples[start].signal
    invariant every last in 0..start {
      every first in 0..last { is_reported_if_stuck(faults, samples, first, last) }
    }

    is_ongoing = at + 1 == samples.size
    if not is_ongoing and samples[at + 1].signal == sample.signal {
      watched += min(samples[at + 1].time - sample.time, max_unseen)
      continue
    }

    began = samples[start].time
    if at + 1 - start >= min_stuck_samples and watched >= stuck_after(sample.signal) {
      faults.push(Fault { signal: sample.signal, first: began, last: sample.time, is_ongoing })
    }

    start = at + 1
    watched = 0s
  }

  faults
}

fn has_values_at(log: Log, time: Moment) -> Bool {
  claim result
    == ((any one in log.readings { one.time == time })
      or any row in log.unusable { row.time == time })

  reading = log.readings.get(log.readings.partition_point(one => one.time < time))
  unusable = log.unusable.get(log.unusable.partition_point(row => row.time < time))
  reading?.time == time or unusable?.time == time
}

// The rows that have nothing but the door's state.
fn door_events(log: Log) -> List<Row> {
  log.door_marks
    .filter(mark => not has_values_at(log, mark.time))
    .map(mark => Row { time: mark.time, inside: none, room: none, compressor: none })
}

// The readings, the unusable rows and the door events together, in order of time.
fn all_rows(log: Log) -> List<Row> {
  claim is_permutation(
    result,
    log.readings.map(reading => reading.row()) + log.unusable + door_events(log),
  )

  // Whenever the logger wrote anything, it counts for or against the sensors.
  claim every mark in log.door_marks {
    any row in result { row.time == mark.time }
  }

  claim every j in 0..result.size {
    every i in 0..j { result[i].time <= result[j].time }
  }

  var rows = log.readings.map(reading => reading.row()) + log.unusable + door_events(log)
  rows.sort_by(row => row.time)
  rows
}

// An outage says nothing of whether the compressor's sensor can tell on from off. Nor does a door
// event, which may be in an outage.
fn tells_of(row: Row, sensor: Sensor) -> Bool {
  claim if sensor != :compressor or row.compressor == :on or row.compressor == :off { result }
  claim if row.compressor is none and (row.inside is not none or row.room is not none) { result }
  claim if sensor == :compressor and row.compressor == :outage { not result }

  is_door_event = row.inside is none and row.room is none and row.compressor is none
  sensor != :compressor or not (row.compressor == :outage or is_door_event)
}

fn signal_in(row: Row, sensor: Sensor) -> Signal {
  claim match result {
    :inside(value) => sensor == :inside and row.inside == value
    :room(value) => sensor == :room and row.room == value
    :compressor(state) => sensor == :compressor and row.compressor == state
    :missing(:inside) => sensor == :inside and row.inside is none
    :missing(:room) => sensor == :room and row.room is none
    :missing(:compressor) => sensor == :compressor and row.compressor is none
    :door(_) => false
  }

  match sensor {
    :inside if row.inside is some(value) => :inside(value)
    :room if row.room is some(value) => :room(value)
    :compressor if row.compressor is some(state) => :compressor(state)
    else => :missing(sensor)
  }
}

spec fn history(rows: [Row], sensor: Sensor) -> [Sample] {
  rows
    .filter(row => tells_of(row, sensor))
    .map(row => Sample { time: row.time, signal: signal_in(row, sensor) })
}

spec fn values_in(samples: [Sample]) -> [Sample] {
  samples.filter(sample => sample.signal is not :missing(_))
}

spec fn door_history(log: Log) -> [Sample] {
  log.door_marks.map(mark => Sample { time: mark.time, signal: :door(mark.door) })
}

spec fn has_every_fault_of(faults: [Fault], rows: [Row], sensor: Sensor) -> Bool {
  are_all_reported(faults, values_in(history(rows, sensor)))
    and are_all_missing_reported(faults, history(rows, sensor))
}

spec fn is_real_fault_of(fault: Fault, rows: [Row], sensor: Sensor) -> Bool {
  is_real(fault, values_in(history(rows, sensor))) or is_real(fault, history(rows, sensor))
}

spec fn power_history(rows: [Row]) -> [Sample] {
  rows
    .filter(row => row.compressor is not none)
    .map(row => Sample { time: row.time, signal: signal_in(row, :compressor) })
}

// Three days or more after `first`, the inside was still cold, so something was cooling it.
spec fn is_still_cold(rows: [Row], first: Moment, last: Moment) -> Bool {
  any row in rows {
    row.time - first >= 72h and row.time <= last and row.inside is some(inside) and inside <= 8
  }
}

spec fn has_every_false_outage(faults: [Fault], rows: [Row], samples: [Sample]) -> Bool {
  every last in 0..samples.size {
    every first in 0..last {
      if samples[first].signal == :compressor(:outage)
          and is_still_cold(rows, samples[first].time, samples[last].time) {
        is_reported_if_stuck(faults, samples, first, last)
      }
    }
  }
}

fn faults_of(rows: [Row], sensor: Sensor) -> List<Fault> {
  proved require every j in 0..rows.size {
    every i in 0..j { rows[i].time <= rows[j].time }
  }

  claim has_every_fault_of(result, rows, sensor)
  claim every fault in result { is_real_fault_of(fault, rows, sensor) }

  samples = rows
    .filter(row => tells_of(row, sensor))
    .map(row => Sample { time: row.time, signal: signal_in(row, sensor) })
  prove samples == history(rows, sensor)

  // A stuck value is looked for with the missing ones left out, so that a dropout can't hide it.
  stuck_spells(samples.filter(sample => sample.signal is not :missing(_)))
    + stuck_spells(samples).filter(fault => fault.signal is :missing(_))
}

spec fn is_false_outage(fault: Fault, rows: [Row]) -> Bool {
  fault.signal == :compressor(:outage)
    and is_real(fault, power_history(rows))
    and is_still_cold(rows, fault.first, fault.last)
}

fn stays_cold(rows: [Row], spell: Fault) -> Bool {
  claim if spell.signal == :compressor(:outage) {
    result == is_still_cold(rows, spell.first, spell.last)
  }

  rows.any(
    row => row.time - spell.first >= stuck_after(spell.signal)
      and row.time <= spell.last
      and row.inside is some(inside)
      and inside <= warmest_safe
  )
}

// A real outage may last for days, so it's only a stuck signal if the unit doesn't warm up.
fn false_outages(rows: [Row]) -> List<Fault> {
  proved require every j in 0..rows.size {
    every i in 0..j { rows[i].time <= rows[j].time }
  }

  claim has_every_false_outage(result, rows, power_history(rows))
  claim every fault in result { is_false_outage(fault, rows) }

  samples = rows
    .filter(row => row.compressor is not none)
    .map(row => Sample { time: row.time, signal: signal_in(row, :compressor) })
  prove samples == power_history(rows)

  stuck_spells(samples)
    .filter(spell => spell.signal == :compressor(:outage) and stays_cold(rows, spell))
}

// Each sensor is judged by all of its own values, whatever else is missing from their rows.
pub fn find(log: Log) -> List<Fault> {
  claim every sensor: Sensor { has_every_fault_of(result, all_rows(log), sensor) }
  claim are_all_reported(result, door_history(log))
  claim has_every_false_outage(result, all_rows(log), power_history(all_rows(log)))
  claim every fault in result {
    is_real(fault, door_history(log))
      or is_false_outage(fault, all_rows(log))
      or any sensor: Sensor { is_real_fault_of(fault, all_rows(log), sensor) }
  }

  rows = all_rows(log)
  door = log.door_marks.map(mark => Sample { time: mark.time, signal: :door(mark.door) })
  of_sensors = faults_of(rows, :inside) + faults_of(rows, :room) + faults_of(rows, :compressor)
  prove every sensor: Sensor { has_every_fault_of(of_sensors, rows, sensor) }
  of_sensors + (false_outages(rows) + stuck_spells(door))
}

// A repaired unit's faults are those of its rows since then. But a sensor that was stuck before the
// repair and stayed so is still stuck, however little of the spell is left.
pub fn to_report(log: Log) -> List<Fault> {
  claim if log.repaired is none { result == find(log) }
  claim if log.repaired is some(repair) {
    (every fault in find(log.since(repair)) { result.has(fault) }) and every fault in result {
      find(log.since(repair)).has(fault)
        or (find(log).has(fault) and fault.first < repair <= fault.last)
    }
  }

  // A repair never hides a sensor that goes on being stuck.
  claim every spell in find(log) {
    if log.repaired is some(repair)
        and spell.first < repair <= spell.last
        and spell.signal is not :door(:closed) {
      any fault in result { fault.signal == spell.signal and fault.last == spell.last }
    }
  }

  whole = find(log)
  repair = log.repaired else return whole
  later = find(log.since(repair))
  across = whole.filter(
    spell => spell.first < repair <= spell.last
      and spell.spoils_readings()
      and not later.any(fault => fault.signal == spell.signal and fault.last == spell.last)
  )
  across + later
}
