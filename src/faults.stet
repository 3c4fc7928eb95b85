// Finds stuck sensors, which keep reporting exactly the same value, or no usable one.
import ./logs { Celsius, Compressor, Door, Log, Row }

// The sensors whose values a row may lack. Every row has the door's.
pub type Sensor = inside | room | compressor

// One sensor's value.
pub type Signal =
  | inside(Celsius)
  | room(Celsius)
  | compressor(Compressor)
  | door(Door)
  | missing(Sensor)  // a blank, or an impossible value such as a lost probe's -127

pub data Sample { time: Moment, signal: Signal }

// A sensor gave this one value from `first` to `last`. It's ongoing if it has given no other since.
pub data Fault { signal: Signal, first: Moment, last: Moment, is_ongoing: Bool }

// Two equal readings on either side of a gap in the log are no sign of a stuck sensor.
const min_stuck_samples = 12

// How long a sensor has to give this value to count as stuck.
table stuck_after(signal: Signal) -> Duration? {
  :inside(_) or :missing(:inside)       => 6h
  :room(_) or :missing(:room)           => 12h
  :compressor(:on) or :compressor(:off) => 3 * 24h
  :missing(:compressor)                 => 3 * 24h
  :compressor(:outage)                  => none
  :door(:open)                          => 6h
  :door(:closed)                        => 30 * 24h
}

// A door that never opens may just belong to a spare refrigerator, so its readings are still used.
pub fn Fault.spoils_readings(self) -> Bool { @signal is not :door(:closed) }

pub fn Fault.covers(self, time: Moment) -> Bool { @first <= time <= @last }

// The samples from `first` to `last` are all the same, for long enough to count as stuck.
pub spec fn is_stuck(samples: [Sample], first: Int, last: Int) -> Bool {
  0 <= first
    and first + 11 <= last < samples.size
    and (every at in first..=last { samples[at].signal == samples[first].signal })
    and stuck_after(samples[first].signal) is some(limit)
    and samples[last].time - samples[first].time >= limit
}

spec fn is_reported(faults: [Fault], signal: Signal, first: Moment, last: Moment) -> Bool {
  any fault in faults {
    fault.signal == signal and fault.first <= first and last <= fault.last
  }
}

// Takes one sensor's samples.
fn stuck_spells(samples: [Sample]) -> List<Fault> {
  proved require every j in 0..samples.size {
    every i in 0..j { samples[i].time <= samples[j].time }
  }

  claim every last in 0..samples.size {
    every first in 0..last {
      if is_stuck(samples, first, last) {
        is_reported(result, samples[first].signal, samples[first].time, samples[last].time)
      }
    }
  }

  var faults = List<Fault>(), start = 0
  for at, sample in samples {
    invariant every i in start..at { samples[i].signal == samples[at].signal }
    invariant start == 0
      or start == samples.size
      or samples[start - 1].signal != samples[start].signal
    invariant every last in 0..start {
      every first in 0..last {
        if is_stuck(samples, first, last) {
          is_reported(faults, samples[first].signal, samples[first].time, samples[last].time)
        }
      }
    }

    is_ongoing = at + 1 == samples.size
    if not is_ongoing and samples[at + 1].signal == sample.signal { continue }

    began = samples[start].time
    if at + 1 - start >= min_stuck_samples
        and stuck_after(sample.signal) is some(limit)
        and sample.time - began >= limit {
      faults.push(Fault { signal: sample.signal, first: began, last: sample.time, is_ongoing })
    }

    start = at + 1
  }

  faults
}

spec fn are_all_reported(faults: [Fault], samples: [Sample]) -> Bool {
  every last in 0..samples.size {
    every first in 0..last {
      if is_stuck(samples, first, last) {
        is_reported(faults, samples[first].signal, samples[first].time, samples[last].time)
      }
    }
  }
}

// The readings and the unusable rows together, in order of time.
fn all_rows(log: Log) -> List<Row> {
  claim is_permutation(result, log.readings.map(reading => reading.row()) + log.unusable)
  claim every j in 0..result.size {
    every i in 0..j { result[i].time <= result[j].time }
  }

  var rows = log.readings.map(reading => reading.row()) + log.unusable
  rows.sort_by(row => row.time)
  rows
}

fn signal_in(row: Row, sensor: Sensor) -> Signal {
  match sensor {
    :inside if row.inside is some(value) => :inside(value)
    :room if row.room is some(value) => :room(value)
    :compressor if row.compressor is some(state) => :compressor(state)
    else => :missing(sensor)
  }
}

fn samples_of(rows: [Row], sensor: Sensor) -> List<Sample> {
  rows.map(row => Sample { time: row.time, signal: signal_in(row, sensor) })
}

fn without_missing(samples: [Sample]) -> List<Sample> {
  samples.filter(sample => sample.signal is not :missing(_))
}

fn door_states(log: Log) -> List<Sample> {
  log.door_marks.map(mark => Sample { time: mark.time, signal: :door(mark.door) })
}

// A stuck value is looked for with the missing ones left out, so that a dropout can't hide it.
fn faults_in(samples: [Sample]) -> List<Fault> {
  proved require every j in 0..samples.size {
    every i in 0..j { samples[i].time <= samples[j].time }
  }

  claim are_all_reported(result, without_missing(samples))

  stuck_spells(without_missing(samples))
    + stuck_spells(samples).filter(fault => fault.signal is :missing(_))
}

// Each sensor is judged by all of its own values, whatever else is missing from their rows.
pub fn find(log: Log) -> List<Fault> {
  claim every sensor: Sensor {
    are_all_reported(result, without_missing(samples_of(all_rows(log), sensor)))
  }

  claim are_all_reported(result, door_states(log))

  rows = all_rows(log)
  faults_in(samples_of(rows, :inside))
    + faults_in(samples_of(rows, :room))
    + faults_in(samples_of(rows, :compressor))
    + stuck_spells(door_states(log))
}
