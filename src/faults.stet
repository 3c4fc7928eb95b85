// Finds stuck sensors, which keep reporting exactly the same value.
import ./logs { Celsius, Compressor, Door, Log }

// One sensor's value.
pub type Signal = inside(Celsius) | room(Celsius) | compressor(Compressor) | door(Door)

pub data Sample { time: Moment, signal: Signal }

// A sensor gave this one value from `first` to `last`. It's ongoing if it has given no other since.
pub data Fault { signal: Signal, first: Moment, last: Moment, is_ongoing: Bool }

// Two equal readings on either side of a gap in the log are no sign of a stuck sensor.
const min_stuck_samples = 12

// How long a sensor has to give this value to count as stuck.
table stuck_after(signal: Signal) -> Duration? {
  :inside(_)                            => 6h
  :room(_)                              => 12h
  :compressor(:on) or :compressor(:off) => 3 * 24h
  :compressor(:outage)                  => none
  :door(:open)                          => 6h
  :door(:closed)                        => 30 * 24h
}

// A door that never opens may just belong to a spare refrigerator, so its readings are still used.
pub fn Fault.spoils_readings(self) -> Bool { @signal is not :door(:closed) }

pub fn Fault.covers(self, time: Moment) -> Bool { @first <= time <= @last }

// The samples from `first` to `last` are all the same, for long enough to count as stuck.
pub spec fn is_stuck(samples: [Sample], first: Int, last: Int) -> Bool {
  0 <= first
    and first + 11 <= last < samples.size
    and (every at in first..=last { samples[at].signal == samples[first].signal })
    and stuck_after(samples[first].signal) is some(limit)
    and samples[last].time - samples[first].time >= limit
}

spec fn is_reported(faults: [Fault], signal: Signal, first: Moment, last: Moment) -> Bool {
  any fault in faults {
    fault.signal == signal and fault.first <= first and last <= fault.last
  }
}

// Takes one sensor's samples.
fn stuck_spells(samples: [Sample]) -> List<Fault> {
  proved require every j in 0..samples.size {
    every i in 0..j { samples[i].time <= samples[j].time }
  }

  claim every last in 0..samples.size {
    every first in 0..last {
      if is_stuck(samples, first, last) {
        is_reported(result, samples[first].signal, samples[first].time, samples[last].time)
      }
    }
  }

  var faults = List<Fault>(), start = 0
  for at, sample in samples {
    invariant every i in start..at { samples[i].signal == samples[at].signal }
    invariant start == 0
      or start == samples.size
      or samples[start - 1].signal != samples[start].signal
    invariant every last in 0..start {
      every first in 0..last {
        if is_stuck(samples, first, last) {
          is_reported(faults, samples[first].signal, samples[first].time, samples[last].time)
        }
      }
    }

    is_ongoing = at + 1 == samples.size
    if not is_ongoing and samples[at + 1].signal == sample.signal { continue }

    began = samples[start].time
    if at + 1 - start >= min_stuck_samples
        and stuck_after(sample.signal) is some(limit)
        and sample.time - began >= limit {
      faults.push(Fault { signal: sample.signal, first: began, last: sample.time, is_ongoing })
    }

    start = at + 1
  }

  faults
}

pub fn find(log: Log) -> List<Fault> {
  // If the inside temperature is the same for 12 readings and 6 hours, a fault covers all of them.
  claim every last in 11..log.readings.size {
    every first in 0..=last - 11 {
      if log.readings[last].time - log.readings[first].time >= 6h
          and every at in first..=last { log.readings[at].inside == log.readings[first].inside } {
        is_reported(
          result,
          :inside(log.readings[first].inside),
          log.readings[first].time,
          log.readings[last].time,
        )
      }
    }
  }

  inside = log.readings.map(r => Sample { time: r.time, signal: :inside(r.inside) })
  room = log.readings.map(r => Sample { time: r.time, signal: :room(r.room) })
  compressor = log.readings.map(r => Sample { time: r.time, signal: :compressor(r.compressor) })
  door = log.door_marks.map(mark => Sample { time: mark.time, signal: :door(mark.door) })
  stuck_spells(inside) + stuck_spells(room) + stuck_spells(compressor) + stuck_spells(door)
}
