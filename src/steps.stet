// Screens a log, and splits what's left into routine running and outages. The fit and its check
// take nothing but these steps, which only this module can make.
import ./doors
import ./faults { Fault }
import ./logs { Compressor, Log, Reading, degrees }

// Over a longer gap, the compressor could have run unseen.
const max_gap = 30m

// A compressor may wait this long to restart once the power is back. That's no routine rest.
// Any gap may hide an outage, since a logger can lose its power too.
const restart_time = 30m

// Two readings that follow each other, with the compressor in the same state at both.
pub type Step { pub readonly start: Reading, pub readonly end: Reading }

pub fn Step.compressor(self) -> Compressor { @start.compressor }

pub fn Step.length(self) -> Duration { @end.time - @start.time }

pub fn Step.hours(self) -> F64 { @length().float_seconds() / 3600.0 }

// How much warmer the inside got, in °C.
pub fn Step.rise(self) -> F64 { degrees(@end.inside) - degrees(@start.inside) }

pub fn Step.mean_room(self) -> F64 { (degrees(@start.room) + degrees(@end.room)) / 2.0 }

// The steps that may enter the fit.
pub type Routine { pub readonly steps: List<Step> }
  claim every step in @steps {
    step.start.compressor != :outage and step.end.compressor != :outage
  }

pub data Screened { routine: Routine, outage_steps: List<Step> }

spec fn is_trustworthy(log: Log, found: [Fault], reading: Reading) -> Bool {
  not doors.is_during_or_just_after_opening(log, reading.time) and every fault in found {
    reading.time < fault.first or reading.time > fault.last or match fault.signal {
      :door(:closed) => true
      :compressor(:on) | :compressor(:off) | :missing(:compressor) => reading.compressor == :outage
      else => false
    }
  }
}

spec fn is_undisturbed(log: Log, found: [Fault], step: Step) -> Bool {
  is_trustworthy(log, found, step.start)
    and is_trustworthy(log, found, step.end)
    and every mark in log.door_marks {
      mark.door == :closed or mark.time < step.start.time or mark.time > step.end.time
    }
}

spec fn is_just_after_outage(log: Log, time: Moment) -> Bool {
  (any one in log.readings {
    one.compressor == :outage and log.counts(one.time) and 0s <= time - one.time <= 30m
  })
    or any row in log.unusable {
      row.compressor == :outage and log.counts(row.time) and 0s <= time - row.time <= 30m
    }
}

spec fn is_just_after_gap(log: Log, time: Moment) -> Bool {
  any at in 1..log.readings.size {
    log.readings[at].time - log.readings[at - 1].time > 30m
      and 0s <= time - log.readings[at].time <= 30m
  }
}

// The readings at `at - 1` and `at` may be joined into a step.
spec fn is_joinable(log: Log, found: [Fault], at: Int) -> Bool {
  if not (1 <= at < log.readings.size) { return false }
  start = log.readings[at - 1]
  end = log.readings[at]
  log.counts(start.time)
    and start.compressor == end.compressor
    and end.time - start.time <= 30m
    and (every row in log.unusable { row.time <= start.time or row.time >= end.time })
    and is_trustworthy(log, found, start)
    and is_trustworthy(log, found, end)
    and (start.compressor == :outage
      or not (is_just_after_outage(log, start.time) or is_just_after_gap(log, start.time)))
}

spec fn Step.joins(self, log: Log, at: Int) -> Bool {
  1 <= at < log.readings.size and @start == log.readings[at - 1] and @end == log.readings[at]
}

spec fn are_from_log(some_steps: [Step], log: Log, found: [Fault]) -> Bool {
  every step in some_steps {
    any at in 1..log.readings.size { step.joins(log, at) and is_joinable(log, found, at) }
  }
}

// No joinable pair among the first `count` readings is left out, or put in the wrong list.
spec fn are_all_kept(
  routine: [Step],
  outage_steps: [Step],
  log: Log,
  found: [Fault],
  count: Int,
) -> Bool {
  every at in 1..count {
    if is_joinable(log, found, at) {
      if log.readings[at].compressor == :outage {
        any step in outage_steps { step.joins(log, at) }
      } else {
        any step in routine { step.joins(log, at) }
      }
    }
  }
}

fn can_trust(log: Log, found: [Fault], reading: Reading) -> Bool {
  claim result == is_trustworthy(log, found, reading)

  not doors.disturbs(log, reading.time) and not found.any(fault => fault.spoils(reading))
}

// The compressor may have been in another state at such a row.
fn has_unusable_row_between(log: Log, start: Moment, end: Moment) -> Bool {
  claim result == any row in log.unusable { start < row.time < end }

  next = log.unusable.partition_point(row => row.time <= start)
  log.unusable.get(next) is some(row) and row.time < end
}

fn follows_outage(log: Log, time: Moment) -> Bool {
  claim result == is_just_after_outage(log, time)

  first_reading = log.readings.partition_point(one => time - one.time > restart_time)
  for one in log.readings[first_reading..] {
    if one.time > time { break }
    if one.compressor == :outage and log.counts(one.time) { return true }
  }

  first_row = log.unusable.partition_point(row => time - row.time > restart_time)
  for row in log.unusable[first_row..] {
    if row.time > time { break }
    if row.compressor == :outage and log.counts(row.time) { return true }
  }

  false
}

// Asks about the reading at `at`.
fn follows_gap(log: Log, at: Int) -> Bool {
  require 0 <= at < log.readings.size

  claim result == is_just_after_gap(log, log.readings[at].time)

  for earlier in reverse 1..at + 1 {
    resumed = log.readings[earlier].time
    if log.readings[at].time - resumed > restart_time { break }
    if resumed - log.readings[earlier - 1].time > max_gap { return true }
  }

  false
}

pub fn screen(log: Log, found: [Fault]) -> Screened {
  // No step has a reading that a door or a stuck sensor spoiled, or has an opening in its middle.
  claim every step in result.routine.steps { is_undisturbed(log, found, step) }
  claim every step in result.outage_steps { is_undisturbed(log, found, step) }
  claim result.outage_steps.is_empty()
    or any reading in log.readings { reading.compressor == :outage and log.counts(reading.time) }

  // Nobody saw what happened in a gap, so no routine step has a reading from just after one.
  claim every step in result.routine.steps {
    not is_just_after_gap(log, step.start.time) and not is_just_after_gap(log, step.end.time)
  }

  // No step has a reading from before the unit's repair.
  claim if log.repaired is some(repair) {
    (every step in result.routine.steps { repair <= step.start.time < step.end.time })
      and every step in result.outage_steps { repair <= step.start.time < step.end.time }
  }

  // Every step is two neighboring readings of the log, and every good pair is a step.
  claim are_from_log(result.routine.steps, log, found)
  claim are_from_log(result.outage_steps, log, found)
  claim every step in result.outage_steps { step.start.compressor == :outage }
  claim are_all_kept(result.routine.steps, result.outage_steps, log, found, log.readings.size)

  var routine = List<Step>(), outage_steps = List<Step>()
  for at in 1..log.readings.size {
    // The two lists hold just the joinable pairs among the readings before `at`.
    invariant are_from_log(routine, log, found) and are_from_log(outage_steps, log, found)
    invariant are_all_kept(routine, outage_steps, log, found, at)

    start = log.readings[at - 1]
    end = log.readings[at]
    if not log.counts(start.time) { continue }
    if start.compressor != end.compressor or end.time - start.time > max_gap { continue }
    if has_unusable_row_between(log, start.time, end.time) { continue }
    if not (can_trust(log, found, start) and can_trust(log, found, end)) { continue }
    step = Step { start, end }
    if start.compressor == :outage {
      outage_steps.push(step)
    } else if not (follows_outage(log, start.time) or follows_gap(log, at - 1)) {
      routine.push(step)
    }
  }

  Screened { routine: Routine { steps: routine }, outage_steps }
}
