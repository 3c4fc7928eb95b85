// Decides what can be said about each unit, and ranks the units.
import time
import ./faults { Fault }
import ./holdover { Holdover, HotRoom }
import ./insulation { Worsening }
import ./local_time
import ./logs { Celsius, Log }
import ./measured { Baseline, Figure }
import ./model { Day, Model }
import ./outages { Check }
import ./starts
import ./steps { Screened }
import ./warm_ends

// A fit is out of date if the unit's log goes on for more than this many days after it.
const max_fit_age_days = 7

// Why no holdover is promised.
pub table Refusal | message: Str {
  stuck_sensor    | "a sensor is still stuck"
  no_outage       | "no recorded outage"
  no_new_outage   | "no recorded outage since its repair"
  too_few_days    | "fewer than 5 days of usable routine readings"
  erratic         | "its routine readings don't fit the model"
  out_of_date     | "no usable routine readings in the last 7 days of its log"
  warmed_faster   | "it warmed faster than predicted in an outage"
  unconfirmed     | "no outage showed enough undisturbed warming to check the model"
}

// The first two both promise a holdover.
pub type Outcome = modeled(Holdover) | measured(Figure, Baseline) | refused(Refusal)

// This is kept apart from `Assessment.minutes`, which the ranking sorts by.
spec fn Outcome.holdover(self) -> Int? {
  match self {
    :modeled(promise) => promise.minutes
    :measured(figure, _) => figure.minutes
    :refused(_) => none
  }
}

// A unit's current model, the days that it was fitted to, its checks, and its holdover's start.
pub data Fit { fitted: Model, recent: List<Day>, checks: List<Check>, start: Celsius }

pub fn Fit.last_date(self) -> time.Date { @recent[@recent.size - 1].date }

type FitAttempt = fitted(Fit) | failed(model.FitError)

pub data Assessment {
  unit: Text,
  repaired: Moment? = none,
  faults: List<Fault>,
  unusable: List<Moment>,
  worsening: Worsening?,
  fit: Fit?,
  // One for each of the fit's checks, if the unit was to be measured and can be.
  figures: List<Figure?> = [],
  outcome: Outcome,
}

// Only an outage since the unit's repair counts, here and below.
spec fn has_outage(log: Log) -> Bool {
  any reading in log.readings { reading.compressor == :outage and log.counts(reading.time) }
}

spec fn has_no_outage_row(log: Log) -> Bool {
  not has_outage(log)
    and every row in log.unusable { row.compressor != :outage or not log.counts(row.time) }
}

spec fn is_still_stuck(found: [Fault]) -> Bool {
  any fault in found { fault.is_ongoing and fault.signal is not :door(:closed) }
}

spec fn Fit.is_contradicted(self) -> Bool {
  any one in @checks { one.verdict == :warmed_faster }
}

spec fn Fit.is_supported(self) -> Bool {
  any one in @checks { one.verdict is :matched | :stayed_colder }
}

spec fn Fit.is_out_of_date(self, log: Log) -> Bool {
  log.door_marks.last() is some(last_row)
    and @recent.last() is some(last_day)
    and time.days_between(last_day.date, local_time.date(last_row.time)) > 7
}

// A holdover meets every condition, and a refusal's reason is true.
spec fn Assessment.is_justified(self, log: Log, room: HotRoom) -> Bool {
  match @outcome {
    :modeled(promise) => has_outage(log)
      and not is_still_stuck(@faults)
      and @fit is some(fit)
      and fit.is_supported()
      and not fit.is_contradicted()
      and not fit.is_out_of_date(log)
      and (promise.minutes == 0 or not warm_ends.ends_warm(log))
      and promise.room == room
      and promise.start == fit.start
      and holdover.is_cautious(promise.leak, fit.recent, fit.fitted, fit.checks)
    :measured(figure, baseline) => has_outage(log)
      and not is_still_stuck(@faults)
      and @fit is some(fit)
      and not fit.is_out_of_date(log)
      and (figure.minutes == 0 or not warm_ends.ends_warm(log))
      and baseline.room == room
      and baseline.start == fit.start
      and measured.is_deciding(figure, fit.checks, baseline)
    :refused(:stuck_sensor) => is_still_stuck(@faults)
    :refused(:no_outage) => has_no_outage_row(log) and log.repaired is none
    :refused(:no_new_outage) => has_no_outage_row(log) and log.repaired is not none
    :refused(:too_few_days | :erratic) => @fit is none
    :refused(:out_of_date) => @fit is some(fit) and fit.is_out_of_date(log)
    :refused(:warmed_faster) => @fit is some(fit) and fit.is_contradicted()
    :refused(:unconfirmed) => @fit is some(fit) and not fit.is_supported()
  }
}

// Goes by the model alone.
pub fn assess(log: Log, room: HotRoom) -> Assessment {
  claim result.unit == log.unit and result.repaired == log.repaired
  claim result.faults == faults.to_report(log)
  claim result.is_justified(log, room)
  claim result.outcome is not :measured(_, _) and result.figures.is_empty()

  // This is why a unit that ends warm gets 0, by the model or by measuring.
  claim if result.fit is some(fit) { fit.start > 8 or not warm_ends.ends_warm(log) }

  // The fit, its checks and the insulation flag see only what passed the screen, which was given
  // the faults that are reported. Of that, only the checks see the outages.
  spec passed = steps.screen(log, faults.to_report(log))
  spec usable = model.usable_days(passed.routine)
  claim identical(result.worsening, insulation.worsening(usable))
  claim (result.fit is not none) == (model.fit(usable.last_items(14)) returns _)
  claim if result.fit is some(fit) {
    identical(fit.recent, usable.last_items(14))
      and identical(fit.fitted, model.fit(fit.recent))
      and identical(fit.checks, outages.check_all(passed.outage_steps, usable, fit.fitted))
      and fit.start == starts.find(log, passed.routine, fit.recent[0].date)
  }

  found = faults.to_report(log)
  screened = steps.screen(log, found)
  days = model.usable_days(screened.routine)
  attempt = try_fit(log, screened, days)
  outcome = outcome_by_model(log, found, attempt, room)
  Assessment {
    unit: log.unit,
    repaired: log.repaired,
    faults: found,
    unusable: log.unusable.map(row => row.time).filter(moment => log.counts(moment)),
    worsening: insulation.worsening(days),
    fit: if take attempt is :fitted(fit) { fit } else { none },
    outcome,
  }
}

// `days` are the usable days of `screened`.
fn try_fit(log: Log, screened: Screened, days: [Day]) -> FitAttempt {
  recent = days.last_items(model.window_days)
  fitted = model.fit(recent) catch error { return :failed(error) }
  :fitted(Fit {
    fitted,
    recent,
    checks: outages.check_all(screened.outage_steps, days, fitted),
    start: starts.find(log, screened.routine, recent[0].date),
  })
}

// If there are several reasons to refuse, the log's comes first.
fn outcome_by_model(log: Log, found: [Fault], attempt: FitAttempt, room: HotRoom) -> Outcome {
  if refusal_of_log(log, found) is some(reason) { return :refused(reason) }
  match attempt {
    :failed(:too_few_days) => :refused(:too_few_days)
    :failed(:erratic) => :refused(:erratic)
    :fitted(fit) if refusal_of_fit(log, fit) is some(reason) => :refused(reason)
    :fitted(fit) => :modeled(holdover.estimate(fit.recent, fit.fitted, fit.checks, fit.start, room))
  }
}

// Gives the unit the longer of the model's holdover and the measured one.
pub fn assess_measured(log: Log, room: HotRoom) -> Assessment {
  claim result.is_justified(log, room)

  // No unit loses its holdover or gets a shorter one, and the rest of its assessment is the same.
  spec by_model = assess(log, room)
  claim if by_model.minutes() is some(before) {
    result.minutes() is some(after) and after >= before
  }

  claim identical(result, Assessment {
    ..by_model,
    figures: result.figures,
    outcome: result.outcome,
  })

  // Every unit that can be measured is, and the model's outcome stands unless a figure is longer.
  claim if by_model.fit is some(fit) and baseline_of(by_model, log, room) is some(baseline) {
    result.figures == fit.checks.map(checked => measured.figure(checked, baseline))
  } else {
    result.figures.is_empty()
  }

  claim if by_model.fit is some(fit)
      and baseline_of(by_model, log, room) is some(baseline)
      and measured.deciding_figure(fit.checks, baseline) is some(figure)
      and not (by_model.minutes() is some(before) and before >= figure.minutes) {
    identical(result.outcome, :measured(figure, baseline))
  } else {
    identical(result.outcome, by_model.outcome)
  }

  var one = assess(log, room)
  fit = one.fit else return one
  baseline = baseline_of(one, log, room) else return one
  deciding = measured.deciding_figure(fit.checks, baseline)
  one.figures = fit.checks.map(checked => measured.figure(checked, baseline))
  figure = deciding else return one
  if one.minutes() is some(minutes) and minutes >= figure.minutes { return one }
  one.outcome = :measured(figure, baseline)
  one
}

// Returns none if the unit can't be measured. `one` is the assessment of `log`.
pub fn baseline_of(one: Assessment, log: Log, room: HotRoom) -> Baseline? {
  claim (result is not none)
    == (one.fit is some(fit) and not fit.is_out_of_date(log) and not is_still_stuck(one.faults))
  claim if result is some(baseline) { baseline.room == room and baseline.start == one.fit?.start }

  fit = try one.fit
  if is_withheld_by_sensor(one.faults) or is_too_old(log, fit) { return none }
  Baseline { start: fit.start, routine_leak: holdover.routine_leak(fit.recent, fit.fitted), room }
}

fn refusal_of_log(log: Log, found: [Fault]) -> Refusal? {
  if is_withheld_by_sensor(found) { return :stuck_sensor }
  is_outage_recorded = log.readings.any(one => one.compressor == :outage and log.counts(one.time))
    or log.unusable.any(row => row.compressor == :outage and log.counts(row.time))
  if is_outage_recorded { return none }
  if log.repaired is none { :no_outage } else { :no_new_outage }
}

fn refusal_of_fit(log: Log, fit: Fit) -> Refusal? {
  if fit.checks.any(one => one.verdict == :warmed_faster) { return :warmed_faster }
  if not fit.checks.any(one => one.supports_model()) { return :unconfirmed }
  if is_too_old(log, fit) { :out_of_date } else { none }
}

fn is_withheld_by_sensor(found: [Fault]) -> Bool {
  found.any(fault => fault.is_ongoing and fault.spoils_readings())
}

fn is_too_old(log: Log, fit: Fit) -> Bool {
  // Every row has a door mark, even if the rest of it is unusable.
  last_row = log.door_marks.last() else panic("a log that was fitted has rows")
  time.days_between(fit.last_date(), local_time.date(last_row.time)) > max_fit_age_days
}

pub fn Assessment.minutes(self) -> Int? {
  match @outcome {
    :modeled(promise) => promise.minutes
    :measured(figure, _) => figure.minutes
    :refused(_) => none
  }
}

pub fn assess_as_asked(log: Log, room: HotRoom, is_measuring: Bool) -> Assessment {
  if is_measuring { assess_measured(log, room) } else { assess(log, room) }
}

// Returns the shortest holdover first, and the units that have none last. Ties go by name.
pub fn rank(all_logs: [Log], room: HotRoom, is_measuring: Bool = false) -> List<Assessment> {
  // The entries are the units' own assessments, each once, and so they keep its rules.
  claim is_permutation(result, all_logs.map(log => assess_as_asked(log, room, is_measuring)))
  claim every one in result {
    any log in all_logs {
      one.unit == log.unit and one.faults == faults.to_report(log) and one.is_justified(log, room)
    }
  }

  claim result.size == all_logs.size
  claim every log in all_logs {
    any one in result { one.unit == log.unit }
  }

  claim every j in 0..result.size {
    every i in 0..j {
      if result[j].outcome.holdover() is some(later) {
        result[i].outcome.holdover() is some(earlier) and earlier <= later
      }
    }
  }

  var ranked = all_logs.map(log => assess_as_asked(log, room, is_measuring))
  ranked.sort_by(one => (one.minutes() is none, one.minutes() else 0, one.unit[..]))

  // Leaving the names out of the order makes the proof much quicker.
  prove every j in 0..ranked.size {
    every i in 0..j {
      if ranked[j].minutes() is some(later) {
        ranked[i].minutes() is some(earlier) and earlier <= later
      }
    }
  }

  ranked
}
