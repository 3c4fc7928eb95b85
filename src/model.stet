// The heat flow model, and its fit:
//
//     d(inside)/dt = leak * (room - inside) - (cooling, while the compressor runs)
//
// The leak is learned only while the compressor rests, so that a weak compressor can't pass for bad
// insulation. Its uncertainty comes from how much whole days differ, since one reading's error
// isn't independent of the next one's.
import time
import ./exposures
import ./local_time
import ./steps { Routine, Step }

// A model is fitted to this many days at most, so that it follows a unit that changes.
pub const window_days = 14
pub const min_days = 5
const min_rest = 1h

// A seal can fail overnight, which a whole fit is slow to notice. So this many last days are also
// looked at together, apart from the rest.
pub const sudden_change_days = 3

// How many standard errors a figure may be off by.
pub const standard_errors = 3.0

// The sums over some steps.
data Flow { hours: F64, rise: F64, exposure: F64 }

fn Flow.of(some_steps: [Step]) -> Flow {
  Flow {
    hours: some_steps.sum(step => step.hours()),
    rise: some_steps.sum(step => step.rise()),
    exposure: some_steps.sum(step => exposures.in_degree_hours(step)),
  }
}

// One day of routine running.
pub type Day { pub readonly date: time.Date, resting: Flow, running: Flow }

pub fn Day.leak(self) -> F64 { @resting.rise / @resting.exposure }

// Returns, in order, the days on which the compressor rested for long enough to show the leak.
pub fn usable_days(routine: Routine) -> List<Day> {
  var days = List<Day>()
  for day_steps in routine.steps.chunks_by(step => local_time.date(step.start.time)) {
    resting = day_steps.filter(step => step.compressor() == :off)
    if resting.sum(step => step.length()) < min_rest { continue }
    if resting.sum(step => exposures.exactly_beyond(step, 0)) <= 0 { continue }
    days.push(Day {
      date: local_time.date(day_steps[0].start.time),
      resting: Flow.of(resting),
      running: Flow.of(day_steps.filter(step => step.compressor() == :on)),
    })
  }

  days
}

pub data Model {
  leak: F64,        // per hour
  leak_error: F64,  // one standard error
  cooling: F64?,    // in °C per hour, or none if the compressor was never seen to run
}

pub type FitError = too_few_days | erratic

// The leak that accounts for all the warming on these days.
pub fn mean_leak(days: [Day]) -> F64 {
  require not days.is_empty()

  days.sum(day => day.resting.rise) / days.sum(day => day.resting.exposure)
}

pub fn fit(days: [Day]) -> Model {
  if days.size < min_days { fail FitError.too_few_days }
  leak = mean_leak(days)
  squares = days.sum(day => (day.resting.rise - leak * day.resting.exposure).powi(2))
  leak_error =
    (squares * F64(days.size) / F64(days.size - 1)).sqrt() / days.sum(day => day.resting.exposure)
  if leak <= standard_errors * leak_error { fail FitError.erratic }

  running_hours = days.sum(day => day.running.hours)
  heat_removed = days.sum(day => leak * day.running.exposure - day.running.rise)
  Model {
    leak,
    leak_error,
    cooling: if running_hours > 0.0 { heat_removed / running_hours } else { none },
  }
}

// The inside temperature after some hours with no cooling.
pub fn Model.warmed(self, inside: F64, room: F64, hours: F64) -> F64 {
  room + (inside - room) * (-@leak * hours).exp()
}
