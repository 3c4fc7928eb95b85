// A cautious estimate of how long a unit stays cold with no power and its door closed.
import ./logs { Celsius, degrees, warmest_safe }
import ./model { Day, Model }
import ./outages { Check }

// A room at or below 8 °C would never warm a unit past that.
pub type HotRoom = logs.Hundredths where 9 <= it <= 70

// This allows for what the model leaves out, such as a wall that leaks more on a hotter day.
const leak_margin = 1.1

// This many last days are each judged alone. One isn't enough, since the log may end early on it.
const days_judged_alone = 2

// One day is noisy, so each of those only counts by itself if it leaks this many times the fit.
const min_one_day_growth = 1.15

// How long the model takes to warm from `start` to 8 °C, with nothing rounded to a minute.
spec fn exact_minutes(start: Celsius, room: HotRoom, leak: F64) -> F64 {
  from = F64(start.units) / 100.0
  toward = F64(room.units) / 100.0
  if from >= 8.0 { 0.0 } else { 60.0 * ((toward - from) / (toward - 8.0)).ln() / leak }
}

// `start`, `room` and `leak` are the cautious figures that `minutes` was worked out from.
pub type Holdover {
  pub readonly minutes: Int,
  pub readonly start: Celsius,
  pub readonly room: HotRoom,
  pub readonly leak: F64,
}
  claim F64(@minutes) == exact_minutes(@start, @room, @leak).floor()
  claim 0 <= @minutes and F64(@minutes) <= exact_minutes(@start, @room, @leak)
  claim @start < 8 or @minutes == 0

// The leak is at least 10% above what the fit, the last 3 days and each outage point to. It's as
// far above each of the last two days' own, if that's 15% or more above the fit.
pub spec fn is_cautious(leak: F64, recent: [Day], fitted: Model, checks: [Check]) -> Bool {
  not (leak < (fitted.leak + 3.0 * fitted.leak_error) * 1.1)
    and not (leak < model.mean_leak(recent.last_items(3)) * 1.1)
    and (every day in recent.last_items(2) {
      not (day.leak() >= 1.15 * fitted.leak and leak < day.leak() * 1.1)
    })
    and every one in checks {
      if one.worst_leak is some(observed) { not (leak < observed * 1.1) }
    }
}

// `fitted` is the model of `recent`.
pub fn estimate(
  recent: [Day],
  fitted: Model,
  checks: [Check],
  start: Celsius,
  room: HotRoom,
) -> Holdover {
  require recent.size >= model.min_days

  claim result.start == start and result.room == room
  claim is_cautious(result.leak, recent, fitted, checks)

  leak = cautious_leak(recent, fitted, checks)
  Holdover { minutes: whole_minutes(minutes_to_limit(start, room, leak)), start, room, leak }
}

// The worst leak that the routine days point to. `fitted` is the model of `recent`.
pub fn routine_leak(recent: [Day], fitted: Model) -> F64 {
  require not recent.is_empty()

  claim result.is_nan() or result >= fitted.leak + 3.0 * fitted.leak_error
  claim result.is_nan() or result >= model.mean_leak(recent.last_items(3))
  claim every day in recent.last_items(2) {
    if day.leak() >= 1.15 * fitted.leak { result.is_nan() or result >= day.leak() }
  }

  var leak = max(
    fitted.leak + model.standard_errors * fitted.leak_error,
    model.mean_leak(recent.last_items(model.sudden_change_days)),
  )
  for day in recent.last_items(days_judged_alone) {
    if day.leak() >= min_one_day_growth * fitted.leak { leak = max(leak, day.leak()) }
  }

  leak
}

// The worst leak that the routine days or any outage point to, plus a margin.
fn cautious_leak(recent: [Day], fitted: Model, checks: [Check]) -> F64 {
  require not recent.is_empty()

  claim is_cautious(result, recent, fitted, checks)

  routine = routine_leak(recent, fitted)
  var worst = routine
  for at, one in checks {
    invariant worst.is_nan() or worst >= routine
    invariant every earlier in checks[..at] {
      if earlier.worst_leak is some(leak) { worst.is_nan() or worst >= leak }
    }

    observed = one.worst_leak else continue

    // If the fit was too hopeful then, it may be too hopeful now by the same factor.
    worst = max(worst, max(observed, routine * observed / one.fitted_leak))
  }

  worst * leak_margin
}

fn minutes_to_limit(start: Celsius, room: HotRoom, leak: F64) -> F64 {
  (from, limit, toward) = (degrees(start), degrees(warmest_safe), degrees(room))
  if from >= limit { return 0.0 }
  60.0 * ((toward - from) / (toward - limit)).ln() / leak
}

pub fn whole_minutes(minutes: F64) -> Int {
  // Even an outage as long as the calendar couldn't show a leak that's small enough to reach this.
  require 0.0 <= minutes <= 1e15

  claim F64(result) == minutes.floor() and F64(result) <= minutes

  minutes.floor().to_int() else panic("it's in range")
}

expect whole_minutes(each(59.0, 59.5, 59.999999)) == 59
expect minutes_to_limit(5, 35, 0.025).is_near(252.865, 0.001)
expect minutes_to_limit(each(8, 12, 40), 35, 0.025) == 0.0
