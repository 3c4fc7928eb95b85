// A cautious estimate of how long a unit stays cold with no power and its door closed.
import ./logs { Celsius, degrees }
import ./model { Day, Model }
import ./outages { Check, cold_limit }

// A room at or below the cold limit would never warm a unit past it.
pub type HotRoom = logs.Hundredths where 9 <= it <= 70

// This allows for what the model leaves out, such as a wall that leaks more on a hotter day.
const leak_margin = 1.1

// `start` and `leak` are the cautious figures that `minutes` was worked out from.
pub data Holdover { minutes: Int, start: Celsius, leak: F64 }

// `fitted` is the model of `recent`.
pub fn estimate(recent: [Day], fitted: Model, checks: [Check], room: HotRoom) -> Holdover {
  require recent.size >= model.min_days

  // The power may fail at the top of a cycle. The warmest day is left out, as it may be a glitch.
  start = recent.map(day => day.peak).sorted()[recent.size - 2]
  leak = cautious_leak(recent, fitted, checks)
  Holdover {
    minutes: whole_minutes(minutes_to_limit(degrees(start), degrees(room), leak)),
    start,
    leak,
  }
}

// The worst leak that the routine days or any outage point to, plus a margin.
fn cautious_leak(recent: [Day], fitted: Model, checks: [Check]) -> F64 {
  routine = max(
    fitted.leak + model.standard_errors * fitted.leak_error,
    model.mean_leak(recent.last_items(model.latest_days)),
  )
  var worst = routine
  for one in checks {
    observed = one.observed_leak else continue

    // If the fit was too hopeful then, it may be too hopeful now by the same factor.
    worst = max(worst, max(observed, routine * observed / one.fitted_leak))
  }

  worst * leak_margin
}

fn minutes_to_limit(start: F64, room: F64, leak: F64) -> F64 {
  if start >= cold_limit { return 0.0 }
  60.0 * ((room - start) / (room - cold_limit)).ln() / leak
}

fn whole_minutes(minutes: F64) -> Int {
  // Even an outage as long as the calendar couldn't show a leak that's small enough to reach this.
  require 0.0 <= minutes <= 1e15

  claim F64(result) == minutes.floor()

  minutes.floor().to_int() else panic("it's in range")
}

expect whole_minutes(each(59.0, 59.5, 59.999999)) == 59
expect minutes_to_limit(5.0, 35.0, 0.025).is_near(252.865, 0.001)
expect minutes_to_limit(each(8.0, 12.0, 40.0), 35.0, 0.025) == 0.0
