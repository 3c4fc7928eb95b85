// Checks the model by predicting past outages, which it was never fitted to.
import ./local_time
import ./logs { degrees }
import ./model { Day, Model }
import ./steps { Step }

// Vaccines have to stay at or below this, in °C.
pub const cold_limit = 8.0

// A smaller rise, in °C, is too close to a sensor's noise to confirm anything.
const min_rise = 1.0

// If the room is on average less than this many °C warmer than the inside, the same goes for it.
const min_room_gap = 5.0

// A prediction may be off by this many °C, plus this share of the rise that it predicts.
const tolerance = 0.5
const tolerance_share = 0.15

pub type Verdict = matched | stayed_colder | warmed_faster | inconclusive

// One unbroken stretch of an outage, and how well it was predicted. Temperatures are in °C.
pub data Check {
  first: Moment,
  last: Moment,
  observed_rise: F64,
  predicted_rise: F64,
  verdict: Verdict,
  fitted_leak: F64,     // the leak of the model that made the prediction
  observed_leak: F64?,  // the leak that the outage itself showed, if it warmed enough to tell
}

pub fn Check.supports_model(self) -> Bool { @verdict is :matched | :stayed_colder }

spec fn is_checked_at(checks: [Check], outage_steps: [Step], at: Int) -> Bool {
  step = outage_steps.get(at) else return true
  is_first = not (outage_steps.get(at - 1) is some(before) and before.end.time == step.start.time)
  is_last = not (outage_steps.get(at + 1) is some(after) and after.start.time == step.end.time)
  (not is_first or any one in checks { one.first == step.start.time })
    and (not is_last or any one in checks { one.last == step.end.time })
}

// Insulation changes, so each outage is predicted by a fit to the routine days around it. If those
// can't be fitted, `latest` predicts it, so that no outage goes unchecked.
pub fn check_all(outage_steps: [Step], days: [Day], latest: Model) -> List<Check> {
  claim result.is_empty() == outage_steps.is_empty()

  // No stretch goes unchecked: wherever one begins or ends, so does a check.
  claim every at in 0..outage_steps.size { is_checked_at(result, outage_steps, at) }

  var checks = List<Check>(), start = 0
  for at, step in outage_steps {
    invariant every done in 0..start { is_checked_at(checks, outage_steps, done) }
    invariant every i in start..at {
      i + 1 < outage_steps.size and outage_steps[i + 1].start.time == outage_steps[i].end.time
    }

    // A door opening or a gap breaks an outage into stretches.
    if outage_steps.get(at + 1) is some(next) and next.start.time == step.end.time { continue }
    stretch = outage_steps[start..=at]
    fitted = model.fit(days_around(days, stretch[0].start.time)) catch _ { latest }
    checks.push(check_stretch(stretch, fitted))
    start = at + 1
  }

  checks
}

fn days_around(days: [Day], moment: Moment) -> [Day] {
  earlier = days.partition_point(day => day.date < local_time.date(moment))
  end = max(earlier + model.window_days / 2, model.window_days)
  days.first_items(end).last_items(model.window_days)
}

// The prediction is given the first inside reading and the room's readings, and nothing else.
fn check_stretch(stretch: [Step], fitted: Model) -> Check {
  initial = degrees(stretch[0].start.inside)
  var predicted = initial, was_warmer = false, was_colder = false
  for step in stretch {
    predicted = fitted.warmed(predicted, step.mean_room(), step.hours())
    allowed = tolerance + tolerance_share * (predicted - initial).abs()
    error = degrees(step.end.inside) - predicted
    if error > allowed { was_warmer = true }
    if error < -allowed { was_colder = true }
  }

  end = stretch[stretch.size - 1].end
  leak = observed_leak(stretch)
  Check {
    first: stretch[0].start.time,
    last: end.time,
    observed_rise: degrees(end.inside) - initial,
    predicted_rise: predicted - initial,
    verdict: judge(was_warmer, leak is not none, was_colder),
    fitted_leak: fitted.leak,
    observed_leak: leak,
  }
}

table judge(was_warmer: Bool, warmed_enough: Bool, was_colder: Bool) -> Verdict {
  true  | _     | _     => :warmed_faster
  false | false | _     => :inconclusive
  false | true  | true  => :stayed_colder
  false | true  | false => :matched
}

// Holdover only depends on the warming up to the cold limit. So this stops measuring there, as long
// as the rise is well clear of the noise.
fn observed_leak(stretch: [Step]) -> F64? {
  var hours = 0.0, exposure = 0.0, rise = 0.0
  for step in stretch {
    hours += step.hours()
    exposure += step.exposure()
    rise = F64(step.end.inside.units - stretch[0].start.inside.units) / 100.0
    if rise >= 2.0 * min_rise and degrees(step.end.inside) > cold_limit { break }
  }

  if rise >= min_rise and exposure >= min_room_gap * hours { rise / exposure } else { none }
}
