// Checks the model by predicting past outages, which it was never fitted to.
import ./frozen_runs { FrozenRun, is_first_frozen_run }
import ./local_time
import ./logs { degrees }
import ./model { Day, Model }
import ./spans { Span }
import ./steps { Step }
import ./stretch_leaks
import ./stretches { is_stretch }

// A prediction may be off by this many °C, plus this share of the rise that it predicts.
const tolerance = 0.5
const tolerance_share = 0.15

pub type Verdict = matched | stayed_colder | warmed_faster | inconclusive

// One unbroken stretch of an outage, and how well it was predicted. Temperatures are in °C.
pub data Check {
  first: Moment,
  last: Moment,
  observed_rise: F64,
  predicted_rise: F64,
  verdict: Verdict,
  fitted_leak: F64,    // the leak of the model that made the prediction
  prior_leak: F64,     // the leak of the days up to the stretch's first date
  worst_leak: F64?,    // the larger of the stretch's two leaks, if it warmed enough to show either
  frozen: FrozenRun?,  // the stretch's first
  span: Span?,
}

pub fn Check.supports_model(self) -> Bool { @verdict is :matched | :stayed_colder }

spec fn is_checked_at(checks: [Check], outage_steps: [Step], at: Int) -> Bool {
  step = outage_steps.get(at) else return true
  is_first = not (outage_steps.get(at - 1) is some(before) and before.end.time == step.start.time)
  is_last = not (outage_steps.get(at + 1) is some(after) and after.start.time == step.end.time)
  (not is_first or any one in checks { one.first == step.start.time })
    and (not is_last or any one in checks { one.last == step.end.time })
}

// The check is of a whole stretch, and has its first frozen run, or none just if there's none.
spec fn Check.has_its_frozen_run(self, outage_steps: [Step], days: [Day], latest: Model) -> Bool {
  any end in 0..=outage_steps.size {
    any first in 0..end {
      is_stretch(outage_steps, first, end)
        and @first == outage_steps[first].start.time
        and is_first_frozen_run(@frozen, outage_steps[first..end], model_at(@first, days, latest))
    }
  }
}

// The check has the span of its own whole stretch.
spec fn Check.has_its_span(self, outage_steps: [Step]) -> Bool {
  any end in 0..=outage_steps.size {
    any first in 0..end {
      is_stretch(outage_steps, first, end)
        and @first == outage_steps[first].start.time
        and identical(@span, span_of(outage_steps[first..end]))
    }
  }
}

pub fn check_all(outage_steps: [Step], days: [Day], latest: Model) -> List<Check> {
  require not days.is_empty()

  claim result.is_empty() == outage_steps.is_empty()

  // No stretch goes unchecked: wherever one begins or ends, so does a check.
  claim every at in 0..outage_steps.size { is_checked_at(result, outage_steps, at) }

  // A stretch's first frozen run is always found, and then the stretch supports nothing.
  claim every one in result { one.has_its_frozen_run(outage_steps, days, latest) }
  claim every one in result {
    if one.frozen is not none { one.verdict is :inconclusive | :warmed_faster }
  }

  claim every one in result { one.has_its_span(outage_steps) }

  stretches.split(outage_steps).map(((first, end)) => {
    began = outage_steps[first].start.time
    fitted = model_at(began, days, latest)
    check_stretch(outage_steps[first..end], fitted, stretch_leaks.up_to(began, days))
  })
}

// Insulation changes, so each outage is predicted by a fit to the routine days around it. If those
// can't be fitted, `latest` predicts it, so that no outage goes unchecked.
fn model_at(moment: Moment, days: [Day], latest: Model) -> Model {
  model.fit(days_around(days, moment)) catch _ { latest }
}

fn days_around(days: [Day], moment: Moment) -> [Day] {
  earlier = days.partition_point(day => day.date < local_time.date(moment))
  end = max(earlier + model.window_days / 2, model.window_days)
  days.first_items(end).last_items(model.window_days)
}

// The prediction is given the first inside reading and the room's readings, and nothing else.
fn check_stretch(stretch: [Step], fitted: Model, prior_leak: F64) -> Check {
  claim result.first == stretch[0].start.time and result.last == stretch[stretch.size - 1].end.time
  claim is_first_frozen_run(result.frozen, stretch, fitted)
  claim identical(result.span, span_of(stretch))
  claim if result.frozen is not none { result.verdict is :inconclusive | :warmed_faster }

  initial = degrees(stretch[0].start.inside)
  var predicted = initial, was_warmer = false, was_colder = false
  for step in stretch {
    predicted = fitted.warmed(predicted, step.mean_room(), step.hours())
    allowed = tolerance + tolerance_share * (predicted - initial).abs()
    error = degrees(step.end.inside) - predicted
    if error > allowed { was_warmer = true }
    if error < -allowed { was_colder = true }
  }

  end = stretch[stretch.size - 1].end
  leaks = stretch_leaks.shown_by(stretch)
  frozen = frozen_runs.find(stretch, fitted)
  Check {
    first: stretch[0].start.time,
    last: end.time,
    observed_rise: degrees(end.inside) - initial,
    predicted_rise: predicted - initial,
    verdict: judge(was_warmer, frozen is not none, leaks.from_start is not none, was_colder),
    fitted_leak: fitted.leak,
    prior_leak,
    worst_leak: leaks.worst(),
    frozen,
    span: span_of(stretch),
  }
}

fn span_of(stretch: [Step]) -> Span? {
  spans.find([stretch[0].start] + stretch.map(step => step.end))
}

table judge(was_warmer: Bool, was_frozen: Bool, warmed_enough: Bool, was_colder: Bool) -> Verdict {
  true  | _     | _     | _     => :warmed_faster
  false | true  | _     | _     => :inconclusive
  false | false | false | _     => :inconclusive
  false | false | true  | true  => :stayed_colder
  false | false | true  | false => :matched
}
