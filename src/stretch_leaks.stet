// Measures the leaks that a stretch of an outage showed, and the one that the unit had before it.
import ./exposures
import ./local_time
import ./logs { Hundredths, degrees, warmest_safe }
import ./model { Day }
import ./steps { Step }

// A smaller rise, in °C, is too close to a sensor's noise to show a leak.
const min_clear_rise = 1.0

// If the room is on average less than this many °C warmer than the inside, the same goes for it.
const min_room_gap: Hundredths = 5

// For this long into a stretch, a slow probe may still be showing the cooling that came before it.
const probe_settling_time = 30m

// The leak that a unit had going into a stretch is taken from this many usable days.
const prior_days = 7

// Each is none if the stretch didn't warm enough to tell.
pub data Leaks {
  from_start: F64?,  // only this one bears on a check's verdict
  settled: F64?,     // as if the stretch began once a slow probe had settled
}

// This is the one that limits the model's holdover.
pub fn Leaks.worst(self) -> F64? { [@from_start, @settled].filter_map(leak => leak).max() }

pub fn shown_by(stretch: [Step]) -> Leaks {
  Leaks { from_start: leak_over(stretch), settled: settled_leak(stretch) }
}

// Holdover only depends on the warming up to 8 °C. So this stops measuring there, as long as the
// rise is well clear of the noise.
fn leak_over(some_steps: [Step]) -> F64? {
  var excess = i128(0), exposure = 0.0, rise = 0.0
  for step in some_steps {
    excess += exposures.exactly_beyond(step, min_room_gap)
    exposure += exposures.in_degree_hours(step)
    rise = F64(step.end.inside.units - some_steps[0].start.inside.units) / 100.0
    if rise >= 2.0 * min_clear_rise and step.end.inside > warmest_safe { break }
  }

  if rise >= min_clear_rise and excess >= 0 { rise / exposure } else { none }
}

fn settled_leak(stretch: [Step]) -> F64? {
  settled = stretch[0].start.time + probe_settling_time
  first = try stretch.find_where(step => step.start.time >= settled)
  leak_over(stretch[first..])
}

// The leak of the routine days up to and including the moment's own date. If no usable day is that
// early, the first one stands in.
pub fn up_to(moment: Moment, days: [Day]) -> F64 {
  count = days.partition_point(day => day.date <= local_time.date(moment))
  model.mean_leak(days.first_items(max(count, 1)).last_items(prior_days))
}
