// Looks for insulation that's getting worse.
import time
import ./model { Day, Model }

// A smaller growth isn't worth a visit, even if it's certain.
const min_growth = 1.15

// A few days are weaker evidence than a whole fit, so they have to show more.
const min_sudden_growth = 1.5

// The unit now leaks `growth` times as fast as it did from `first` to `last`.
pub data Worsening { growth: F64, first: time.Date, last: time.Date }

// Compares the latest days with each earlier period, so that a unit that was repaired is judged
// against its repaired state too. Returns the largest growth that's beyond chance.
pub fn worsening(days: [Day]) -> Worsening? {
  period = min(model.window_days, days.size / 2)
  if period < model.min_days { return none }

  var found = List<Worsening>()
  for earlier in days[..days.size - period].chunks(period) {
    then = model.fit(earlier) catch _ { continue }
    leak = suddenly_worse_leak(days.last_items(model.sudden_change_days), then, earlier.size)
      else gradually_worse_leak(days.last_items(period), then)
      else continue
    found.push(Worsening {
      growth: leak / then.leak,
      first: earlier[0].date,
      last: earlier[earlier.size - 1].date,
    })
  }

  found.max_by(one => one.growth)
}

fn gradually_worse_leak(recent: [Day], then: Model) -> F64? {
  now = model.fit(recent) catch _ { return none }
  error = now.leak_error.hypot(then.leak_error)
  if has_grown(now.leak, then.leak, error, min_growth) { now.leak } else { none }
}

// These days are too few to give their own error, so it's taken from how much days differed then.
fn suddenly_worse_leak(latest: [Day], then: Model, days_then: Int) -> F64? {
  leak = model.mean_leak(latest)
  error = then.leak_error * (1.0 + F64(days_then) / F64(latest.size)).sqrt()
  if has_grown(leak, then.leak, error, min_sudden_growth) { leak } else { none }
}

fn has_grown(now: F64, then: F64, error: F64, growth: F64) -> Bool {
  now >= growth * then and now - then > model.standard_errors * error
}
