import ./logs { Celsius, Log, Rows }
import ./testing/days { daily_rests, usable_days_of }
import ./testing/hand_made { readings_of }
import ./testing/simulated { Fridge }
import ./testing/times { hour }

fn check_log(log: Log) -> List<Check> {
  days = usable_days_of(log)
  check_all(steps.screen(log, []).outage_steps, days, model.fit(days.last_items(14)))
}

fn verdicts(fridge: Fridge) -> List<Verdict> { check_log(fridge.log()).map(one => one.verdict) }

// An outage with these inside readings, by default half an hour apart. There are too few routine
// days to fit, so it's predicted by a model with the given leak.
pub fn check_readings(
  insides: [Celsius],
  room: Celsius,
  leak: F64,
  interval: Duration = 30m,
) -> Check {
  readings = readings_of(insides, room, interval)
  outage_steps = steps.screen(Log("A", Rows { readings }), []).outage_steps
  days = usable_days_of(daily_rests([1]))
  [only] = check_all(outage_steps, days, Model { leak, leak_error: 0.0, cooling: none })
    else panic("there's one stretch")
  only
}

test "an outage that follows the model is predicted closely" {
  [only] = check_log(Fridge { seed: each(1..4) }.log()) else panic("there's one outage")
  expect only.verdict == :matched
  expect only.first == hour(240) and only.last == hour(246) - 10m
  expect only.predicted_rise.is_near(only.observed_rise, 0.2)
  expect only.worst_leak is some(leak) and (leak * 40.0).is_near(1.0, 0.06)
}

test "an outage that doesn't follow the model is caught, either way" {
  expect verdicts(Fridge { outage_leak_factor: 1.6 }) == [:warmed_faster]
  expect verdicts(Fridge { outage_leak_factor: 0.5 }) == [:stayed_colder]
}

test "an outage with too little warming confirms nothing" {
  expect verdicts(Fridge { outages: [(240, 1)] }) == [:inconclusive]
  expect verdicts(Fridge { outage_leak_factor: 0.0 }) == [:inconclusive]
  expect verdicts(Fridge { outages: [] }).is_empty()
}

test "an outage is predicted afresh after a door opening" {
  // The door opens at 09:03.
  checks = check_log(Fridge { outages: [(245, 7)] }.log())
  expect checks.map(one => (one.first, one.verdict))
    == [(hour(245), :matched), (hour(249) + 50m, :matched)]
}

test "each outage is judged by the insulation of its own time" {
  fridge = Fridge {
    days: 90,
    final_leak_factor: 2.0,
    outages: [(24, 8), (45 * 24, 8), (88 * 24, 8)],
  }

  expect verdicts(fridge) == [:matched, :matched, :matched]
}

test "a prediction may be off by 0.5 °C plus 15% of its rise" {
  // From 4 °C in a room at 24, this leak predicts 7.625, give or take 1.044.
  (inside, verdict): (Celsius, Verdict) =
    each((6.58, :stayed_colder), (6.59, :matched), (8.66, :matched), (8.67, :warmed_faster))
  expect check_readings([4, inside], 24, 0.4).verdict == verdict
}

test "one reading that's too warm fails the check, whatever the others show" {
  expect check_readings([4, 6, each(4, 5)], 24, 0.05).verdict == :warmed_faster
  expect check_readings([4, 4, 20], 24, 0.4).verdict == :warmed_faster
}

test "support takes a rise of 1 °C, in a room that's 5 °C warmer" {
  expect check_readings([4, 5], 9.5, 0.4).verdict == :matched
  expect check_readings([4, 4.99], 24, 0.1).verdict == :inconclusive
  expect check_readings([4, 5], 9.49, 0.4).verdict == :inconclusive
}

test "a leak that only shows from 30 minutes on doesn't support the model" {
  expect check_readings([5, 4, 5], 24, 0.1).verdict == :inconclusive
}

test "a frozen run spoils a match, but the stretch's leak still counts" {
  checked = check_readings([4, 4.4, 4.7, 5.1, 5.4, 5.8, 6.1, 6.7, 6.7, 6.7, 6.7], 24, 0.04)
  expect checked.verdict == :inconclusive and checked.worst_leak is not none
  expect check_readings([4, 4.4, 4.7, 5.1, 5.4, 5.8, 6.1, 6.7, 6.7, 6.7, 6.71], 24, 0.04).verdict
    == :matched
}

test "a check has the span of all its stretch's readings" {
  span = check_readings([4, 5, 6], 24, 0.1).span else panic("it began cold")
  expect span.first.time == hour(0) and span.last.time == hour(1)
}
