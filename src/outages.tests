import ./logs { DoorMark, Log }
import ./simulated { Fridge, hour }

fn check_log(log: Log) -> List<Check> {
  screened = steps.screen(log, [])
  days = model.usable_days(screened.routine)
  check_all(screened.outage_steps, days, model.fit(days.last_items(14)))
}

fn verdicts(fridge: Fridge) -> List<Verdict> { check_log(fridge.log()).map(one => one.verdict) }

test "an outage that follows the model is predicted closely" {
  [only] = check_log(Fridge { seed: each(1..4) }.log()) else panic("there's one outage")
  expect only.verdict == :matched
  expect only.first == hour(240) and only.last == hour(246) - 10m
  expect only.predicted_rise.is_near(only.observed_rise, 0.2)
  expect only.observed_leak is some(leak) and (leak * 40.0).is_near(1.0, 0.06)
}

test "an outage that doesn't follow the model is caught, either way" {
  expect verdicts(Fridge { outage_leak_factor: 1.6 }) == [:warmed_faster]
  expect verdicts(Fridge { outage_leak_factor: 0.5 }) == [:stayed_colder]
}

test "an outage with too little warming confirms nothing" {
  expect verdicts(Fridge { outages: [(240, 1)] }) == [:inconclusive]
  expect verdicts(Fridge { outage_leak_factor: 0.0 }) == [:inconclusive]
  expect verdicts(Fridge { outages: [] }).is_empty()
}

test "an outage is predicted afresh after a door opening" {
  // The door opens at 09:03.
  checks = check_log(Fridge { outages: [(245, 7)] }.log())
  expect checks.map(one => (one.first, one.verdict))
    == [(hour(245), :matched), (hour(249) + 50m, :matched)]
}

test "each outage is judged by the insulation of its own time" {
  fridge = Fridge {
    days: 90,
    final_leak_factor: 2.0,
    outages: [(24, 8), (45 * 24, 8), (88 * 24, 8)],
  }

  expect verdicts(fridge) == [:matched, :matched, :matched]
}
