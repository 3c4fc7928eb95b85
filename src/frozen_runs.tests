import ./outages { check_readings }
import ./testing/times { hour }

fn frozen_run(inside: Celsius, first: Duration, last: Duration) -> FrozenRun {
  FrozenRun { inside, first: hour(0) + first, last: hour(0) + last }
}

test "a frozen run takes 4 readings, and a predicted rise of 1 °C" {
  // From 4 °C in a room at 24, a leak of 0.0342 predicts 1.0001 °C in an hour and a half.
  expect check_readings([4, 4, 4, 4], 24, 0.0342).frozen == frozen_run(4, 0m, 90m)
  expect check_readings([4, 4, 4, 4], 24, 0.0341).frozen is none
  expect check_readings([4, 4, 4], 24, 0.4).frozen is none
  expect check_readings([4, 4, 4.01, 4, 4], 24, 0.4).frozen is none
  expect check_readings([4, 4, 4, 4], -16, 0.4).frozen is none
}

test "a run is predicted from its own value, and not from the stretch's first" {
  expect check_readings([4, 23, 23, 23, 23], 24, 0.4).frozen is none
  expect check_readings([23, 4, 4, 4, 4], 24, 0.4).frozen == frozen_run(4, 30m, 2h)
}

test "the first run that's frozen is given, whole" {
  checked = check_readings([4, 4, 4, 4, 5, 5, 5, 5, 5, 5, 6, 6, 6, 6, 6, 6, 6], 24, 0.03)
  expect checked.frozen == frozen_run(5, 2h, 4.5h)
}
