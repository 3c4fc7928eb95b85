import ./logs { Celsius }
import ./outages { check_readings }
import ./testing/days { daily_rests, usable_days_of }
import ./testing/times { hour }

type Minutes = Int where 1 <= it <= 30

test "however often it's read, a room that averages just 5 °C warmer shows a leak" (
  minutes: Minutes,
) {
  count = each(1, 2, 4, 5, 10, 20)
  insides = List.filled_by(count + 1, n => Celsius(logs.Hundredths.units(400 + 100 * n / count)))
  expect check_readings(insides, 9.5, 0.4, minutes * 1m).worst_leak is not none
  expect check_readings(insides, 9.49, 0.4, minutes * 1m).worst_leak is none
}

test "a stretch's leak is the larger of its whole one, and that from 30 minutes on" {
  // Each leak is a rise over the degree-hours of (room - inside).
  (insides, expected): (List<Celsius>, F64) = each(
    ([4, 4, 5, 6], 2.0 / 19.0),
    ([4, 6, 6.5, 7], 3.0 / 27.0),
    ([5, 4, 5], 1.0 / 9.75),
    ([4, 4.1, 5], 1.0 / 19.7),
    ([4, 5], 1.0 / 9.75),
  )
  expect check_readings(insides, 24, 0.1).worst_leak is some(leak) and leak.is_near(expected, 1e-9)
}

test "the leak up to a stretch is that of 7 days at most, up to its own date, or else the first's" {
  (began, mean_rise) = each(
    (hour(-1), 1.0),
    (hour(24) - 1s, 1.0),
    (hour(24), 1.5),
    (hour(6 * 24), 4.0),
    (hour(7 * 24), 5.0),
    (hour(100 * 24), 6.0),
  )
  days = usable_days_of(daily_rests([1, 2, 3, 4, 5, 6, 7, 8, 9]))
  expect up_to(began, days).is_near(mean_rise / 20.0, 1e-9)
}
