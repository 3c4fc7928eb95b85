import ./testing/days { daily_rests, usable_days_of }

type TimeConstant = Int where 2 <= it <= 300

// The claims share the formula for the minutes with the code. This puts them back into the heat
// flow equation, which has no logarithm.
test "the inside is still cold when the holdover ends, and too warm a minute later" (
  start: Celsius,
  room: HotRoom,
  time_constant: TimeConstant,
) {
  fitted = Model { leak: 1.0 / F64(time_constant), leak_error: 0.0, cooling: none }
  minutes = whole_minutes(minutes_to_limit(start, room, fitted.leak))
  if start >= 8 {
    expect minutes == 0
    return
  }

  expect fitted.warmed(degrees(start), degrees(room), F64(minutes) / 60.0) <= 8.0
  expect fitted.warmed(degrees(start), degrees(room), F64(minutes + 1) / 60.0) > 8.0
}

test "the last day counts by itself from 15% above the fit, and changes nothing below that" {
  // Over these 14 days, a last rise of 1.163 is just 15% above the mean.
  (last, routine_rise): (Celsius, F64) = each((1.17, 1.17), (1.16, (1.0 + 1.0 + 1.16) / 3.0))
  rises: List<Celsius> = List.filled(13, 1)
  days = usable_days_of(daily_rests(rises + [last]))
  expect cautious_leak(days, model.fit(days), []).is_near(1.1 * routine_rise / 20.0, 1e-9)
}

test "the day before the last counts in the same way, but no earlier one does" {
  (last_three, routine_rise): (List<Celsius>, F64) = each(
    ([1, 1.17, 1], 1.17),
    ([1, 1.16, 1], 3.16 / 3.0),
    ([1.17, 1, 1], 3.17 / 3.0),
    ([1, 2, 1.5], 2.0),
  )
  rises: List<Celsius> = List.filled(11, 1)
  days = usable_days_of(daily_rests(rises + last_three))
  expect cautious_leak(days, model.fit(days), []).is_near(1.1 * routine_rise / 20.0, 1e-9)
}
