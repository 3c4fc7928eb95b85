import ./logs { Celsius }
import ./testing/edits { repaired_at, with_gap, with_signal }
import ./testing/simulated { Fridge }
import ./testing/times { hour }
import ./testing/truth {
  DaysAgo, Jump, OutageHour, OutageHours, OutageLeak, Room, TimeConstant, true_minutes,
}

test "the leakiest unit is first, ties go by name, and units with no holdover are last" {
  fridges = [
    Fridge { unit: "none", outages: [] },
    Fridge { unit: "good", time_constant: 80.0 },
    Fridge { unit: "tie 2" },
    Fridge { unit: "tie 1" },
    Fridge { unit: "worst", time_constant: 20.0 },
  ]
  expect rank(fridges.map(fridge => fridge.log()), 35).map(one => one.unit)
    == ["worst", "tie 1", "tie 2", "good", "none"]
}

test "wild readings never stop the assessment or give a negative holdover" (
  glitches: List<(u16, u8, Celsius, Celsius, logs.Compressor)>,
  room: HotRoom,
) {
  set_time_limit(120s)
  var rows = Fridge { days: 10, outages: [(120, 6)] }.rows()
  for (position, length, inside, room_reading, compressor) in glitches {
    for edit reading in rows.readings[Int(position) % 1100..][..Int(length)] {
      reading = logs.Reading { time: reading.time, inside, room: room_reading, compressor }
    }
  }

  minutes = assess(Log("A", rows), room).minutes()
  expect minutes is none or (minutes is some(promised) and promised >= 0)
}

test "however its outages differ from the model, measuring stays between the model and the truth" (
  time_constant: TimeConstant,
  outage_leak: OutageLeak,
  room: Room,
  outage_hour: OutageHour,
  hours: OutageHours,
  seed: u16,
) {
  set_time_limit(120s)
  fridge = Fridge {
    time_constant: F64(time_constant),
    outage_leak_factor: F64(outage_leak) / 100.0,
    outages: [(outage_hour, hours)],
    seed,
  }

  log = fridge.log()
  hot_day: HotRoom = logs.Hundredths.units(room * 100)
  one = assess_measured(log, hot_day)
  if assess(log, hot_day).minutes() is some(before) {
    expect one.minutes() is some(after) and after >= before
  }

  if one.outcome is :measured(figure) {
    truth = true_minutes(fridge.outage_leak_factor / fridge.time_constant, F64(room))
    expect figure.minutes <= truth
  }
}

test "however soon after the outage's day a seal fails, measuring doesn't exceed the truth" (
  time_constant: TimeConstant,
  jump: Jump,
  leaky_days: DaysAgo,
) {
  set_time_limit(120s)
  outage_day = each(1, 9)
  (sound_days, unlogged_days) = each((0, 0), (0, 10), (3, 0))
  failure_day = outage_day + 1 + sound_days
  fridge = Fridge {
    days: failure_day + unlogged_days + leaky_days,
    time_constant: F64(time_constant),
    cooling: 8.0,
    outages: [(24 * outage_day + 8, 12)],
    seal_fails_at_hour: 24 * failure_day,
    seal_leak_factor: F64(jump) / 100.0,
    is_door_used: false,
    reading_minutes: 5,
    noise: 0.0,
  }

  rows = with_gap(fridge.rows(), hour(24 * failure_day), hour(24 * (failure_day + unlogged_days)))
  one = assess_measured(Log("A", rows), 35)
  (some(fit), some(baseline)) = (one.fit, one.baseline) else return
  if measured.deciding_figure(fit.checks, baseline) is some(figure) {
    expect figure.minutes <= true_minutes(fridge.seal_leak_factor / fridge.time_constant, 35.0)
  }
}

test "a unit that the model suits badly is measured at over half the truth" {
  factor = each(0.3, 2.0)
  fridge = Fridge { outage_leak_factor: factor, outages: [(240, 30)], is_door_used: false }
  :measured(figure) = assess_measured(fridge.log(), 35).outcome else panic("it should be measured")
  expect figure.kind == :warmed and figure.minutes * 2 > true_minutes(factor / 40.0, 35.0)
}

test "a unit with no fit, an old fit or a stuck sensor can't be measured" {
  log = each(
    Fridge { days: 4, outages: [(24, 6)] }.log(),
    Fridge { outages: [(5 * 24, 16 * 24)] }.log(),
    Log("A", with_signal(Fridge {}.rows(), :inside(4.55), hour(470), hour(480))),
  )
  one = assess_measured(log, 35)
  expect one.baseline is none and one.outcome is :refused(_)
  expect one.outcome == assess(log, 35).outcome
}

test "a sensor that stuck in the only outage isn't measured as still cold" {
  (first, last) = each((hour(230), hour(250)), (hour(240) + 10m, hour(246)))
  log = Log("A", with_signal(Fridge {}.rows(), :inside(4.55), first, last))
  expect assess_measured(log, 35).outcome == :refused(:unconfirmed)
}

test "the model wins a tie with a measured holdover" {
  one = assess_measured(Fridge { time_constant: 20.0, cooling_fails_at_hour: 18 * 24 }.log(), 35)
  (some(fit), some(baseline)) = (one.fit, one.baseline) else panic("it can be measured")
  expect measured.deciding_figure(fit.checks, baseline)?.minutes == 0
  expect one.outcome is :promised(promise) and promise.minutes == 0
}

test "a repaired unit needs an outage since its repair, and 5 usable days" {
  // The outage's last row is 10 minutes before hour 246, and the log ends at hour 480.
  (repair, reason) = each(
    (hour(246) - 10m, Refusal.unconfirmed),
    (hour(246) - 10m + 1s, Refusal.no_new_outage),
    (hour(480), Refusal.no_new_outage),
  )
  is_measuring = each(false, true)
  one = assess_as_asked(repaired_at(repair, Fridge {}.log()), 35, is_measuring)
  expect one.outcome == :refused(reason)

  late = repaired_at(hour(16 * 24), Fridge { outages: [(17 * 24, 6)] }.log())
  expect assess_as_asked(late, 35, is_measuring).outcome == :refused(:too_few_days)
}

test "a row with a missing value only counts, as a fault or an outage, from the repair on" {
  var rows = Fridge { outages: [] }.rows()
  time = hour(48) + 5m
  rows.unusable.push(logs.Row { time, inside: 4, room: none, compressor: :outage })
  counted = assess(repaired_at(time, Log("A", rows)), 35)
  expect counted.unusable == [time] and counted.outcome == :refused(:unconfirmed)
  left_out = assess(repaired_at(time + 1s, Log("A", rows)), 35)
  expect left_out.unusable.is_empty() and left_out.outcome == :refused(:no_new_outage)
}

test "a sensor that stays stuck after a repair doesn't pass for a unit that stays cold" {
  // It sticks for a day before the repair, and for the first 5 hours of an outage after it.
  rows = Fridge { is_door_used: false }.rows()
  log = repaired_at(hour(240), Log("A", with_signal(rows, :inside(4.55), hour(216), hour(245))))
  one = assess_measured(log, 35)
  expect one.outcome == :refused(:unconfirmed)
  expect one.faults.map(fault => (fault.first, fault.last)) == [(hour(216), hour(245))]

  // With the earlier rows deleted, it would.
  expect assess_measured(log.since(hour(240)), 35).outcome is :measured(_)
}

type RepairHour = Int where 0 <= it <= 12 * 24

test "away from doors, gaps and stuck sensors, a repair is the same as deleting the earlier rows" (
  repair_hour: RepairHour,
  outage_hour: RepairHour,
  outage_leak: OutageLeak,
  is_measuring: Bool,
) {
  set_time_limit(120s)
  fridge = Fridge {
    days: 12,
    final_leak_factor: 1.5,
    outage_leak_factor: F64(outage_leak) / 100.0,
    outages: [(outage_hour, 10), (200, 6)],
    restart_minutes: 20,
    is_door_used: false,
  }

  repair = hour(repair_hour)
  var rest = assess_as_asked(Log("A", with_gap(fridge.rows(), hour(0), repair)), 35, is_measuring)
  rest.repaired = repair
  if rest.outcome == :refused(:no_outage) { rest.outcome = :refused(:no_new_outage) }
  expect assess_as_asked(repaired_at(repair, fridge.log()), 35, is_measuring) == rest
}
