import ./logs { Celsius }
import ./testing/edits { repaired_at, with_gap, with_signal }
import ./testing/simulated { Fridge }
import ./testing/times { hour }
import ./testing/truth { OutageLeak }

test "the leakiest unit is first, ties go by name, and units with no holdover are last" {
  fridges = [
    Fridge { unit: "none", outages: [] },
    Fridge { unit: "good", time_constant: 80.0 },
    Fridge { unit: "tie 2" },
    Fridge { unit: "tie 1" },
    Fridge { unit: "worst", time_constant: 20.0 },
  ]
  expect rank(fridges.map(fridge => fridge.log()), 35).map(one => one.unit)
    == ["worst", "tie 1", "tie 2", "good", "none"]
}

test "wild readings never stop the assessment or give a negative holdover" (
  glitches: List<(u16, u8, Celsius, Celsius, logs.Compressor)>,
  room: HotRoom,
) {
  set_time_limit(120s)
  var rows = Fridge { days: 10, outages: [(120, 6)] }.rows()
  for (position, length, inside, room_reading, compressor) in glitches {
    for edit reading in rows.readings[Int(position) % 1100..][..Int(length)] {
      reading = logs.Reading { time: reading.time, inside, room: room_reading, compressor }
    }
  }

  minutes = assess(Log("A", rows), room).minutes()
  expect minutes is none or (minutes is some(promised) and promised >= 0)
}

test "a repaired unit needs an outage since its repair, and 5 usable days" {
  // The outage's last row is 10 minutes before hour 246, and the log ends at hour 480.
  (repair, reason) = each(
    (hour(246) - 10m, Refusal.unconfirmed),
    (hour(246) - 10m + 1s, Refusal.no_new_outage),
    (hour(480), Refusal.no_new_outage),
  )
  is_measuring = each(false, true)
  one = assess_as_asked(repaired_at(repair, Fridge {}.log()), 35, is_measuring)
  expect one.outcome == :refused(reason)

  late = repaired_at(hour(16 * 24), Fridge { outages: [(17 * 24, 6)] }.log())
  expect assess_as_asked(late, 35, is_measuring).outcome == :refused(:too_few_days)
}

test "a row with a missing value only counts, as a fault or an outage, from the repair on" {
  var rows = Fridge { outages: [] }.rows()
  time = hour(48) + 5m
  rows.unusable.push(logs.Row { time, inside: 4, room: none, compressor: :outage })
  counted = assess(repaired_at(time, Log("A", rows)), 35)
  expect counted.unusable == [time] and counted.outcome == :refused(:unconfirmed)
  left_out = assess(repaired_at(time + 1s, Log("A", rows)), 35)
  expect left_out.unusable.is_empty() and left_out.outcome == :refused(:no_new_outage)
}

test "a sensor that stays stuck after a repair doesn't pass for a unit that stays cold" {
  // It sticks for a day before the repair, and for the first 5 hours of an outage after it.
  rows = Fridge { is_door_used: false }.rows()
  log = repaired_at(hour(240), Log("A", with_signal(rows, :inside(4.55), hour(216), hour(245))))
  one = assess_measured(log, 35)
  expect one.outcome == :refused(:unconfirmed)
  expect one.faults.map(fault => (fault.first, fault.last)) == [(hour(216), hour(245))]

  // With the earlier rows deleted, it would.
  expect assess_measured(log.since(hour(240)), 35).outcome is :measured(_)
}

type RepairHour = Int where 0 <= it <= 12 * 24

test "away from doors, gaps and stuck sensors, a repair is the same as deleting the earlier rows" (
  repair_hour: RepairHour,
  outage_hour: RepairHour,
  outage_leak: OutageLeak,
  is_measuring: Bool,
) {
  set_time_limit(120s)
  fridge = Fridge {
    days: 12,
    final_leak_factor: 1.5,
    outage_leak_factor: F64(outage_leak) / 100.0,
    outages: [(outage_hour, 10), (200, 6)],
    restart_minutes: 20,
    is_door_used: false,
  }

  repair = hour(repair_hour)
  var rest = assess_as_asked(Log("A", with_gap(fridge.rows(), hour(0), repair)), 35, is_measuring)
  rest.repaired = repair
  if rest.outcome == :refused(:no_outage) { rest.outcome = :refused(:no_new_outage) }
  expect assess_as_asked(repaired_at(repair, fridge.log()), 35, is_measuring) == rest
}
