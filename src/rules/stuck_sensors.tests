// A stuck or lost sensor is a fault, and never passes for a unit that stays cold. A gap isn't one.
import server/scenarios
import ../faults
import ../logs { Log }
import ../main { expect_report }
import ../testing/csv_lines { to_csv }
import ../testing/edits { with_gap, with_signal, without }
import ../testing/simulated { Fridge }
import ../testing/times { hour }
import ../testing/truth { OutageHour, TimeConstant, minutes_of, true_minutes }
import ../units { Refusal, assess }

type GapHours = Int where 0 <= it <= 40 * 24

test "a sensor that's still stuck is a fault, and nothing is promised" {
  log = Log("A", with_signal(Fridge {}.rows(), :inside(4.55), hour(470), hour(480)))
  assessment = assess(log, 35)
  expect assessment.faults.map(fault => fault.signal) == [:inside(4.55)]
  expect assessment.outcome == :refused(:stuck_sensor)
}

test "a sensor that was stuck through the only outage doesn't pass for a cold unit" {
  // The second spell is too short to be reported.
  (first, last) = each((hour(230), hour(250)), (hour(240) + 10m, hour(246)))
  log = Log("A", with_signal(Fridge {}.rows(), :inside(4.55), first, last))
  assessment = assess(log, 35)
  expect assessment.outcome == :refused(:unconfirmed)
}

test "a sensor that was stuck for days and recovered doesn't lengthen the holdover" {
  log = Log("A", with_signal(Fridge {}.rows(), :inside(4.55), hour(300), hour(420)))
  expect assess(log, 35).faults.size == 1
  expect minutes_of(log) <= true_minutes(1.0 / 40.0, 35.0)
}

test "an inside sensor that's stuck while the room is blank is a fault" with scenarios {
  // The last whole reading, at 23:50, happens to be 4.4 too.
  stuck = with_signal(Fridge {}.rows(), :inside(4.4), hour(18 * 24), hour(20 * 24))
  expect_report(
    [to_csv("A", without(stuck, :room, time => time >= hour(18 * 24)))],
    "",
    """
      No holdover promised (these may warm up sooner than any ranked unit)
      A  a sensor is still stuck

      Sensor faults
      A  inside sensor stuck at 4.4 °C from 2026-03-18 23:50 to 2026-03-20 23:50, and still is
      A  room sensor stuck with no usable value from 2026-03-19 00:00 to 2026-03-20 23:50, and still is
      A  missing or impossible values in 288 rows from 2026-03-19 00:00 to 2026-03-20 23:50
      """,
  )
}

test "a compressor signal that's stuck is a fault, though the power fails every other day" {
  var rows = Fridge { outages: [(240, 6), (384, 6), (432, 6)] }.rows()
  for edit reading in rows.readings {
    if reading.time >= hour(14 * 24) and reading.compressor != :outage { reading.compressor = :on }
  }

  assessment = assess(Log("A", rows), 35)
  expect assessment.faults.map(fault => fault.signal) == [:compressor(:on)]
  expect assessment.outcome == :refused(:stuck_sensor)
}

test "a signal that's stuck at outage, while the unit goes on cooling, isn't a recorded outage" {
  (end, reason) = each((hour(480), Refusal.stuck_sensor), (hour(432), Refusal.unconfirmed))
  rows = with_signal(Fridge { outages: [] }.rows(), :compressor(:outage), hour(14 * 24), end - 10m)
  assessment = assess(Log("A", rows), 35)
  expect assessment.outcome == :refused(reason)
  expect assessment.faults.map(fault => fault.signal) == [:compressor(:outage)]
}

test "a probe that's lost for the last five days is a fault, and nothing is promised"
    with scenarios {
  rows = without(Fridge {}.rows(), :inside, time => time >= hour(15 * 24))
  expect_report(
    [to_csv("A", rows, lost: each("-127", "85", ""))],
    "",
    """
      No holdover promised (these may warm up sooner than any ranked unit)
      A  a sensor is still stuck

      Sensor faults
      A  inside sensor stuck with no usable value from 2026-03-16 00:00 to 2026-03-20 23:50, and still is
      A  missing or impossible values in 720 rows from 2026-03-16 00:00 to 2026-03-20 23:50
      """,
  )
}

test "sensors that are all blank for the last five days are faults, and nothing is promised"
    with scenarios {
  // The door's marks go on, so every row from then on has nothing else.
  var rows = Fridge {}.rows()
  rows.readings.retain(reading => reading.time < hour(15 * 24))
  expect_report(
    [to_csv("A", rows)],
    "",
    """
      No holdover promised (these may warm up sooner than any ranked unit)
      A  a sensor is still stuck

      Sensor faults
      A  inside sensor stuck with no usable value from 2026-03-16 00:00 to 2026-03-20 23:50, and still is
      A  room sensor stuck with no usable value from 2026-03-16 00:00 to 2026-03-20 23:50, and still is
      """,
  )
}

test "a unit whose probe was lost for days and came back has its holdover" {
  log = Log("A", without(Fridge {}.rows(), :inside, time => hour(300) <= time < hour(420)))
  expect assess(log, 35).faults.map(fault => fault.signal) == [:missing(:inside)]
  expect minutes_of(log) <= true_minutes(1.0 / 40.0, 35.0)
}

test "a logger that was off for four days doesn't make a resting compressor stuck" {
  assessment = assess(Log("A", with_gap(Fridge {}.rows(), hour(382), hour(479))), 35)
  expect assessment.faults.is_empty()
  expect assessment.outcome is :promised(_)
}

test "no gap in a working unit's log is a fault" (
  time_constant: TimeConstant,
  first: OutageHour,
  hours: GapHours,
  seed: u16,
) {
  set_time_limit(120s)
  rows = Fridge { days: 60, time_constant: F64(time_constant), seed }.rows()
  expect faults.find(Log("A", with_gap(rows, hour(first), hour(first + hours)))).is_empty()
}
