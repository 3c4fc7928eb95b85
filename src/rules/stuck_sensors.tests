// A stuck or lost sensor is a fault, and never passes for a unit that stays cold. A gap isn't one.
import server/scenarios
import ../faults
import ../logs { Log }
import ../main { expect_report }
import ../testing/csv_lines { to_csv }
import ../testing/edits { with_gap, with_signal, without }
import ../testing/hand_made { scripted_rows, sound_rows }
import ../testing/simulated { Fridge }
import ../testing/times { hour, june }
import ../testing/truth { OutageHour, TimeConstant, minutes_of, true_minutes }
import ../units { Refusal, assess }

type GapHours = Int where 0 <= it <= 40 * 24

test "a room sensor, a door or a compressor is reported once it's stuck for its limit"
    with scenarios {
  first = june(4)
  fleet = [
    to_csv("Room", with_signal(sound_rows(), :room(30), first, first + 12h)),
    to_csv("Room-under", with_signal(sound_rows(), :room(30), first, first + 11.5h)),
    to_csv("Door", with_signal(sound_rows(), :door(:open), first, first + 6h)),
    to_csv("Door-under", with_signal(sound_rows(), :door(:open), first, first + 5.5h)),
    to_csv("Compressor", with_signal(sound_rows(days: 10), :compressor(:on), first, first + 78h)),
  ]
  expect_report(
    fleet,
    "",
    """
      Cautious holdover in a 35 °C room, until the inside passes 8 °C
      Rank  Unit        Minutes    Holdover  Fitted up to  Outage checks
         1  Room-under      171  2 h 51 min  2026-06-07    1 matched
         2  Compressor      182  3 h 02 min  2026-06-10    1 matched
         3  Door            182  3 h 02 min  2026-06-07    1 matched
         4  Door-under      182  3 h 02 min  2026-06-07    1 matched
         5  Room            182  3 h 02 min  2026-06-07    1 matched

      Sensor faults
      Compressor  compressor or its sensor stuck on from 2026-06-04 00:00 to 2026-06-07 06:00
      Door        door or its sensor stuck open from 2026-06-04 00:00 to 2026-06-04 06:00
      Room        room sensor stuck at 30 °C from 2026-06-04 00:00 to 2026-06-04 12:00
      """,
  )
}

test "a sensor that's still stuck is a fault, and nothing is promised" {
  log = Log("A", with_signal(Fridge {}.rows(), :inside(4.55), hour(470), hour(480)))
  assessment = assess(log, 35)
  expect assessment.faults.map(fault => fault.signal) == [:inside(4.55)]
  expect assessment.outcome == :refused(:stuck_sensor)
}

test "a sensor that was stuck through the only outage doesn't pass for a cold unit" {
  // The second spell is too short to be reported.
  (first, last) = each((hour(230), hour(250)), (hour(240) + 10m, hour(246)))
  log = Log("A", with_signal(Fridge {}.rows(), :inside(4.55), first, last))
  assessment = assess(log, 35)
  expect assessment.outcome == :refused(:unconfirmed)
}

test "a sensor that was stuck for days and recovered doesn't lengthen the holdover" {
  log = Log("A", with_signal(Fridge {}.rows(), :inside(4.55), hour(300), hour(420)))
  expect assess(log, 35).faults.size == 1
  expect minutes_of(log) <= true_minutes(1.0 / 40.0, 35.0)
}

test "an inside sensor that's stuck while the room is blank is a fault" with scenarios {
  // The last whole reading, at 23:50, happens to be 4.4 too.
  stuck = with_signal(Fridge {}.rows(), :inside(4.4), hour(18 * 24), hour(20 * 24))
  expect_report(
    [to_csv("A", without(stuck, :room, time => time >= hour(18 * 24)))],
    "",
    """
      No holdover promised (these may warm up sooner than any ranked unit)
      A  a sensor is still stuck

      Sensor faults
      A  inside sensor stuck at 4.4 °C from 2026-03-18 23:50 to 2026-03-20 23:50, and still is
      A  room sensor stuck with no usable value from 2026-03-19 00:00 to 2026-03-20 23:50, and still is
      A  missing or impossible values in 288 rows from 2026-03-19 00:00 to 2026-03-20 23:50
      """,
  )
}

test "a compressor signal that's stuck is a fault, though the power fails every other day" {
  var rows = Fridge { outages: [(240, 6), (384, 6), (432, 6)] }.rows()
  for edit reading in rows.readings {
    if reading.time >= hour(14 * 24) and reading.compressor != :outage { reading.compressor = :on }
  }

  assessment = assess(Log("A", rows), 35)
  expect assessment.faults.map(fault => fault.signal) == [:compressor(:on)]
  expect assessment.outcome == :refused(:stuck_sensor)
}

test "a signal that's stuck at outage, while the unit goes on cooling, isn't a recorded outage" {
  (end, reason) = each((hour(480), Refusal.stuck_sensor), (hour(432), Refusal.unconfirmed))
  rows = with_signal(Fridge { outages: [] }.rows(), :compressor(:outage), hour(14 * 24), end - 10m)
  assessment = assess(Log("A", rows), 35)
  expect assessment.outcome == :refused(reason)
  expect assessment.faults.map(fault => fault.signal) == [:compressor(:outage)]
}

test "a probe that's lost for the last five days is a fault, and nothing is promised"
    with scenarios {
  rows = without(Fridge {}.rows(), :inside, time => time >= hour(15 * 24))
  expect_report(
    [to_csv("A", rows, lost: each("-127", "85", ""))],
    "",
    """
      No holdover promised (these may warm up sooner than any ranked unit)
      A  a sensor is still stuck

      Sensor faults
      A  inside sensor stuck with no usable value from 2026-03-16 00:00 to 2026-03-20 23:50, and still is
      A  missing or impossible values in 720 rows from 2026-03-16 00:00 to 2026-03-20 23:50
      """,
  )
}

test "a probe that's lost for its last 6 hours withholds the holdover, as does a false outage"
    with scenarios {
  lost = without(sound_rows(), :inside, time => time >= june(7) + 17.5h)
  lost_under = without(sound_rows(), :inside, time => time >= june(7) + 18h)
  signal = with_signal(scripted_rows([], days: 9), :compressor(:outage), june(6) + 20h, june(10))
  fleet = [
    to_csv("Lost", lost, lost: "-127"),
    to_csv("Lost-under", lost_under, lost: "-127"),
    to_csv("Signal", signal),
    to_csv("One-row", without(sound_rows(), :room, time => time == june(5) + 4h)),
  ]
  expect_report(
    fleet,
    "",
    """
      Cautious holdover in a 35 °C room, until the inside passes 8 °C
      Rank  Unit        Minutes    Holdover  Fitted up to  Outage checks
         1  Lost-under      182  3 h 02 min  2026-06-07    1 matched
         2  One-row         182  3 h 02 min  2026-06-07    1 matched

      No holdover promised (these may warm up sooner than any ranked unit)
      Lost    a sensor is still stuck
      Signal  a sensor is still stuck

      Sensor faults
      Lost-under  missing or impossible values in 12 rows from 2026-06-07 18:00 to 2026-06-07 23:30
      One-row     missing or impossible values in 1 row from 2026-06-05 04:00 to 2026-06-05 04:00
      Lost        inside sensor stuck with no usable value from 2026-06-07 17:30 to 2026-06-07 23:30, and still is
      Lost        missing or impossible values in 13 rows from 2026-06-07 17:30 to 2026-06-07 23:30
      Signal      compressor sensor stuck at outage, with the inside still cold, from 2026-06-06 20:00 to 2026-06-09 23:30, and still is
      """,
  )
}

test "sensors that are all blank for the last five days are faults, and nothing is promised"
    with scenarios {
  // The door's marks go on, so every row from then on has nothing else.
  var rows = Fridge {}.rows()
  rows.readings.retain(reading => reading.time < hour(15 * 24))
  expect_report(
    [to_csv("A", rows)],
    "",
    """
      No holdover promised (these may warm up sooner than any ranked unit)
      A  a sensor is still stuck

      Sensor faults
      A  inside sensor stuck with no usable value from 2026-03-16 00:00 to 2026-03-20 23:50, and still is
      A  room sensor stuck with no usable value from 2026-03-16 00:00 to 2026-03-20 23:50, and still is
      """,
  )
}

test "a unit whose probe was lost for days and came back has its holdover" {
  log = Log("A", without(Fridge {}.rows(), :inside, time => hour(300) <= time < hour(420)))
  expect assess(log, 35).faults.map(fault => fault.signal) == [:missing(:inside)]
  expect minutes_of(log) <= true_minutes(1.0 / 40.0, 35.0)
}

test "a spare unit whose door stays closed for a month is reported, ranked and flagged"
    with scenarios {
  spare = sound_rows(days: 31, leak_doubles_at: june(15) + 20h)
  expect_report(
    [to_csv("Spare", spare)],
    "--hot-day 27.5",
    """
      Cautious holdover in a 27.5 °C room, until the inside passes 8 °C
      Rank  Unit   Minutes    Holdover  Fitted up to  Outage checks
         1  Spare      124  2 h 04 min  2026-07-01    1 matched

      Insulation seems to be worsening
      Spare  leaks 100% more heat than from 2026-06-01 to 2026-06-14

      Sensor faults
      Spare  door unused or its sensor stuck closed from 2026-06-01 00:00 to 2026-07-01 23:30, and still is
      """,
  )
}

test "a logger that was off for four days doesn't make a resting compressor stuck" {
  assessment = assess(Log("A", with_gap(Fridge {}.rows(), hour(382), hour(479))), 35)
  expect assessment.faults.is_empty()
  expect assessment.outcome is :modeled(_)
}

test "no gap in a working unit's log is a fault" (
  time_constant: TimeConstant,
  first: OutageHour,
  hours: GapHours,
  seed: u16,
) {
  set_time_limit(120s)
  rows = Fridge { days: 60, time_constant: F64(time_constant), seed }.rows()
  expect faults.find(Log("A", with_gap(rows, hour(first), hour(first + hours)))).is_empty()
}
