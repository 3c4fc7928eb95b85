// A leak that has grown shortens the holdover, even if it only grew yesterday, and is flagged.
import server/scenarios
import ../logs { Log }
import ../main { expect_report }
import ../testing/csv_lines { to_csv }
import ../testing/edits { with_gap }
import ../testing/simulated { Fridge, finely_logged_fridge, quiet_fridge }
import ../testing/times { hour }
import ../testing/truth { DaysAgo, Jump, Room, TimeConstant, minutes_of, true_minutes }
import ../units { assess }

// A unit whose leak is multiplied by `factor` for the last of its 14 days.
fn csv_with_last_day(unit: Str, factor: F64) -> Text {
  Fridge {
    ..quiet_fridge(unit, days: 14, outage_hours: 4),
    seal_fails_at_hour: 13 * 24,
    seal_leak_factor: factor,
  }.csv()
}

test "worsening insulation is flagged, even with no holdover" with scenarios {
  // The true growth between the two fortnights is 22%. The sensor's noise accounts for the rest.
  expect_report(
    [Fridge { days: 28, final_leak_factor: 1.5, outages: [] }.csv()],
    "",
    """
      No holdover promised (these may warm up sooner than any ranked unit)
      A  no recorded outage

      Insulation seems to be worsening
      A  leaks 24% more heat than from 2026-03-01 to 2026-03-14
      """,
  )
}

test "a seal that failed three days ago shortens the holdover, and is flagged" {
  log = Fridge { days: 40, seal_fails_at_hour: 37 * 24 }.log()
  expect minutes_of(log) <= true_minutes(2.0 / 40.0, 35.0)
  expect assess(log, 35).worsening is not none
}

test "a seal that failed a day or more ago is allowed for" (
  time_constant: TimeConstant,
  days_ago: DaysAgo,
  room: Room,
  seed: u16,
) {
  set_time_limit(120s)
  fridge = Fridge {
    days: 24,
    time_constant: F64(time_constant),
    seal_fails_at_hour: (24 - days_ago) * 24,
    outages: [(24, 30)],
    seed,
  }

  promised = minutes_of(fridge.log(), logs.Hundredths.units(room * 100))
  expect promised <= true_minutes(2.0 / fridge.time_constant, F64(room))
}

test "a seal that failed yesterday is allowed for in full" with scenarios {
  // It would last 106 minutes.
  expect_report(
    [csv_with_last_day("Huye-1", 2.0)],
    "",
    """
      Cautious holdover in a 35 °C room, until the inside passes 8 °C
      Rank  Unit    Minutes    Holdover  Fitted up to  Outage checks
         1  Huye-1       97  1 h 37 min  2026-06-14    1 matched
      """,
  )
}

test "however far the leak jumped yesterday, the holdover isn't longer than the truth" (
  time_constant: TimeConstant,
  jump: Jump,
  room: Room,
) {
  set_time_limit(120s)
  fridge = Fridge {
    ..quiet_fridge("A", days: 14, outage_hours: 24),
    time_constant: F64(time_constant),
    cooling: 8.0,
    seal_fails_at_hour: 13 * 24,
    seal_leak_factor: F64(jump) / 100.0,
    reading_minutes: 5,
  }

  promised = minutes_of(fridge.log(), logs.Hundredths.units(room * 100))
  expect promised <= true_minutes(fridge.seal_leak_factor / fridge.time_constant, F64(room))
}

test "a last day only counts by itself if it leaks well above the fit" with scenarios {
  fleet = [
    csv_with_last_day("Gicumbi-1", 1.12),
    csv_with_last_day("Kirehe-1", 1.22),
    csv_with_last_day("Ngoma-1", 0.7),
  ]
  expect_report(
    fleet,
    "",
    """
      Cautious holdover in a 35 °C room, until the inside passes 8 °C
      Rank  Unit       Minutes    Holdover  Fitted up to  Outage checks
         1  Kirehe-1       159  2 h 39 min  2026-06-14    1 matched
         2  Gicumbi-1      183  3 h 03 min  2026-06-14    1 matched
         3  Ngoma-1        183  3 h 03 min  2026-06-14    1 matched
      """,
  )
}

test "an hour more of log doesn't undo a leak that was counted for a day" with scenarios {
  // It would last 334 minutes.
  failed = Fridge {
    ..finely_logged_fridge("Failed", days: 21, time_constant: 126.0, outage_hours: 12),
    seal_fails_at_hour: 19 * 24,
  }

  expect_report(
    [to_csv(failed.unit, with_gap(failed.rows(), hour(20 * 24) + 80m, hour(21 * 24)))],
    "",
    """
      Cautious holdover in a 35 °C room, until the inside passes 8 °C
      Rank  Unit    Minutes    Holdover  Fitted up to  Outage checks
         1  Failed      301  5 h 01 min  2026-03-21    1 matched

      Insulation seems to be worsening
      Failed  leaks 52% more heat than from 2026-03-01 to 2026-03-10
      """,
  )
}

test "whenever the log ends, a leak that doubled for all of the day before is allowed for" (
  seed: u16,
) {
  set_time_limit(120s)
  fridge = Fridge {
    days: 15,
    time_constant: each(40.0, 120.0),
    seal_fails_at_hour: 13 * 24,
    outages: [(24, 30)],
    seed,
  }

  end = hour(14 * 24) + each(80m, 90m, 2h, 6h)
  promised = minutes_of(Log("A", with_gap(fridge.rows(), end, hour(15 * 24))))
  expect promised <= true_minutes(2.0 / fridge.time_constant, 35.0)
}

// This is where the caution stops. If these figures change, so must README.md's.
test "a seal that failed partway through the last day is only partly allowed for" {
  promised =
    [6, 12, 24, 48, 72].map(hours => minutes_of(Fridge { seal_fails_at_hour: 480 - hours }.log()))
  expect true_minutes(2.0 / 40.0, 35.0) == 106
  expect promised == [150, 135, 90, 89, 94]
}

test "an old outage that was worse than predicted counts against a leak that has since grown" {
  fridge = Fridge {
    days: 60,
    final_leak_factor: 2.0,
    outage_leak_factor: 1.25,
    outages: [(168, 6)],
  }

  expect minutes_of(fridge.log()) <= true_minutes(2.0 * 1.25 / 40.0, 35.0)
}

test "an old outage that was worse than predicted counts against yesterday's leak too" {
  fridge = Fridge { seal_fails_at_hour: 19 * 24, outage_leak_factor: 1.25 }
  expect minutes_of(fridge.log()) <= true_minutes(2.0 * 1.25 / 40.0, 35.0)
}
