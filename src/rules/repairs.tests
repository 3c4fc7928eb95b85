// With --repaired, a unit is judged only from its repair on.
import server/scenarios { run_command, write_file }
import ../logs { Celsius, Log }
import ../main { expect_report, refusal, with_tool }
import ../testing/csv_lines { header, to_csv }
import ../testing/edits { repaired_at, with_gap, with_signal, without }
import ../testing/hand_made { Outage, csv_with_outage, rising, scripted_rows }
import ../testing/simulated { Fridge }
import ../testing/times { hour, june }
import ../testing/truth { OutageLeak }
import ../units { Refusal, assess, assess_as_asked, assess_measured }

type RepairHour = Int where 0 <= it <= 12 * 24

test "away from doors, gaps and stuck sensors, a repair is the same as deleting the earlier rows" (
  repair_hour: RepairHour,
  outage_hour: RepairHour,
  outage_leak: OutageLeak,
  is_measuring: Bool,
) {
  set_time_limit(120s)
  fridge = Fridge {
    days: 12,
    final_leak_factor: 1.5,
    outage_leak_factor: F64(outage_leak) / 100.0,
    outages: [(outage_hour, 10), (200, 6)],
    restart_minutes: 20,
    is_door_used: false,
  }

  repair = hour(repair_hour)
  var rest = assess_as_asked(Log("A", with_gap(fridge.rows(), hour(0), repair)), 35, is_measuring)
  rest.repaired = repair
  if rest.outcome == :refused(:no_outage) { rest.outcome = :refused(:no_new_outage) }
  expect assess_as_asked(repaired_at(repair, fridge.log()), 35, is_measuring) == rest
}

test "an outage from before a repair no longer withholds the holdover" with scenarios {
  outages = [
    Outage { day: 2, insides: rising(4.5, 0.55, 9) },
    Outage { day: 9, insides: rising(4.5, 0.24, 11) },
  ]
  fleet = [
    to_csv(
      "Huye-1",
      scripted_rows(outages, days: 11, leak_doubles_at: june(1), leak_mended_at: june(5) + 3h),
    ),
    csv_with_outage("Kirehe-1", rising(4.5, 0.3, 9)),
  ]
  expect_report(
    fleet,
    "--repaired 'Huye-1=2026-06-05 10:00'",
    """
      Cautious holdover in a 35 °C room, until the inside passes 8 °C
      Rank  Unit      Minutes    Holdover  Fitted up to  Outage checks
         1  Kirehe-1      145  2 h 25 min  2026-06-07    1 matched
         2  Huye-1        182  3 h 02 min  2026-06-11    1 matched

      Judged only since a repair
      Huye-1  2026-06-05 10:00
      """,
  )
}

test "no fault or insulation flag comes from before a repair" with scenarios {
  outages = [Outage { day: 9, insides: rising(4.5, 0.47, 7) }]
  rows = scripted_rows(outages, days: 12, leak_doubles_at: june(7) - 30m)
  fleet = [to_csv("Kirehe-1", without(rows, :inside, time => time == june(2) + 1h))]
  with_tool(() => {
    write_file("log.csv", header + fleet[0])
    before = run_command("log.csv").stdout
    expect before.contains("Kirehe-1  leaks") and before.contains("Kirehe-1  missing")
  })

  expect_report(
    fleet,
    "--repaired 'Kirehe-1=2026-06-07 12:00'",
    """
      Cautious holdover in a 35 °C room, until the inside passes 8 °C
      Rank  Unit      Minutes    Holdover  Fitted up to  Outage checks
         1  Kirehe-1       91  1 h 31 min  2026-06-12    1 matched

      Judged only since a repair
      Kirehe-1  2026-06-07 12:00
      """,
  )
}

test "a repaired unit needs an outage since its repair, and 5 usable days" {
  // The outage's last row is 10 minutes before hour 246, and the log ends at hour 480.
  (repair, reason) = each(
    (hour(246) - 10m, Refusal.unconfirmed),
    (hour(246) - 10m + 1s, Refusal.no_new_outage),
    (hour(480), Refusal.no_new_outage),
  )
  is_measuring = each(false, true)
  one = assess_as_asked(repaired_at(repair, Fridge {}.log()), 35, is_measuring)
  expect one.outcome == :refused(reason)

  late = repaired_at(hour(16 * 24), Fridge { outages: [(17 * 24, 6)] }.log())
  expect assess_as_asked(late, 35, is_measuring).outcome == :refused(:too_few_days)
}

test "a repaired unit with no outage since, too few days or no rows gets no holdover"
    with scenarios {
  insides = rising(4.5, 0.24, 11)
  fleet = [
    to_csv("Huye-1", scripted_rows([Outage { day: 2, insides }], days: 8)),
    to_csv("Ngoma-1", scripted_rows([Outage { day: 6, insides }])),
    to_csv("Rusizi-1", scripted_rows([Outage { day: 3, insides }], days: 6)),
    to_csv("Musanze-1", scripted_rows([], days: 6)),
  ]
  expect_report(
    fleet,
    "--repaired 'Rusizi-1=2026-06-20 08:00' --repaired 'Ngoma-1=2026-06-04 09:00' "
      + "--repaired 'Huye-1=2026-06-03 09:00'",
    """
      No holdover promised (these may warm up sooner than any ranked unit)
      Huye-1     no recorded outage since its repair
      Musanze-1  no recorded outage
      Ngoma-1    fewer than 5 days of usable routine readings
      Rusizi-1   no recorded outage since its repair

      Judged only since a repair
      Huye-1    2026-06-03 09:00
      Ngoma-1   2026-06-04 09:00
      Rusizi-1  2026-06-20 08:00
      """,
  )
}

test "a row with a missing value only counts, as a fault or an outage, from the repair on" {
  var rows = Fridge { outages: [] }.rows()
  time = hour(48) + 5m
  rows.unusable.push(logs.Row { time, inside: 4, room: none, compressor: :outage })
  counted = assess(repaired_at(time, Log("A", rows)), 35)
  expect counted.unusable == [time] and counted.outcome == :refused(:unconfirmed)
  left_out = assess(repaired_at(time + 1s, Log("A", rows)), 35)
  expect left_out.unusable.is_empty() and left_out.outcome == :refused(:no_new_outage)
}

test "an outage that's under way counts from the later of two repairs" with scenarios {
  outages = [
    Outage { day: 1, insides: rising(4.5, 0.55, 9) },
    Outage { day: 3, insides: rising(4.5, 0.24, 13) },
  ]
  fleet = [to_csv("Huye-1", scripted_rows(outages, days: 9))]
  expect_report(
    fleet,
    "--details --repaired Huye-1=2026-06-03T05:00:00Z --repaired 'Huye-1=2026-06-01 02:00'",
    """
      Cautious holdover in a 35 °C room, until the inside passes 8 °C
      Rank  Unit    Minutes    Holdover  Fitted up to  Outage checks
         1  Huye-1      177  2 h 57 min  2026-06-09    1 matched

      Judged only since a repair
      Huye-1  2026-06-03 07:00

      Huye-1
      Fitted to 7 days from 2026-06-03 to 2026-06-09
      Time constant 39.0 h, with a standard error of 0.1%
      The compressor cools by 1.9 °C an hour
      Holdover assumes a time constant of 33.4 h, starting from 5.5 °C
      Outage                                Predicted rise  Actual rise  Check
      2026-06-03 07:00 to 2026-06-03 12:00          2.3 °C       2.4 °C  matched
      """,
  )
}

test "a repaired unit is measured from its repair, which may be a date alone" with scenarios {
  slow: List<Celsius> = [
    4.5, 4.52, 4.55, 4.56, 4.6, 4.61, 4.65, 4.66, 4.7, 4.72, 4.75, 4.77, 4.8, 4.81, 4.85, 4.87, 4.9,
  ]
  outages = [Outage { day: 2, insides: rising(4.5, 0.55, 9) }, Outage { day: 8, insides: slow }]
  fleet = [
    to_csv(
      "Gicumbi-1",
      scripted_rows(outages, days: 10, leak_doubles_at: june(1), leak_mended_at: june(4) + 2h),
    ),
  ]
  expect_report(
    fleet,
    "--measured --details --repaired Gicumbi-1=2026-06-04",
    """
      Cautious holdover in a 35 °C room, until the inside passes 8 °C
      Rank  Unit       Minutes    Holdover  Basis                  Fitted up to  Outage checks
         1  Gicumbi-1      154  2 h 34 min  still cold 2026-06-08  2026-06-10    1 inconclusive

      Judged only since a repair
      Gicumbi-1  2026-06-04 00:00

      Gicumbi-1
      Fitted to 7 days from 2026-06-04 to 2026-06-10
      Time constant 38.8 h, with a standard error of 0.5%
      The compressor cools by 1.9 °C an hour
      Holdover is measured, starting from 5.5 °C
      Outage                                Predicted rise  Actual rise  Check         Measured
      2026-06-08 06:00 to 2026-06-08 14:00          3.6 °C       0.4 °C  inconclusive  still cold, 154 min
      """,
  )
}

test "a stuck sensor or an open door just before a repair still spoils the readings after it"
    with scenarios {
  late = scripted_rows([Outage { day: 5, insides: rising(4.5, 0.24, 11) }], days: 8)
  early = scripted_rows([Outage { day: 2, insides: rising(4.5, 0.24, 13) }], days: 8)
  fleet = [
    to_csv("Stuck", with_signal(late, :inside(4.4), june(1) + 20h, june(2) + 4h)),
    to_csv("Opened", with_signal(early, :door(:open), june(2) + 6h, june(2) + 6.5h)),
  ]
  expect_report(
    fleet,
    "--details --repaired 'Stuck=2026-06-02 02:00' --repaired 'Opened=2026-06-02 07:00'",
    """
      Cautious holdover in a 35 °C room, until the inside passes 8 °C
      Rank  Unit    Minutes    Holdover  Fitted up to  Outage checks
         1  Opened      175  2 h 55 min  2026-06-08    1 matched
         2  Stuck       182  3 h 02 min  2026-06-08    1 matched

      Sensor faults
      Stuck  inside sensor stuck at 4.4 °C from 2026-06-01 20:00 to 2026-06-02 04:00

      Judged only since a repair
      Opened  2026-06-02 07:00
      Stuck   2026-06-02 02:00

      Opened
      Fitted to 7 days from 2026-06-02 to 2026-06-08
      Time constant 39.0 h, with a standard error of 0.1%
      The compressor cools by 1.9 °C an hour
      Holdover assumes a time constant of 33.0 h, starting from 5.5 °C
      Outage                                Predicted rise  Actual rise  Check
      2026-06-02 08:00 to 2026-06-02 12:00          1.8 °C       1.9 °C  matched

      Stuck
      Fitted to 7 days from 2026-06-02 to 2026-06-08
      Time constant 39.0 h, with a standard error of 0.1%
      The compressor cools by 1.9 °C an hour
      Holdover assumes a time constant of 34.4 h, starting from 5.5 °C
      Outage                                Predicted rise  Actual rise  Check
      2026-06-05 06:00 to 2026-06-05 11:00          2.3 °C       2.4 °C  matched
      """,
  )
}

test "a sensor that stays stuck after a repair doesn't pass for a unit that stays cold" {
  // It sticks for a day before the repair, and for the first 5 hours of an outage after it.
  rows = Fridge { is_door_used: false }.rows()
  log = repaired_at(hour(240), Log("A", with_signal(rows, :inside(4.55), hour(216), hour(245))))
  one = assess_measured(log, 35)
  expect one.outcome == :refused(:unconfirmed)
  expect one.faults.map(fault => (fault.first, fault.last)) == [(hour(216), hour(245))]

  // With the earlier rows deleted, it would.
  expect assess_measured(log.since(hour(240)), 35).outcome is :measured(_, _)
}

test "repairs are listed after the faults, in the ranking's order" with scenarios {
  fleet = [
    to_csv("A", scripted_rows([])),
    csv_with_outage("B", rising(4.5, 0.24, 11)),
    csv_with_outage("C=1", rising(4.5, 0.3, 9)),
    "A,2026-06-02 10:01,,24,off,closed\n",
  ]
  options = "--repaired A=2026-06-02 --repaired B=2026-05-01 --repaired C=1=2026-05-01T10:00:59"
  with_tool(() => {
    write_file("log.csv", header + fleet.join(""))
    expect run_command("log.csv {options}").stdout.ends_with("""
      Sensor faults
      A  missing or impossible values in 1 row from 2026-06-02 10:01 to 2026-06-02 10:01

      Judged only since a repair
      C=1  2026-05-01 10:00
      B    2026-05-01 00:00
      A    2026-06-02 00:00

      """)
  })
}

test "a wrong repair exits with 2, and a repair excuses no bad line" with scenarios {
  log = header
    + "Huye-1,2026-06-01 09:00,4.6,24.1,off,closed\nHuye-1,2026-06-01 09:10,4.7,24.2,off,closed\n"
  with_tool(() => {
    write_file("log.csv", log)
    expect run_command("log.csv --repaired Huye-2=2026-06-01")
      == refusal(2, "the repaired unit \"Huye-2\" isn't in the logs")
    unread = run_command("log.csv --repaired Huye-1=2026-06-31")
    expect unread.exit_code == 2
      and unread.stdout.is_empty()
      and unread.stderr.contains("--repaired")

    later = "Huye-1,2026-06-02 09:00,4.6,24.1,off,closed\n"
    write_file("log.csv", log + "Huye-1,2026-06-01 09:00,5.6,24.1,off,closed\n" + later)
    expect run_command("log.csv --repaired Huye-1=2026-06-02")
      == refusal(1, "Huye-1 has two different readings for 2026-06-01 09:00")
    write_file("log.csv", log + "Huye-1,2026-06-01 09:20,4.6,24.1,off,ajar\n" + later)
    expect run_command("log.csv --repaired Huye-1=2026-06-02")
      == refusal(1, "log.csv: line 4: door must be open or closed")
  })
}
