// These tests run the real main on a simulated machine.
import server/scenarios { CommandResult, run_command, start_command, write_file }
import ./logs { Celsius }
import ./testing/csv_lines { header, to_csv }
import ./testing/edits { with_signal, without }
import ./testing/hand_made {
  Outage, csv_with_outage, held_by_ice, repeating, rising, scripted_rows,
}
import ./testing/simulated { Fridge, finely_logged_fridge }
import ./testing/times { hour, june }

pub fn with_tool(scene: fn()) {
  log = header + "A,2026-03-01 10:00,4,25,on,closed\n"
  scenarios.run(main, autostart: false, files: [("one.csv", log)], scene)
}

pub fn refusal(exit_code: u8, message: Str) -> CommandResult {
  CommandResult { exit_code, stderr: "holdover: {message}\n" }
}

// Runs the tool on one file that has these units' lines, and expects just this report.
pub fn expect_report(fleet: [Text], options: Str, report: Str) {
  with_tool(() => {
    write_file("log.csv", header + fleet.join(""))
    expect run_command("log.csv {options}") == CommandResult { stdout: "{report}\n" }
  })
}

test "the report ranks the units, and lists refusals and faults" with scenarios {
  stuck = with_signal(Fridge {}.rows(), :inside(6.5), hour(470), hour(480))
  fleet = [
    Fridge { unit: "Huye", time_constant: 80.0, outages: [(240, 8), (290, 1)] }.csv(),
    Fridge { unit: "Kirehe", time_constant: 20.0 }.csv(),
    Fridge { unit: "Musanze", outages: [] }.csv(),
    to_csv("Rubavu", stuck),
    "Huye,2026-03-02 10:01,-127,25,off,closed\n",
  ]
  expect_report(
    fleet,
    "",
    """
      Cautious holdover in a 35 °C room, until the inside passes 8 °C
      Rank  Unit    Minutes    Holdover  Fitted up to  Outage checks
         1  Kirehe       92  1 h 32 min  2026-03-20    1 matched
         2  Huye        376  6 h 16 min  2026-03-20    1 matched, 1 inconclusive

      No holdover promised (these may warm up sooner than any ranked unit)
      Musanze  no recorded outage
      Rubavu   a sensor is still stuck

      Sensor faults
      Huye    missing or impossible values in 1 row from 2026-03-02 10:01 to 2026-03-02 10:01
      Rubavu  inside sensor stuck at 6.5 °C from 2026-03-20 14:00 to 2026-03-20 23:50, and still is
      """,
  )
}

test "the hot day can be changed, and the details show the model" with scenarios {
  expect_report(
    [Fridge {}.csv()],
    "--hot-day 43 --details",
    """
      Cautious holdover in a 43 °C room, until the inside passes 8 °C
      Rank  Unit  Minutes    Holdover  Fitted up to  Outage checks
         1  A         138  2 h 18 min  2026-03-20    1 matched

      A
      Fitted to 14 days from 2026-03-07 to 2026-03-20
      Time constant 39.9 h, with a standard error of 0.6%
      The compressor cools by 4.0 °C an hour
      Holdover assumes a time constant of 34.9 h, starting from 5.6 °C
      Outage                                Predicted rise  Actual rise  Check
      2026-03-11 00:00 to 2026-03-11 05:50          2.9 °C       3.0 °C  matched
      """,
  )
}

test "measuring ranks units that the model refuses, and says on what basis" with scenarios {
  fleet = [
    csv_with_outage("Huye-1", rising(4.5, 0.24, 18)),
    csv_with_outage("Kirehe-1", rising(4.5, 0.4, 13)),
    csv_with_outage("Ngoma-1", held_by_ice(41)),
  ]
  expect_report(
    fleet,
    "--measured",
    """
      Cautious holdover in a 35 °C room, until the inside passes 8 °C
      Rank  Unit      Minutes    Holdover  Basis                  Fitted up to  Outage checks
         1  Kirehe-1       72  1 h 12 min  warmed 2026-06-03      2026-06-07    1 warmed faster
         2  Huye-1        176  2 h 56 min  model                  2026-06-07    1 matched
         3  Ngoma-1       447  7 h 27 min  still cold 2026-06-03  2026-06-07    1 inconclusive
      """,
  )
}

test "a frozen run only counts toward a span if the sensor then shows the inside still cold"
    with scenarios {
  frozen: List<Celsius> = [4.5, 4.7, 5, 5, 5, 5, 5, 5, 5, 5, 5, 5]
  fleet = [
    csv_with_outage("Rubavu-1", frozen),
    csv_with_outage("Rubavu-2", frozen + [5.2]),
    csv_with_outage("Rubavu-3", frozen + [8.2]),
  ]
  expect_report(
    fleet,
    "--measured",
    """
      Cautious holdover in a 35 °C room, until the inside passes 8 °C
      Rank  Unit      Minutes    Holdover  Basis                  Fitted up to  Outage checks
         1  Rubavu-3       19  0 h 19 min  warmed 2026-06-03      2026-06-07    1 warmed faster
         2  Rubavu-2      115  1 h 55 min  still cold 2026-06-03  2026-06-07    1 inconclusive

      No holdover promised (these may warm up sooner than any ranked unit)
      Rubavu-1  no outage showed enough undisturbed warming to check the model

      Sensor faults
      Rubavu-3  inside sensor stuck or held by ice at 5 °C from 2026-06-03 07:00 to 2026-06-03 11:30
      Rubavu-2  inside sensor stuck or held by ice at 5 °C from 2026-06-03 07:00 to 2026-06-03 11:30
      Rubavu-1  inside sensor stuck or held by ice at 5 °C from 2026-06-03 07:00 to 2026-06-03 11:30
      """,
  )
}

test "time on a generator isn't measured as holdover" with scenarios {
  cycling = repeating([3.5, 4, 4.5, 5, 5.5, 4.5], 48)
  fleet = [
    csv_with_outage("Gicumbi-1", cycling),
    csv_with_outage("Gicumbi-2", cycling + rising(4.9, 0.4, 10)),
  ]
  expect_report(
    fleet,
    "--measured",
    """
      Cautious holdover in a 35 °C room, until the inside passes 8 °C
      Rank  Unit       Minutes    Holdover  Basis              Fitted up to  Outage checks
         1  Gicumbi-2       72  1 h 12 min  warmed 2026-06-03  2026-06-07    1 warmed faster

      No holdover promised (these may warm up sooner than any ranked unit)
      Gicumbi-1  it warmed faster than predicted in an outage
      """,
  )
}

test "still cold takes 4 hours, and the longest such stretch decides" with scenarios {
  twice = [Outage { day: 2, insides: held_by_ice(41) }, Outage { day: 5, insides: held_by_ice(21) }]
  fleet = [
    csv_with_outage("Musanze-1", held_by_ice(8)),
    csv_with_outage("Musanze-2", held_by_ice(9)),
    to_csv("Musanze-3", scripted_rows(twice)),
  ]
  expect_report(
    fleet,
    "--measured",
    """
      Cautious holdover in a 35 °C room, until the inside passes 8 °C
      Rank  Unit       Minutes    Holdover  Basis                  Fitted up to  Outage checks
         1  Musanze-2       89  1 h 29 min  still cold 2026-06-03  2026-06-07    1 inconclusive
         2  Musanze-3      446  7 h 26 min  still cold 2026-06-02  2026-06-07    2 inconclusive

      No holdover promised (these may warm up sooner than any ranked unit)
      Musanze-1  no outage showed enough undisturbed warming to check the model
      """,
  )
}

test "a leak that has doubled since the outage halves its figure" with scenarios {
  outages = [Outage { day: 3, insides: held_by_ice(41) }]
  fleet = [
    to_csv("Ngoma-1", scripted_rows(outages, days: 20)),
    to_csv("Ngoma-2", scripted_rows(outages, days: 20, leak_doubles_at: june(20) - 30m)),
  ]
  expect_report(
    fleet,
    "--measured",
    """
      Cautious holdover in a 35 °C room, until the inside passes 8 °C
      Rank  Unit     Minutes    Holdover  Basis                  Fitted up to  Outage checks
         1  Ngoma-2      223  3 h 43 min  still cold 2026-06-03  2026-06-20    1 inconclusive
         2  Ngoma-1      447  7 h 27 min  still cold 2026-06-03  2026-06-20    1 inconclusive
      """,
  )
}

test "a unit that can't be measured keeps the model's reason" with scenarios {
  iced = scripted_rows([Outage { day: 3, insides: held_by_ice(41) }])
  stuck = with_signal(iced, :inside(4.4), june(7) + 12h, june(8))

  // Its door is opened every hour for the last 8 days, so its fit is out of date.
  var busy = scripted_rows([Outage { day: 3, insides: rising(4.5, 0.4, 13) }], days: 15)
  for n, edit mark in busy.door_marks {
    if mark.time >= june(8) and n % 2 == 1 { mark.door = :open }
  }

  fleet = [
    to_csv("Burera-1", scripted_rows([])),
    to_csv("Burera-2", stuck),
    to_csv("Burera-3", busy),
  ]
  expect_report(
    fleet,
    "--measured",
    """
      No holdover promised (these may warm up sooner than any ranked unit)
      Burera-1  no recorded outage
      Burera-2  a sensor is still stuck
      Burera-3  it warmed faster than predicted in an outage

      Sensor faults
      Burera-2  inside sensor stuck at 4.4 °C from 2026-06-07 12:00 to 2026-06-07 23:30, and still is
      """,
  )
}

test "the details show what each stretch measured" with scenarios {
  melting = [
    Outage { day: 2, insides: [5.6, 5.7, 5.8] },
    Outage { day: 4, insides: held_by_ice(30) + rising(5.5, 0.3, 10) },
  ]
  fleet = [
    csv_with_outage("Kirehe-1", rising(4.5, 0.4, 13)),
    to_csv("Nyanza-1", scripted_rows(melting)),
  ]
  expect_report(
    fleet,
    "--measured --details --hot-day 43",
    """
      Cautious holdover in a 43 °C room, until the inside passes 8 °C
      Rank  Unit      Minutes    Holdover  Basis              Fitted up to  Outage checks
         1  Kirehe-1       57  0 h 57 min  warmed 2026-06-03  2026-06-07    1 warmed faster
         2  Nyanza-1      328  5 h 28 min  warmed 2026-06-04  2026-06-07    1 stayed colder, 1 inconclusive

      Kirehe-1
      Fitted to 7 days from 2026-06-01 to 2026-06-07
      Time constant 39.0 h, with a standard error of 0.1%
      The compressor cools by 1.9 °C an hour
      Holdover is measured, starting from 5.5 °C
      Outage                                Predicted rise  Actual rise  Check          Measured
      2026-06-03 06:00 to 2026-06-03 12:00          2.8 °C       4.8 °C  warmed faster  warmed, 57 min

      Nyanza-1
      Fitted to 7 days from 2026-06-01 to 2026-06-07
      Time constant 39.1 h, with a standard error of 0.0%
      The compressor cools by 1.9 °C an hour
      Holdover is measured, starting from 5.5 °C
      Outage                                Predicted rise  Actual rise  Check          Measured
      2026-06-02 06:00 to 2026-06-02 07:00          0.5 °C       0.2 °C  inconclusive
      2026-06-04 06:00 to 2026-06-05 01:30          7.5 °C       3.2 °C  stayed colder  warmed, 328 min
      """,
  )
}

test "a stretch that warmed overrules a longer one that stayed cold, but only if it counts"
    with scenarios {
  cold = Outage { day: 2, insides: held_by_ice(41) }
  began_warm = Outage { day: 4, insides: rising(7.1, 0.24, 6) }
  melted = Outage { day: 6, insides: held_by_ice(20) + rising(5.5, 0.5, 7) }
  fleet = [
    to_csv("Rusizi-1", scripted_rows([cold, Outage { day: 5, insides: [5, 5.8, 6.5] }])),
    to_csv("Rusizi-2", scripted_rows([cold, Outage { day: 5, insides: [5, 5.8, 6.4] }])),
    to_csv("Rusizi-3", scripted_rows([cold, began_warm, melted])),
  ]
  expect_report(
    fleet,
    "--measured --details",
    """
      Cautious holdover in a 35 °C room, until the inside passes 8 °C
      Rank  Unit      Minutes    Holdover  Basis                  Fitted up to  Outage checks
         1  Rusizi-1       21  0 h 21 min  warmed 2026-06-05      2026-06-07    1 warmed faster, 1 inconclusive
         2  Rusizi-3      274  4 h 34 min  warmed 2026-06-06      2026-06-07    1 matched, 1 stayed colder, 1 inconclusive
         3  Rusizi-2      447  7 h 27 min  still cold 2026-06-02  2026-06-07    1 warmed faster, 1 inconclusive

      Rusizi-1
      Fitted to 7 days from 2026-06-01 to 2026-06-07
      Time constant 39.0 h, with a standard error of 0.0%
      The compressor cools by 1.9 °C an hour
      Holdover is measured, starting from 5.5 °C
      Outage                                Predicted rise  Actual rise  Check          Measured
      2026-06-02 06:00 to 2026-06-03 02:00          7.6 °C       0.0 °C  inconclusive   still cold, 447 min
      2026-06-05 06:00 to 2026-06-05 07:00          0.5 °C       1.5 °C  warmed faster  warmed, 21 min

      Rusizi-3
      Fitted to 7 days from 2026-06-01 to 2026-06-07
      Time constant 39.0 h, with a standard error of 0.1%
      The compressor cools by 1.9 °C an hour
      Holdover is measured, starting from 5.5 °C
      Outage                                Predicted rise  Actual rise  Check          Measured
      2026-06-02 06:00 to 2026-06-03 02:00          7.6 °C       0.0 °C  inconclusive   still cold, 446 min
      2026-06-04 06:00 to 2026-06-04 08:30          1.0 °C       1.2 °C  matched
      2026-06-06 06:00 to 2026-06-06 19:00          5.4 °C       3.5 °C  stayed colder  warmed, 274 min

      Rusizi-2
      Fitted to 7 days from 2026-06-01 to 2026-06-07
      Time constant 39.0 h, with a standard error of 0.0%
      The compressor cools by 1.9 °C an hour
      Holdover is measured, starting from 5.5 °C
      Outage                                Predicted rise  Actual rise  Check          Measured
      2026-06-02 06:00 to 2026-06-03 02:00          7.6 °C       0.0 °C  inconclusive   still cold, 447 min
      2026-06-05 06:00 to 2026-06-05 07:00          0.5 °C       1.4 °C  warmed faster
      """,
  )
}

test "an outage from before a repair no longer withholds the holdover" with scenarios {
  outages = [
    Outage { day: 2, insides: rising(4.5, 0.55, 9) },
    Outage { day: 9, insides: rising(4.5, 0.24, 11) },
  ]
  fleet = [
    to_csv(
      "Huye-1",
      scripted_rows(outages, days: 11, leak_doubles_at: june(1), leak_mended_at: june(5) + 3h),
    ),
    csv_with_outage("Kirehe-1", rising(4.5, 0.3, 9)),
  ]
  expect_report(
    fleet,
    "--repaired 'Huye-1=2026-06-05 10:00'",
    """
      Cautious holdover in a 35 °C room, until the inside passes 8 °C
      Rank  Unit      Minutes    Holdover  Fitted up to  Outage checks
         1  Kirehe-1      145  2 h 25 min  2026-06-07    1 matched
         2  Huye-1        182  3 h 02 min  2026-06-11    1 matched

      Judged only since a repair
      Huye-1  2026-06-05 10:00
      """,
  )
}

test "a repaired unit with no outage since, too few days or no rows gets no holdover"
    with scenarios {
  insides = rising(4.5, 0.24, 11)
  fleet = [
    to_csv("Huye-1", scripted_rows([Outage { day: 2, insides }], days: 8)),
    to_csv("Ngoma-1", scripted_rows([Outage { day: 6, insides }])),
    to_csv("Rusizi-1", scripted_rows([Outage { day: 3, insides }], days: 6)),
    to_csv("Musanze-1", scripted_rows([], days: 6)),
  ]
  expect_report(
    fleet,
    "--repaired 'Rusizi-1=2026-06-20 08:00' --repaired 'Ngoma-1=2026-06-04 09:00' "
      + "--repaired 'Huye-1=2026-06-03 09:00'",
    """
      No holdover promised (these may warm up sooner than any ranked unit)
      Huye-1     no recorded outage since its repair
      Musanze-1  no recorded outage
      Ngoma-1    fewer than 5 days of usable routine readings
      Rusizi-1   no recorded outage since its repair

      Judged only since a repair
      Huye-1    2026-06-03 09:00
      Ngoma-1   2026-06-04 09:00
      Rusizi-1  2026-06-20 08:00
      """,
  )
}

test "a repaired unit is measured from its repair, which may be a date alone" with scenarios {
  slow: List<Celsius> = [
    4.5, 4.52, 4.55, 4.56, 4.6, 4.61, 4.65, 4.66, 4.7, 4.72, 4.75, 4.77, 4.8, 4.81, 4.85, 4.87, 4.9,
  ]
  outages = [Outage { day: 2, insides: rising(4.5, 0.55, 9) }, Outage { day: 8, insides: slow }]
  fleet = [
    to_csv(
      "Gicumbi-1",
      scripted_rows(outages, days: 10, leak_doubles_at: june(1), leak_mended_at: june(4) + 2h),
    ),
  ]
  expect_report(
    fleet,
    "--measured --details --repaired Gicumbi-1=2026-06-04",
    """
      Cautious holdover in a 35 °C room, until the inside passes 8 °C
      Rank  Unit       Minutes    Holdover  Basis                  Fitted up to  Outage checks
         1  Gicumbi-1      154  2 h 34 min  still cold 2026-06-08  2026-06-10    1 inconclusive

      Judged only since a repair
      Gicumbi-1  2026-06-04 00:00

      Gicumbi-1
      Fitted to 7 days from 2026-06-04 to 2026-06-10
      Time constant 38.8 h, with a standard error of 0.5%
      The compressor cools by 1.9 °C an hour
      Holdover is measured, starting from 5.5 °C
      Outage                                Predicted rise  Actual rise  Check         Measured
      2026-06-08 06:00 to 2026-06-08 14:00          3.6 °C       0.4 °C  inconclusive  still cold, 154 min
      """,
  )
}

test "an outage that's under way counts from the later of two repairs" with scenarios {
  outages = [
    Outage { day: 1, insides: rising(4.5, 0.55, 9) },
    Outage { day: 3, insides: rising(4.5, 0.24, 13) },
  ]
  fleet = [to_csv("Huye-1", scripted_rows(outages, days: 9))]
  expect_report(
    fleet,
    "--details --repaired Huye-1=2026-06-03T05:00:00Z --repaired 'Huye-1=2026-06-01 02:00'",
    """
      Cautious holdover in a 35 °C room, until the inside passes 8 °C
      Rank  Unit    Minutes    Holdover  Fitted up to  Outage checks
         1  Huye-1      177  2 h 57 min  2026-06-09    1 matched

      Judged only since a repair
      Huye-1  2026-06-03 07:00

      Huye-1
      Fitted to 7 days from 2026-06-03 to 2026-06-09
      Time constant 39.0 h, with a standard error of 0.1%
      The compressor cools by 1.9 °C an hour
      Holdover assumes a time constant of 33.4 h, starting from 5.5 °C
      Outage                                Predicted rise  Actual rise  Check
      2026-06-03 07:00 to 2026-06-03 12:00          2.3 °C       2.4 °C  matched
      """,
  )
}

test "no fault or insulation flag comes from before a repair" with scenarios {
  outages = [Outage { day: 9, insides: rising(4.5, 0.47, 7) }]
  rows = scripted_rows(outages, days: 12, leak_doubles_at: june(7) - 30m)
  fleet = [to_csv("Kirehe-1", without(rows, :inside, time => time == june(2) + 1h))]
  with_tool(() => {
    write_file("log.csv", header + fleet[0])
    before = run_command("log.csv").stdout
    expect before.contains("Kirehe-1  leaks") and before.contains("Kirehe-1  missing")
  })

  expect_report(
    fleet,
    "--repaired 'Kirehe-1=2026-06-07 12:00'",
    """
      Cautious holdover in a 35 °C room, until the inside passes 8 °C
      Rank  Unit      Minutes    Holdover  Fitted up to  Outage checks
         1  Kirehe-1       91  1 h 31 min  2026-06-12    1 matched

      Judged only since a repair
      Kirehe-1  2026-06-07 12:00
      """,
  )
}

test "repairs are listed after the faults, in the ranking's order" with scenarios {
  fleet = [
    to_csv("A", scripted_rows([])),
    csv_with_outage("B", rising(4.5, 0.24, 11)),
    csv_with_outage("C=1", rising(4.5, 0.3, 9)),
    "A,2026-06-02 10:01,,24,off,closed\n",
  ]
  options = "--repaired A=2026-06-02 --repaired B=2026-05-01 --repaired C=1=2026-05-01T10:00:59"
  with_tool(() => {
    write_file("log.csv", header + fleet.join(""))
    expect run_command("log.csv {options}").stdout.ends_with("""
      Sensor faults
      A  missing or impossible values in 1 row from 2026-06-02 10:01 to 2026-06-02 10:01

      Judged only since a repair
      C=1  2026-05-01 10:00
      B    2026-05-01 00:00
      A    2026-06-02 00:00

      """)
  })
}

test "a wrong repair exits with 2, and a repair excuses no bad line" with scenarios {
  log = header
    + "Huye-1,2026-06-01 09:00,4.6,24.1,off,closed\nHuye-1,2026-06-01 09:10,4.7,24.2,off,closed\n"
  with_tool(() => {
    write_file("log.csv", log)
    expect run_command("log.csv --repaired Huye-2=2026-06-01")
      == refusal(2, "the repaired unit \"Huye-2\" isn't in the logs")
    unread = run_command("log.csv --repaired Huye-1=2026-06-31")
    expect unread.exit_code == 2
      and unread.stdout.is_empty()
      and unread.stderr.contains("--repaired")

    later = "Huye-1,2026-06-02 09:00,4.6,24.1,off,closed\n"
    write_file("log.csv", log + "Huye-1,2026-06-01 09:00,5.6,24.1,off,closed\n" + later)
    expect run_command("log.csv --repaired Huye-1=2026-06-02")
      == refusal(1, "Huye-1 has two different readings for 2026-06-01 09:00")
    write_file("log.csv", log + "Huye-1,2026-06-01 09:20,4.6,24.1,off,ajar\n" + later)
    expect run_command("log.csv --repaired Huye-1=2026-06-02")
      == refusal(1, "log.csv: line 4: door must be open or closed")
  })
}

test "a seal that failed the night after the outage isn't measured as sound" with scenarios {
  // It would last 106 minutes.
  failed = Fridge {
    ..finely_logged_fridge("Failed", days: 16, time_constant: 60.0, outage_hours: 12),
    outages: [(32, 12)],
    seal_fails_at_hour: 48,
    seal_leak_factor: 3.0,
    inside_step: 0.01,
  }

  expect_report(
    [failed.csv()],
    "--measured",
    """
      Cautious holdover in a 35 °C room, until the inside passes 8 °C
      Rank  Unit    Minutes    Holdover  Basis  Fitted up to  Outage checks
         1  Failed       96  1 h 36 min  model  2026-03-16    1 stayed colder
      """,
  )
}

test "an outage with no usable day up to it is scaled from the first one after" with scenarios {
  outages = [Outage { day: 2, insides: rising(4.5, 0.1, 40) }]
  rows = scripted_rows(outages, days: 12, leak_doubles_at: june(5) - 30m)
  expect_report(
    [to_csv("Refitted", rows)],
    "--measured --details --repaired 'Refitted=2026-06-02 06:00'",
    """
      Cautious holdover in a 35 °C room, until the inside passes 8 °C
      Rank  Unit      Minutes    Holdover  Basis              Fitted up to  Outage checks
         1  Refitted      143  2 h 23 min  warmed 2026-06-02  2026-06-12    1 stayed colder

      Judged only since a repair
      Refitted  2026-06-02 06:00

      Refitted
      Fitted to 10 days from 2026-06-03 to 2026-06-12
      Time constant 22.0 h, with a standard error of 8.1%
      The compressor cools by 2.3 °C an hour
      Holdover is measured, starting from 5.5 °C
      Outage                                Predicted rise  Actual rise  Check          Measured
      2026-06-02 06:00 to 2026-06-03 01:30         11.5 °C       3.9 °C  stayed colder  warmed, 143 min
      """,
  )
}

test "a unit's rows may be spread over several files, in any order and with repeats"
    with scenarios {
  text = Fridge {}.csv()
  lines = text.lines()
  with_tool(() => {
    write_file("all.csv", header + text)
    write_file("early.csv", "\u{feff}" + header + lines[..2000].reversed().join("\r\n"))
    write_file("late.csv", header + lines[1000..].join("\n"))
    expect run_command("all.csv").stdout.contains("1 matched")
    expect run_command("late.csv early.csv --details") == run_command("all.csv --details")
  })
}

test "a unit's name can't send codes to the terminal" with scenarios {
  with_tool(() => {
    write_file("a.csv", header + Fridge { unit: "A\u{1b}[2J" }.csv())
    result = run_command("a.csv --details")
    expect result.exit_code == 0 and not result.stdout.contains("\u{1b}")
  })
}

test "a bad log is refused with its place, and nothing is printed" with scenarios {
  with_tool(() => {
    write_file("bad.csv", header + "\nA,2026-03-01 10:10,4,25,on,ajar\n")
    expect run_command("one.csv bad.csv")
      == refusal(1, "bad.csv: line 3: door must be open or closed")
    write_file("bad.csv", "unit,time\nA,2026-03-01 10:10\n")
    expect run_command("bad.csv") == refusal(1, "bad.csv: line 2: the header has no column door")
    write_file("bad.csv", header + "A,2026-03-01 10:00,5,25,on,closed\n")
    expect run_command("one.csv bad.csv")
      == refusal(1, "A has two different readings for 2026-03-01 10:00")
    write_file("bad.csv", header)
    expect run_command("bad.csv") == refusal(1, "the logs have no rows")
  })
}

test "a download that failed isn't passed over in silence" with scenarios {
  with_tool(() => {
    write_file("bad.csv", each("", "<html>404 Not Found</html>\n"))
    expect run_command("one.csv bad.csv") == refusal(1, "bad.csv: the header has no column unit")
  })
}

type Column = unit | time | inside_c | room_c | compressor | door | note

test "a file with no rows is accepted just if its header has every column" (left_out: List<Column>)
    with scenarios {
  set_time_limit(120s)
  columns = Column.all.filter(column => not left_out.has(column))
  is_log = left_out.all(column => column == :note)
  with_tool(() => {
    write_file("a.csv", columns.map(column => column.name).join(",") + each("", "\n", "\r\n\r\n"))
    result = run_command(each("one.csv a.csv", "a.csv one.csv"))
    expect result.exit_code == if is_log { 0 } else { 1 }
    expect result.stdout.is_empty() == not is_log
  })
}

test "a missing file or a wrong command line exits with 2" with scenarios {
  with_tool(() => {
    expect run_command("x") == refusal(2, "\"x\": no such file or folder")
    expect run_command("").exit_code == 2
    expect run_command("one.csv --hot-day {each("8", "71", "warm")}").exit_code == 2
    expect run_command("--help").stdout.contains("usage")
  })
}

test "a reader that goes away ends the tool with 141" with scenarios {
  with_tool(() => {
    process = start_command("one.csv")
    process.close_output()
    expect process.wait_for_exit(1m) == 141
  })
}
