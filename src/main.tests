// These tests run the real main on a simulated machine.
import server/scenarios { CommandResult, run_command, start_command, write_file }
import ./logs { Celsius }
import ./testing/csv_lines { header, to_csv }
import ./testing/edits { with_signal, without }
import ./testing/hand_made { Outage, csv_with_outage, rising, scripted_rows }
import ./testing/simulated { Fridge }
import ./testing/times { hour, june }

pub fn with_tool(scene: fn()) {
  log = header + "A,2026-03-01 10:00,4,25,on,closed\n"
  scenarios.run(main, autostart: false, files: [("one.csv", log)], scene)
}

pub fn refusal(exit_code: u8, message: Str) -> CommandResult {
  CommandResult { exit_code, stderr: "holdover: {message}\n" }
}

// Runs the tool on one file that has these units' lines, and expects just this report.
pub fn expect_report(fleet: [Text], options: Str, report: Str) {
  with_tool(() => {
    write_file("log.csv", header + fleet.join(""))
    expect run_command("log.csv {options}") == CommandResult { stdout: "{report}\n" }
  })
}

test "the report ranks the units, and lists refusals and faults" with scenarios {
  stuck = with_signal(Fridge {}.rows(), :inside(6.5), hour(470), hour(480))
  fleet = [
    Fridge { unit: "Huye", time_constant: 80.0, outages: [(240, 8), (290, 1)] }.csv(),
    Fridge { unit: "Kirehe", time_constant: 20.0 }.csv(),
    Fridge { unit: "Musanze", outages: [] }.csv(),
    to_csv("Rubavu", stuck),
    "Huye,2026-03-02 10:01,-127,25,off,closed\n",
  ]
  expect_report(
    fleet,
    "",
    """
      Cautious holdover in a 35 °C room, until the inside passes 8 °C
      Rank  Unit    Minutes    Holdover  Fitted up to  Outage checks
         1  Kirehe       92  1 h 32 min  2026-03-20    1 matched
         2  Huye        376  6 h 16 min  2026-03-20    1 matched, 1 inconclusive

      No holdover promised (these may warm up sooner than any ranked unit)
      Musanze  no recorded outage
      Rubavu   a sensor is still stuck

      Sensor faults
      Huye    missing or impossible values in 1 row from 2026-03-02 10:01 to 2026-03-02 10:01
      Rubavu  inside sensor stuck at 6.5 °C from 2026-03-20 14:00 to 2026-03-20 23:50, and still is
      """,
  )
}

test "the hot day can be changed, and the details show the model" with scenarios {
  expect_report(
    [Fridge {}.csv()],
    "--hot-day 43 --details",
    """
      Cautious holdover in a 43 °C room, until the inside passes 8 °C
      Rank  Unit  Minutes    Holdover  Fitted up to  Outage checks
         1  A         138  2 h 18 min  2026-03-20    1 matched

      A
      Fitted to 14 days from 2026-03-07 to 2026-03-20
      Time constant 39.9 h, with a standard error of 0.6%
      The compressor cools by 4.0 °C an hour
      Holdover assumes a time constant of 34.9 h, starting from 5.6 °C
      Outage                                Predicted rise  Actual rise  Check
      2026-03-11 00:00 to 2026-03-11 05:50          2.9 °C       3.0 °C  matched
      """,
  )
}

test "an outage from before a repair no longer withholds the holdover" with scenarios {
  outages = [
    Outage { day: 2, insides: rising(4.5, 0.55, 9) },
    Outage { day: 9, insides: rising(4.5, 0.24, 11) },
  ]
  fleet = [
    to_csv(
      "Huye-1",
      scripted_rows(outages, days: 11, leak_doubles_at: june(1), leak_mended_at: june(5) + 3h),
    ),
    csv_with_outage("Kirehe-1", rising(4.5, 0.3, 9)),
  ]
  expect_report(
    fleet,
    "--repaired 'Huye-1=2026-06-05 10:00'",
    """
      Cautious holdover in a 35 °C room, until the inside passes 8 °C
      Rank  Unit      Minutes    Holdover  Fitted up to  Outage checks
         1  Kirehe-1      145  2 h 25 min  2026-06-07    1 matched
         2  Huye-1        182  3 h 02 min  2026-06-11    1 matched

      Judged only since a repair
      Huye-1  2026-06-05 10:00
      """,
  )
}

test "a repaired unit with no outage since, too few days or no rows gets no holdover"
    with scenarios {
  insides = rising(4.5, 0.24, 11)
  fleet = [
    to_csv("Huye-1", scripted_rows([Outage { day: 2, insides }], days: 8)),
    to_csv("Ngoma-1", scripted_rows([Outage { day: 6, insides }])),
    to_csv("Rusizi-1", scripted_rows([Outage { day: 3, insides }], days: 6)),
    to_csv("Musanze-1", scripted_rows([], days: 6)),
  ]
  expect_report(
    fleet,
    "--repaired 'Rusizi-1=2026-06-20 08:00' --repaired 'Ngoma-1=2026-06-04 09:00' "
      + "--repaired 'Huye-1=2026-06-03 09:00'",
    """
      No holdover promised (these may warm up sooner than any ranked unit)
      Huye-1     no recorded outage since its repair
      Musanze-1  no recorded outage
      Ngoma-1    fewer than 5 days of usable routine readings
      Rusizi-1   no recorded outage since its repair

      Judged only since a repair
      Huye-1    2026-06-03 09:00
      Ngoma-1   2026-06-04 09:00
      Rusizi-1  2026-06-20 08:00
      """,
  )
}

test "a repaired unit is measured from its repair, which may be a date alone" with scenarios {
  slow: List<Celsius> = [
    4.5, 4.52, 4.55, 4.56, 4.6, 4.61, 4.65, 4.66, 4.7, 4.72, 4.75, 4.77, 4.8, 4.81, 4.85, 4.87, 4.9,
  ]
  outages = [Outage { day: 2, insides: rising(4.5, 0.55, 9) }, Outage { day: 8, insides: slow }]
  fleet = [
    to_csv(
      "Gicumbi-1",
      scripted_rows(outages, days: 10, leak_doubles_at: june(1), leak_mended_at: june(4) + 2h),
    ),
  ]
  expect_report(
    fleet,
    "--measured --details --repaired Gicumbi-1=2026-06-04",
    """
      Cautious holdover in a 35 °C room, until the inside passes 8 °C
      Rank  Unit       Minutes    Holdover  Basis                  Fitted up to  Outage checks
         1  Gicumbi-1      154  2 h 34 min  still cold 2026-06-08  2026-06-10    1 inconclusive

      Judged only since a repair
      Gicumbi-1  2026-06-04 00:00

      Gicumbi-1
      Fitted to 7 days from 2026-06-04 to 2026-06-10
      Time constant 38.8 h, with a standard error of 0.5%
      The compressor cools by 1.9 °C an hour
      Holdover is measured, starting from 5.5 °C
      Outage                                Predicted rise  Actual rise  Check         Measured
      2026-06-08 06:00 to 2026-06-08 14:00          3.6 °C       0.4 °C  inconclusive  still cold, 154 min
      """,
  )
}

test "an outage that's under way counts from the later of two repairs" with scenarios {
  outages = [
    Outage { day: 1, insides: rising(4.5, 0.55, 9) },
    Outage { day: 3, insides: rising(4.5, 0.24, 13) },
  ]
  fleet = [to_csv("Huye-1", scripted_rows(outages, days: 9))]
  expect_report(
    fleet,
    "--details --repaired Huye-1=2026-06-03T05:00:00Z --repaired 'Huye-1=2026-06-01 02:00'",
    """
      Cautious holdover in a 35 °C room, until the inside passes 8 °C
      Rank  Unit    Minutes    Holdover  Fitted up to  Outage checks
         1  Huye-1      177  2 h 57 min  2026-06-09    1 matched

      Judged only since a repair
      Huye-1  2026-06-03 07:00

      Huye-1
      Fitted to 7 days from 2026-06-03 to 2026-06-09
      Time constant 39.0 h, with a standard error of 0.1%
      The compressor cools by 1.9 °C an hour
      Holdover assumes a time constant of 33.4 h, starting from 5.5 °C
      Outage                                Predicted rise  Actual rise  Check
      2026-06-03 07:00 to 2026-06-03 12:00          2.3 °C       2.4 °C  matched
      """,
  )
}

test "no fault or insulation flag comes from before a repair" with scenarios {
  outages = [Outage { day: 9, insides: rising(4.5, 0.47, 7) }]
  rows = scripted_rows(outages, days: 12, leak_doubles_at: june(7) - 30m)
  fleet = [to_csv("Kirehe-1", without(rows, :inside, time => time == june(2) + 1h))]
  with_tool(() => {
    write_file("log.csv", header + fleet[0])
    before = run_command("log.csv").stdout
    expect before.contains("Kirehe-1  leaks") and before.contains("Kirehe-1  missing")
  })

  expect_report(
    fleet,
    "--repaired 'Kirehe-1=2026-06-07 12:00'",
    """
      Cautious holdover in a 35 °C room, until the inside passes 8 °C
      Rank  Unit      Minutes    Holdover  Fitted up to  Outage checks
         1  Kirehe-1       91  1 h 31 min  2026-06-12    1 matched

      Judged only since a repair
      Kirehe-1  2026-06-07 12:00
      """,
  )
}

test "repairs are listed after the faults, in the ranking's order" with scenarios {
  fleet = [
    to_csv("A", scripted_rows([])),
    csv_with_outage("B", rising(4.5, 0.24, 11)),
    csv_with_outage("C=1", rising(4.5, 0.3, 9)),
    "A,2026-06-02 10:01,,24,off,closed\n",
  ]
  options = "--repaired A=2026-06-02 --repaired B=2026-05-01 --repaired C=1=2026-05-01T10:00:59"
  with_tool(() => {
    write_file("log.csv", header + fleet.join(""))
    expect run_command("log.csv {options}").stdout.ends_with("""
      Sensor faults
      A  missing or impossible values in 1 row from 2026-06-02 10:01 to 2026-06-02 10:01

      Judged only since a repair
      C=1  2026-05-01 10:00
      B    2026-05-01 00:00
      A    2026-06-02 00:00

      """)
  })
}

test "a wrong repair exits with 2, and a repair excuses no bad line" with scenarios {
  log = header
    + "Huye-1,2026-06-01 09:00,4.6,24.1,off,closed\nHuye-1,2026-06-01 09:10,4.7,24.2,off,closed\n"
  with_tool(() => {
    write_file("log.csv", log)
    expect run_command("log.csv --repaired Huye-2=2026-06-01")
      == refusal(2, "the repaired unit \"Huye-2\" isn't in the logs")
    unread = run_command("log.csv --repaired Huye-1=2026-06-31")
    expect unread.exit_code == 2
      and unread.stdout.is_empty()
      and unread.stderr.contains("--repaired")

    later = "Huye-1,2026-06-02 09:00,4.6,24.1,off,closed\n"
    write_file("log.csv", log + "Huye-1,2026-06-01 09:00,5.6,24.1,off,closed\n" + later)
    expect run_command("log.csv --repaired Huye-1=2026-06-02")
      == refusal(1, "Huye-1 has two different readings for 2026-06-01 09:00")
    write_file("log.csv", log + "Huye-1,2026-06-01 09:20,4.6,24.1,off,ajar\n" + later)
    expect run_command("log.csv --repaired Huye-1=2026-06-02")
      == refusal(1, "log.csv: line 4: door must be open or closed")
  })
}

test "a unit's rows may be spread over several files, in any order and with repeats"
    with scenarios {
  text = Fridge {}.csv()
  lines = text.lines()
  with_tool(() => {
    write_file("all.csv", header + text)
    write_file("early.csv", "\u{feff}" + header + lines[..2000].reversed().join("\r\n"))
    write_file("late.csv", header + lines[1000..].join("\n"))
    expect run_command("all.csv").stdout.contains("1 matched")
    expect run_command("late.csv early.csv --details") == run_command("all.csv --details")
  })
}

test "a unit's name can't send codes to the terminal" with scenarios {
  with_tool(() => {
    write_file("a.csv", header + Fridge { unit: "A\u{1b}[2J" }.csv())
    result = run_command("a.csv --details")
    expect result.exit_code == 0 and not result.stdout.contains("\u{1b}")
  })
}

test "a bad log is refused with its place, and nothing is printed" with scenarios {
  with_tool(() => {
    write_file("bad.csv", header + "\nA,2026-03-01 10:10,4,25,on,ajar\n")
    expect run_command("one.csv bad.csv")
      == refusal(1, "bad.csv: line 3: door must be open or closed")
    write_file("bad.csv", "unit,time\nA,2026-03-01 10:10\n")
    expect run_command("bad.csv") == refusal(1, "bad.csv: line 2: the header has no column door")
    write_file("bad.csv", header + "A,2026-03-01 10:00,5,25,on,closed\n")
    expect run_command("one.csv bad.csv")
      == refusal(1, "A has two different readings for 2026-03-01 10:00")
    write_file("bad.csv", header)
    expect run_command("bad.csv") == refusal(1, "the logs have no rows")
  })
}

test "a download that failed isn't passed over in silence" with scenarios {
  with_tool(() => {
    write_file("bad.csv", each("", "<html>404 Not Found</html>\n"))
    expect run_command("one.csv bad.csv") == refusal(1, "bad.csv: the header has no column unit")
  })
}

type Column = unit | time | inside_c | room_c | compressor | door | note

test "a file with no rows is accepted just if its header has every column" (left_out: List<Column>)
    with scenarios {
  set_time_limit(120s)
  columns = Column.all.filter(column => not left_out.has(column))
  is_log = left_out.all(column => column == :note)
  with_tool(() => {
    write_file("a.csv", columns.map(column => column.name).join(",") + each("", "\n", "\r\n\r\n"))
    result = run_command(each("one.csv a.csv", "a.csv one.csv"))
    expect result.exit_code == if is_log { 0 } else { 1 }
    expect result.stdout.is_empty() == not is_log
  })
}

test "a missing file or a wrong command line exits with 2" with scenarios {
  with_tool(() => {
    expect run_command("x") == refusal(2, "\"x\": no such file or folder")
    expect run_command("").exit_code == 2
    expect run_command("one.csv --hot-day {each("8", "71", "warm")}").exit_code == 2
    expect run_command("--help").stdout.contains("usage")
  })
}

test "a reader that goes away ends the tool with 141" with scenarios {
  with_tool(() => {
    process = start_command("one.csv")
    process.close_output()
    expect process.wait_for_exit(1m) == 141
  })
}
