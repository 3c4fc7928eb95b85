// These tests run the real main on a simulated machine. They cover its files, its options and its
// exit codes. Each rule's own tests are in rules/.
import server/scenarios { CommandResult, run_command, start_command, write_file }
import ./testing/csv_lines { header, to_csv }
import ./testing/edits { with_signal }
import ./testing/hand_made { sound_rows }
import ./testing/simulated { Fridge }
import ./testing/times { hour }

type Column = unit | time | inside_c | room_c | compressor | door | note

// Runs `scene` on a machine that has the tool, and a log of one row in one.csv.
pub fn with_tool(scene: fn()) {
  log = header + "A,2026-03-01 10:00,4,25,on,closed\n"
  scenarios.run(main, autostart: false, files: [("one.csv", log)], scene)
}

pub fn refusal(exit_code: u8, message: Str) -> CommandResult {
  CommandResult { exit_code, stderr: "holdover: {message}\n" }
}

fn printed(text: Str) -> CommandResult { CommandResult { stdout: "{text}\n" } }

// Runs the tool on one file that has these units' lines, and expects just this report.
pub fn expect_report(fleet: [Text], options: Str, report: Str) {
  with_tool(() => {
    write_file("log.csv", header + fleet.join(""))
    expect run_command("log.csv {options}") == printed(report)
  })
}

test "the report ranks the units, and lists refusals and faults" with scenarios {
  stuck = with_signal(Fridge {}.rows(), :inside(6.5), hour(470), hour(480))
  fleet = [
    Fridge { unit: "Huye", time_constant: 80.0, outages: [(240, 8), (290, 1)] }.csv(),
    Fridge { unit: "Kirehe", time_constant: 20.0 }.csv(),
    Fridge { unit: "Musanze", outages: [] }.csv(),
    to_csv("Rubavu", stuck),
    "Huye,2026-03-02 10:01,-127,25,off,closed\n",
  ]
  expect_report(
    fleet,
    "",
    """
      Cautious holdover in a 35 °C room, until the inside passes 8 °C
      Rank  Unit    Minutes    Holdover  Fitted up to  Outage checks
         1  Kirehe       92  1 h 32 min  2026-03-20    1 matched
         2  Huye        376  6 h 16 min  2026-03-20    1 matched, 1 inconclusive

      No holdover promised (these may warm up sooner than any ranked unit)
      Musanze  no recorded outage
      Rubavu   a sensor is still stuck

      Sensor faults
      Huye    missing or impossible values in 1 row from 2026-03-02 10:01 to 2026-03-02 10:01
      Rubavu  inside sensor stuck at 6.5 °C from 2026-03-20 14:00 to 2026-03-20 23:50, and still is
      """,
  )
}

test "the hot day can be changed, and the details show the model" with scenarios {
  expect_report(
    [Fridge {}.csv()],
    "--hot-day 43 --details",
    """
      Cautious holdover in a 43 °C room, until the inside passes 8 °C
      Rank  Unit  Minutes    Holdover  Fitted up to  Outage checks
         1  A         138  2 h 18 min  2026-03-20    1 matched

      A
      Fitted to 14 days from 2026-03-07 to 2026-03-20
      Time constant 39.9 h, with a standard error of 0.6%
      The compressor cools by 4.0 °C an hour
      Holdover assumes a time constant of 34.9 h, starting from 5.6 °C
      Outage                                Predicted rise  Actual rise  Check
      2026-03-11 00:00 to 2026-03-11 05:50          2.9 °C       3.0 °C  matched
      """,
  )
}

test "a unit's rows may be spread over several files, in any order and with repeats"
    with scenarios {
  text = Fridge {}.csv()
  lines = text.lines()
  with_tool(() => {
    write_file("all.csv", header + text)
    write_file("early.csv", "\u{feff}" + header + lines[..2000].reversed().join("\r\n"))
    write_file("late.csv", header + lines[1000..].join("\n"))
    expect run_command("all.csv").stdout.contains("1 matched")
    expect run_command("late.csv early.csv --details") == run_command("all.csv --details")
  })
}

test "files that overlap may differ in their columns, case, line ends and time zone"
    with scenarios {
  rows = sound_rows()
  early = [header.trim_end()] + to_csv("Huye-1", rows).lines()[..200].reversed()
  var late = "door,compressor,note,room_c,inside_c,time,unit\n"
  for one in rows.readings[150..] {
    state = one.compressor.name.upper_ascii()
    late.add("CLOSED,{state},\"seen, fine\",{one.room},{one.inside},{one.time},Huye-1\n")
  }

  with_tool(() => {
    write_file("early.csv", "\u{feff}" + early.join("\r\n") + "\r\n")
    write_file("late.csv", late)
    expect run_command("late.csv early.csv --details") == printed("""
      Cautious holdover in a 35 °C room, until the inside passes 8 °C
      Rank  Unit    Minutes    Holdover  Fitted up to  Outage checks
         1  Huye-1      182  3 h 02 min  2026-06-07    1 matched

      Huye-1
      Fitted to 7 days from 2026-06-01 to 2026-06-07
      Time constant 39.0 h, with a standard error of 0.1%
      The compressor cools by 1.9 °C an hour
      Holdover assumes a time constant of 34.3 h, starting from 5.5 °C
      Outage                                Predicted rise  Actual rise  Check
      2026-06-02 06:00 to 2026-06-02 11:00          2.3 °C       2.4 °C  matched
      """)
  })
}

test "a unit's name can't send codes to the terminal" with scenarios {
  with_tool(() => {
    write_file("a.csv", header + Fridge { unit: "A\u{1b}[2J" }.csv())
    result = run_command("a.csv --details")
    expect result.exit_code == 0 and not result.stdout.contains("\u{1b}")
  })
}

test "a bad log is refused with its place, and nothing is printed" with scenarios {
  with_tool(() => {
    write_file("bad.csv", header + "\nA,2026-03-01 10:10,4,25,on,ajar\n")
    expect run_command("one.csv bad.csv")
      == refusal(1, "bad.csv: line 3: door must be open or closed")
    write_file("bad.csv", "unit,time\nA,2026-03-01 10:10\n")
    expect run_command("bad.csv") == refusal(1, "bad.csv: line 2: the header has no column door")
    write_file("bad.csv", header + "A,2026-03-01 10:00,5,25,on,closed\n")
    expect run_command("one.csv bad.csv")
      == refusal(1, "A has two different readings for 2026-03-01 10:00")
    write_file("bad.csv", header)
    expect run_command("bad.csv") == refusal(1, "the logs have no rows")
  })
}

test "a compressor's state that's unknown is refused, and the file that has it is named"
    with scenarios {
  lines =
    "Huye-1,2026-06-01 09:10,4.7,24.1,off,closed\nHuye-1,2026-06-01 09:20,4.8,24.1,idle,closed\n"
  with_tool(() => {
    write_file("one.csv", header + "Huye-1,2026-06-01 09:00,4.6,24.1,off,closed\n")
    write_file("two.csv", header + lines)
    expect run_command("one.csv two.csv")
      == refusal(1, "two.csv: line 3: compressor must be on, off or outage")
  })
}

test "a download that failed isn't passed over in silence" with scenarios {
  with_tool(() => {
    write_file("bad.csv", each("", "<html>404 Not Found</html>\n"))
    expect run_command("one.csv bad.csv") == refusal(1, "bad.csv: the header has no column unit")
  })
}

test "a file with no rows is accepted just if its header has every column" (left_out: List<Column>)
    with scenarios {
  set_time_limit(120s)
  columns = Column.all.filter(column => not left_out.has(column))
  is_log = left_out.all(column => column == :note)
  with_tool(() => {
    write_file("a.csv", columns.map(column => column.name).join(",") + each("", "\n", "\r\n\r\n"))
    result = run_command(each("one.csv a.csv", "a.csv one.csv"))
    expect result.exit_code == if is_log { 0 } else { 1 }
    expect result.stdout.is_empty() == not is_log
  })
}

test "a missing file or a wrong command line exits with 2" with scenarios {
  with_tool(() => {
    expect run_command("x") == refusal(2, "\"x\": no such file or folder")
    expect run_command("").exit_code == 2
    expect run_command("one.csv --hot-day {each("8", "71", "warm")}").exit_code == 2
    expect run_command("--help").stdout.contains("usage")
  })
}

test "a reader that goes away ends the tool with 141" with scenarios {
  with_tool(() => {
    process = start_command("one.csv")
    process.close_output()
    expect process.wait_for_exit(1m) == 141
  })
}
