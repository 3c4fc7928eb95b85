// These tests run the real main on a simulated machine.
import server/scenarios { CommandResult, run_command, start_command, write_file }

const header = "unit,time,inside_c,room_c,compressor,door\n"

fn with_tool(scene: fn()) {
  log = header + "A,2026-03-01 10:00,4,25,on,closed\n"
  scenarios.run(main, autostart: false, files: [("one.csv", log)], scene)
}

fn refusal(exit_code: u8, message: Str) -> CommandResult {
  CommandResult { exit_code, stderr: "holdover: {message}\n" }
}

test "a unit's rows may be spread over several files" with scenarios {
  with_tool(() => {
    write_file("two.csv", "\u{feff}{header}A,2026-03-01 10:10,4,25,on,closed\r\n")
    expect run_command("one.csv two.csv") == CommandResult { stdout: "A: 2 readings\n" }
  })
}

test "a bad log is refused with its place, and nothing is printed" with scenarios {
  with_tool(() => {
    write_file("bad.csv", header + "\nA,2026-03-01 10:10,4,25,on,ajar\n")
    expect run_command("one.csv bad.csv")
      == refusal(1, "bad.csv: line 3: door must be open or closed")
    write_file("bad.csv", "unit,time\nA,2026-03-01 10:10\n")
    expect run_command("bad.csv") == refusal(1, "bad.csv: line 2: the header has no column door")
    write_file("bad.csv", header + "A,2026-03-01 10:00,5,25,on,closed\n")
    expect run_command("one.csv bad.csv")
      == refusal(1, "A has two different readings for 2026-03-01 10:00")
    write_file("bad.csv", header)
    expect run_command("bad.csv") == refusal(1, "the logs have no rows")
  })
}

test "a missing file or a wrong command line exits with 2" with scenarios {
  with_tool(() => {
    expect run_command("x") == refusal(2, "\"x\": no such file or folder")
    expect run_command("").exit_code == 2
    expect run_command("--help").stdout.contains("usage")
  })
}

test "a reader that goes away ends the tool with 141" with scenarios {
  with_tool(() => {
    process = start_command("one.csv")
    process.close_output()
    expect process.wait_for_exit(1m) == 141
  })
}
