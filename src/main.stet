// The command line: reads the logs, and prints the report. No other module uses a port.
import cli
import csv
import io
import system
import ./holdover
import ./log_files { BadLine, Fleet }
import ./logs
import ./repairs { Repair }
import ./report
import ./units

// Estimates how long each vaccine refrigerator would stay cold in a power cut.
data Options {
  files: Files,  // CSV logs with the columns unit, time, inside_c, room_c, compressor and door
  hot_day: holdover.HotRoom = 35,  // the room's temperature on a hot day, in °C
  measured: Bool,  // use the holdover that a unit's outages showed, if the model's is shorter
  repaired: List<Repair>,  // judge a unit only from this time or date on
  details: Bool,  // also show each unit's model and outage checks
}

type Files = List<cli.File> where it.size > 0

Options is cli.Cli {
  files as "LOG", hot_day as "--hot-day CELSIUS", repaired as "--repaired UNIT=TIME"
}

// The ways that a run can fail. Each one holds the message for the user.
type Failure = bad_log(Text) | read_failed(Text)

fn read_file(edit fleet: Fleet, file: cli.File) {
  var rows = csv.named_line_reader(','), line_number = 0
  io.reader(file.path()).each_line(line => {
    line_number += 1
    fleet.add_line(edit rows, line)
  }) catch e {
    match e {
      BadLine(bad) => fail Failure.bad_log("{file.path()}: line {line_number}: {bad.message}")
      io.Error(reason) => fail Failure.read_failed("{reason}")
    }
  }

  log_files.check_header(rows) catch bad { fail Failure.bad_log("{file.path()}: {bad.message}") }
}

fn read_logs(files: [cli.File]) -> List<logs.Log> {
  var fleet = Fleet()
  for file in files { read_file(edit fleet, file) }
  all_logs = fleet.into_logs() catch conflict { fail Failure.bad_log(conflict.message()) }
  if all_logs.is_empty() { fail Failure.bad_log("the logs have no rows") }
  all_logs
}

fn report_error(exit_code: u8, message: Str) -> u8 {
  io.report(exit_code, "holdover: {system.unquoted_line(message)}")
}

fn main() -> u8 {
  options = cli.read<Options>("holdover") catch e { return cli.report(e) }
  var all_logs = read_logs(options.files) catch failure {
    return match failure {
      :bad_log(message) => report_error(1, message)
      :read_failed(message) => report_error(2, message)
    }
  }

  repairs.mark(edit all_logs, options.repaired) catch unknown {
    return report_error(2, "the repaired unit \"{unknown.unit}\" isn't in the logs")
  }

  ranked = units.rank(all_logs, options.hot_day, options.measured)
  var text = report.summary(ranked, options.hot_day, options.measured)
  if options.details {
    text += ranked.map(one => report.details(one, options.measured)).join("")
  }

  Console.print(text.trim_end())
  0
}
