// Reads CSV logs a line at a time. A file may hold many units, and a unit may be in many files.
import csv
import unicode
import ./local_time
import ./logs { Celsius, Compressor, Door, DoorMark, Log, Reading, Row, Rows }

// Says what's wrong with a line.
pub data BadLine { message: Text }

// Every unit's rows, from all the files so far.
pub type Fleet { rows_by_unit: Map<Text, Rows> }

pub fn Fleet.new() -> Fleet { Fleet { rows_by_unit: Map() } }

pub fn Fleet.into_logs(take self) -> List<Log> {
  // Each unit that was read gets one log, with all of its rows.
  claim if succeeds {
    result.size == (old @rows_by_unit).size and every unit, rows in old @rows_by_unit {
      any log in result { log.unit == unit and log.has_exactly(rows) }
    }
  }

  var all_logs = List<Log>()
  for unit, rows in take @rows_by_unit { all_logs.push(Log(unit, rows)) }
  all_logs
}

// Adds the next line of the file that `file` is reading.
pub fn Fleet.add_line(edit self, edit file: csv.LineReader, line: [u8]) {
  match file.add_line(line) {
    :row => @add_row(file)
    :invalid(kind) => fail BadLine { message: "{kind.message()}" }
    // No cell has a line break, and a stray quote mustn't swallow the rows that follow it.
    :need_input => if file.is_mid_row() { fail BadLine { message: "a quote isn't closed" } }
  }
}

// Call this at the end of a file. One with no rows could otherwise be anything, or be empty.
pub fn check_header(file: csv.LineReader) {
  for column in ["unit", "time", "inside_c", "room_c", "compressor", "door"] {
    if not file.names.has(column) { fail missing_column(column) }
  }
}

fn missing_column(column: Str) -> BadLine {
  BadLine { message: "the header has no column {column}" }
}

fn Fleet.add_row(edit self, row: csv.LineReader) {
  unit = cell(row, "unit")
  if unit.is_empty() { fail BadLine { message: "the unit has no name" } }
  time = local_time.parse(cell(row, "time"))
    else fail BadLine { message: "time must be like 2026-03-01 14:05" }
  door = Door.from_name(cell(row, "door").lower_ascii())
    else fail BadLine { message: "door must be open or closed" }
  inside_text = cell(row, "inside_c")
  room_text = cell(row, "room_c")
  compressor_text = cell(row, "compressor")
  values = (parse_celsius(inside_text), parse_celsius(room_text), parse_compressor(compressor_text))
  is_door_event = inside_text.is_empty() and room_text.is_empty() and compressor_text.is_empty()

  // The door's state counts even if the rest of its row is unusable.
  edit rows = @rows_by_unit.get_or_insert(unit, Rows {})
  rows.door_marks.push(DoorMark { time, door })
  if values is (some(inside), some(room), some(compressor)) {
    rows.readings.push(Reading { time, inside, room, compressor })
  } else if not is_door_event {
    rows.unusable.push(Row { time, inside: values.0, room: values.1, compressor: values.2 })
  }
}

fn cell(row: csv.LineReader, column: Str) -> Str {
  unicode.trim(row.get(column) else fail missing_column(column))
}

// Returns none for a blank cell or an impossible temperature.
fn parse_celsius(text: Str) -> Celsius? {
  if text.is_empty() { return none }
  number = text.to_float() else fail BadLine { message: "a temperature must be a number, like 4.5" }
  Celsius.of(try logs.Hundredths.from_float(number, :half_even))
}

// Returns none for a blank cell.
fn parse_compressor(text: Str) -> Compressor? {
  if text.is_empty() { return none }
  Compressor.from_name(text.lower_ascii())
    else fail BadLine { message: "compressor must be on, off or outage" }
}
