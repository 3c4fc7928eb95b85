import tasks
import ./testing/csv_lines { header }

fn read_logs(text: [u8]) -> List<Log> {
  var fleet = Fleet(), file = csv.named_line_reader(',')
  for line in text.split('\n') { fleet.add_line(edit file, line) }
  fleet.into_logs()
}

fn at(clock: Str) -> Moment {
  local_time.parse("2026-03-01 {clock}") else panic("that's a time")
}

test "rows are grouped by unit and put in order, and a repeat counts once" {
  rows = """
    A,2026-03-01 10:10,4.0625,25,OFF,closed
    B,2026-03-01 10:00,5,25,outage,closed
    A,2026-03-01 10:00, -1.5 ,24.5,on,open
    A,2026-03-01T08:10:00Z,4.06,25.0,off,closed
    """
  found = read_logs(header + rows)
  expect found.map(log => log.unit) == ["A", "B"]
  expect found[0].readings == [
    Reading { time: at("10:00"), inside: -1.5, room: 24.5, compressor: :on },
    Reading { time: at("10:10"), inside: 4.06, room: 25, compressor: :off },
  ]
  expect found[0].door_marks.map(mark => mark.door) == [:open, :closed]
}

test "columns are found by name, and others are ignored" {
  found =
    read_logs("door,note,compressor,room_c,inside_c,time,unit\nopen,x,on,25,4,2026-03-01 10:00,A")
  expect found[0].readings == [Reading { time: at("10:00"), inside: 4, room: 25, compressor: :on }]
}

test "a door event needs no temperatures" {
  log = read_logs(header + "A,2026-03-01 10:03,,,,open")[0]
  expect log.door_marks == [DoorMark { time: at("10:03"), door: :open }]
  expect log.readings.is_empty() and log.unusable.is_empty()
}

test "a row with a missing or impossible value is no reading, but its door still counts" {
  whole = Row { time: at("10:03"), inside: 4, room: 25, compressor: :on }
  (values, kept) = each(
    (",25,on", Row { ..whole, inside: none }),
    ("4,,on", Row { ..whole, room: none }),
    ("4,25,", Row { ..whole, compressor: none }),
    ("-127,25,on", Row { ..whole, inside: none }),
    ("4,70.01,on", Row { ..whole, room: none }),
    ("1e300,25,on", Row { ..whole, inside: none }),
  )
  log = read_logs(header + "A,2026-03-01 10:03,{values},open")[0]
  expect log.readings.is_empty() and log.unusable == [kept]
  expect log.door_marks == [DoorMark { time: at("10:03"), door: :open }]
}

test "a line that makes no sense is refused" {
  (line, message) = each(
    (",2026-03-01 10:00,4,25,on,open", "the unit has no name"),
    ("A,yesterday,4,25,on,open", "time must be like 2026-03-01 14:05"),
    ("A,2026-03-01 10:00,NaN,25,on,open", "a temperature must be a number, like 4.5"),
    ("A,2026-03-01 10:00,4,25,1,open", "compressor must be on, off or outage"),
    ("A,2026-03-01 10:00,4,25,on,", "door must be open or closed"),
    ("\"A,2026-03-01 10:00,4,25,on,open", "a quote isn't closed"),
  )
  expect read_logs(header + line) fails BadLine { message }
}

test "two different readings for one time are refused" {
  rows = "A,2026-03-01 10:00,4,25,on,closed\nA,2026-03-01 10:00,5,25,on,closed"
  expect read_logs(header + rows) fails logs.Conflict { unit: "A", time: at("10:00") }
}

test "damaged input never crashes or hangs the reader" (position: u16, new_byte: u8?) {
  var input =
    concat([header, "\"A\",2026-03-01 10:00,4.5,25,on,open\nA,2026-03-01 10:01,,,,closed\n"])
  index = Int(position) % input.size
  if new_byte is some(byte) { input[index] = byte } else { input.truncate(index) }
  _ = tasks.isolated(
    limits: tasks.Limits { cpu: :total(1s), memory: 1 << 28 },
    () => read_logs(input).size catch _ { 0 },
  )
}

// With so few values, generated lines often share a unit or a time.
type Unit = a | b
type Minute = Int where 0 <= it <= 9
data Line { unit: Unit, minute: Minute, inside: Celsius?, has_others: Bool, door: Door }

fn Line.clock(self) -> Text { "10:0{@minute}" }

fn Line.csv(self) -> Text {
  inside = if @inside is some(value) { "{value}" } else { "" }
  others = if @has_others { "25,off" } else { "," }
  "{@unit},2026-03-01 {@clock()},{inside},{others},{@door}\n"
}

fn Line.is_whole(self) -> Bool { @inside is not none and @has_others }

test "every line reaches its own unit's log, whatever their order" (lines: List<Line>) {
  text = header + lines.map(line => line.csv()).join("")
  whole = lines.filter(line => line.is_whole())
  if whole.any(
    x => whole.any(y => (x.unit, x.minute) == (y.unit, y.minute) and x.inside != y.inside)
  ) {
    expect read_logs(text) fails logs.Conflict { .. }
    return
  }

  found = read_logs(text)
  expect found.size == Set.of(lines.map(line => line.unit)).size
  for line in lines {
    log = found.first_where(one => one.unit == line.unit.name) else panic("a unit was lost")
    time = at(line.clock())
    expect log.door_marks.has(DoorMark { time, door: line.door })
    if line.is_whole() {
      expect log.readings.any(reading => reading.time == time and reading.inside == line.inside)
    } else if line.inside is not none or line.has_others {
      expect log.unusable.any(row => row.time == time and row.inside == line.inside)
    }
  }

  backward = read_logs(header + (lines + lines).reversed().map(line => line.csv()).join(""))
  expect found.all(log => backward.has(log))
}
