import ./logs { Rows }
import ./testing/times { june }

test "a repair's time is written as in the logs, or is a date alone" {
  (written, time) = each(
    ("2026-06-05 10:00", june(5) + 10h),
    ("2026-06-05T10:00:30", june(5) + 10h + 30s),
    ("2026-06-05T08:00:00Z", june(5) + 10h),
    ("2026-06-05", june(5)),
  )
  unit = each("Huye-1", "a=b", " Huye 1 ")
  expect Repair.read("{unit}={written}") == Repair { unit, time }
}

test "a repair needs a unit and a real time" {
  text =
    each("", "A", "A=", "=2026-06-05", "2026-06-05", "A=2026-06-31", "A=2026-06-05 10", "A=5/6")
  expect Repair.read(text) is none
}

fn logs_of(names: [Str]) -> List<Log> { names.map(name => Log(name, Rows {})) }

test "the later of a unit's repairs counts, whichever is given first" {
  (first, second) = each((2, 5), (5, 2), (5, 5))
  var all_logs = logs_of(["A", "B"])
  mark(edit all_logs, [first, second].map(day => Repair { unit: "B", time: june(day) }))
  expect all_logs.map(log => log.repaired) == [none, june(5)]
}

test "a repair has to name a unit exactly" {
  unit = each("huye-1", "Huye", "Huye-1 ", "Huye-10")
  var all_logs = logs_of(["Huye-1"])
  expect mark(edit all_logs, [Repair { unit, time: june(1) }]) fails UnknownUnit { unit }
}
