// The repairs that the command line names, and which log each belongs to.
import ./local_time
import ./logs { Log }

pub data Repair { unit: Text, time: Moment }

pub Repair is Shown {
  fn text(self) -> Text { "{@unit}={@time}" }
}

pub Repair is FromText {
  misfit = "must be like \"Huye-1=2026-06-05 10:00\" or Huye-1=2026-06-05"

  fn read(text: Str) -> Repair? {
    (unit, some(written)) = text.cut_last('=') else return none
    if unit.is_empty() { return none }
    Repair { unit, time: try (local_time.parse(written) else local_time.parse_midnight(written)) }
  }
}

// A repair names a unit that isn't in the logs.
pub data UnknownUnit { unit: Text }

spec fn is_latest(found: Moment?, all_repairs: [Repair], unit: Str) -> Bool {
  time = found else return every repair in all_repairs { repair.unit != unit }
  (any repair in all_repairs { repair.unit == unit and repair.time == time })
    and every repair in all_repairs { repair.unit != unit or repair.time <= time }
}

fn latest(all_repairs: [Repair], unit: Str) -> Moment? {
  claim is_latest(result, all_repairs, unit)

  all_repairs.filter(repair => repair.unit == unit).map(repair => repair.time).max()
}

// Gives each log the time of its unit's latest repair.
pub fn mark(edit all_logs: List<Log>, all_repairs: [Repair]) {
  claim fails == any repair in all_repairs {
    every log in old all_logs { log.unit != repair.unit }
  }

  claim all_logs.size == (old all_logs).size
  claim if succeeds {
    every log in all_logs { is_latest(log.repaired, all_repairs, log.unit) }
  }

  // No rows change, so naming one unit does nothing to another.
  claim every at, before in old all_logs {
    all_logs[at].unit == before.unit
      and all_logs[at].readings == before.readings
      and all_logs[at].door_marks == before.door_marks
      and all_logs[at].unusable == before.unusable
  }

  for repair in all_repairs {
    if not all_logs.any(log => log.unit == repair.unit) { fail UnknownUnit { unit: repair.unit } }
  }

  for edit log in all_logs { log.repaired = latest(all_repairs, log.unit) }
}
