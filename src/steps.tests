import ./exposures
import ./logs { DoorMark, Rows }
import ./testing/edits { repaired_at }
import ./testing/times { minute }

fn log_of(states: [(Int, Compressor)], take door_marks: List<DoorMark> = []) -> Log {
  readings =
    states.map(((at, compressor)) => Reading { time: minute(at), inside: 4, room: 24, compressor })
  Log("A", Rows { readings, door_marks })
}

fn starts(steps: [Step]) -> List<Int> { steps.map(step => (step.start.time - minute(0)) / 1m) }

test "a step never spans a gap or a change of state, and outages are kept apart" {
  log = log_of([
    (0, :off),
    (30, :off),
    (61, :off),
    (90, :off),
    (100, :on),
    (110, :on),
    (120, :outage),
    (130, :outage),
    (140, :on),
  ])
  screened = screen(log, [])
  expect starts(screened.routine.steps) == [0, 100]
  expect starts(screened.outage_steps) == [120]
  expect exposures.in_degree_hours(screened.routine.steps[0]) == 10.0
}

test "an opening between two readings removes the steps around it" {
  marks = [DoorMark { time: minute(13), door: :open }, DoorMark { time: minute(14), door: :closed }]
  log = log_of(List.filled_by(8, n => (n * 10, Compressor.off)), copy marks[..])
  expect starts(screen(log, []).routine.steps) == [0, 50, 60]
}

test "a step never spans an unusable row" {
  readings = log_of(List.filled_by(4, n => (n * 10, Compressor.off))).readings
  row = logs.Row { time: minute(15), inside: 4, room: none, compressor: :on }
  log = Log("A", Rows { readings, unusable: [row] })
  expect starts(screen(log, []).routine.steps) == [0, 20]
}

test "the 30 minutes after an outage aren't routine, even if its row is unusable" {
  rests = List.filled_by(5, n => (10 + n * 10, Compressor.off))
  row = logs.Row { time: minute(0), inside: 4, room: none, compressor: :outage }
  log = each(
    log_of([(0, Compressor.outage)] + rests),
    Log("A", Rows { readings: log_of(rests).readings, unusable: [row] }),
  )
  expect starts(screen(log, []).routine.steps) == [40]
}

test "a gap of over 30 minutes keeps the next 30 from being routine, but not from being checked" {
  (before, expected): (Int, List<Int>) = each((-31, [31]), (-30, [-30, 0, 30, 31]))
  times = [before, 0, 30, 31, 40]
  expect starts(screen(log_of(times.map(at => (at, Compressor.off))), []).routine.steps) == expected

  outage = log_of(times.map(at => (at, Compressor.outage)))
  expect starts(screen(outage, []).outage_steps).last_items(3) == [0, 30, 31]
}

test "unusable rows don't fill a gap" {
  readings = log_of([0, 40, 50, 60, 70, 80, 90].map(at => (at, Compressor.off))).readings
  row = logs.Row { time: minute(20), inside: 4, room: none, compressor: :off }
  expect starts(screen(Log("A", Rows { readings, unusable: [row] }), []).routine.steps) == [80]
}

test "a stuck sensor's readings are left out" {
  log = log_of(List.filled_by(8, n => (n * 10, Compressor.off)))
  fault = Fault { signal: :room(24), first: minute(20), last: minute(40), is_ongoing: false }
  expect starts(screen(log, [fault]).routine.steps) == [0, 50, 60]
  expect screen(log, [Fault { ..fault, signal: :door(:closed) }]).routine.steps.size == 7
}

test "an outage in the middle of a compressor's stuck spell is still checked" {
  log = log_of([(0, :on), (10, :on), (20, :outage), (30, :outage), (70, :on), (80, :on)])
  fault = Fault { signal: :compressor(:on), first: minute(0), last: minute(80), is_ongoing: true }
  screened = screen(log, [fault])
  expect screened.routine.steps.is_empty() and starts(screened.outage_steps) == [20]
}

fn every_ten_minutes(compressor: Compressor) -> List<(Int, Compressor)> {
  List.filled_by(8, n => (n * 10, compressor))
}

test "steps begin with the first reading at or after a repair, even in an outage" {
  (repair, expected): (Int, List<Int>) = each((40, [40, 50, 60]), (41, [50, 60]), (70, []))
  resting = repaired_at(minute(repair), log_of(every_ten_minutes(:off)))
  expect starts(screen(resting, []).routine.steps) == expected
  outage = repaired_at(minute(repair), log_of(every_ten_minutes(:outage)))
  expect starts(screen(outage, []).outage_steps) == expected
}

test "a door that was open just before a repair still spoils the readings after it" {
  marks = [DoorMark { time: minute(5), door: :open }, DoorMark { time: minute(15), door: :closed }]
  resting = repaired_at(minute(20), log_of(every_ten_minutes(:off), copy marks[..]))
  expect starts(screen(resting, []).routine.steps) == [50, 60]
  outage = repaired_at(minute(20), log_of(every_ten_minutes(:outage), copy marks[..]))
  expect starts(screen(outage, []).outage_steps) == [50, 60]
}

test "the 30 minutes after a gap aren't routine, though it began before a repair" {
  log = log_of([(-60, Compressor.off)] + every_ten_minutes(:off))
  expect starts(screen(repaired_at(minute(each(-30, 0, 20)), log), []).routine.steps)
    == [40, 50, 60]
}

test "an outage that ended before a repair is left out, and so is the wait after it" {
  log = log_of([(-20, Compressor.outage), (-10, :outage)] + every_ten_minutes(:off))
  screened = screen(repaired_at(minute(0), log), [])
  expect screened.outage_steps.is_empty() and screened.routine.steps.size == 7
  expect starts(screen(repaired_at(minute(-10), log), []).routine.steps) == [30, 40, 50, 60]
}
