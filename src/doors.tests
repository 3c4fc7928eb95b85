import ./logs { Door, DoorMark, Rows }
import ./testing/times { minute }

fn log_of(marks: [(Int, Door)]) -> Log {
  door_marks = marks.map(((at, door)) => DoorMark { time: minute(at), door })
  Log("A", Rows { door_marks })
}

test "an opening spoils readings until 30 minutes after the door closes" {
  log = log_of([(0, :closed), (10, :open), (100, :closed), (110, :closed)])
  expect disturbs(log, minute(each(10, 11, 99, 100, 130)))
  expect not disturbs(log, minute(each(-5, 0, 9)))
  expect not disturbs(log, minute(130) + 1s)
}

test "a door that's never seen to close stays open" {
  expect disturbs(log_of([(10, :open)]), minute(100_000))
}

test "a door that's opened and closed in the same minute is open until the next mark" {
  log = log_of(
    each([(10, :open), (10, :closed), (20, :closed)], [(20, :closed), (10, :closed), (10, :open)])
  )
  expect disturbs(log, minute(50))
  expect not disturbs(log, minute(51))
}
