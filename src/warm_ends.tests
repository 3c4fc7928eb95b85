import ./logs { Reading, Row, Rows }
import ./testing/edits { repaired_at }
import ./testing/times { hour }

// A log with these inside values at these times. The rows of `partial` have no other value.
fn log_of(whole: [(Duration, Celsius)], partial: [(Duration, Celsius?)] = []) -> Log {
  Log("A", Rows {
    readings: whole.map(((at, inside)) => Reading {
      time: hour(0) + at,
      inside,
      room: 24,
      compressor: :on,
    }),
    unusable: partial.map(((at, inside)) => Row {
      time: hour(0) + at,
      inside,
      room: none,
      compressor: none,
    }),
  })
}

test "a warm end takes 2 hours, of which a gap gives one at most" {
  expect find(log_of([(0h, 9), (1h, 10), (2h, 8.01)])) == 8.01
  expect find(log_of([(1s, 9), (1h, 10), (2h, 8.01)])) is none
  expect find(log_of([(0h, 8), (1h, 10), (2h, 8.01)])) is none
  expect find(log_of([(0h, 9), (100h, 10)])) is none
  expect find(log_of([(0h, 9), (100h, 10), (200h, 11)])) == 11
  expect find(log_of([])) is none
}

test "a row that lacks another value can begin, end or break a run" {
  expect find(log_of([(1h, 9)], [(0h, 9), (2h, 12), (3h, none)])) == 12
  expect find(log_of([(0h, 9), (1h, 9), (2h, 9)], [(each(30m, 3h), 8)])) is none
}

test "of two values for one time, the warmer counts" {
  expect find(log_of([(0h, 9), (1h, 9), (2h, 9)], [(each(0h, 1h, 2h), 5)])) == 9
  expect find(log_of([(0h, 9), (1h, 9), (2h, 5)], [(2h, 10), (2h, 9)])) == 10
}

test "a run only counts from the repair on" {
  log = log_of([(0h, 9), (1h, 9), (2h, 9)])
  expect find(repaired_at(hour(0), log)) == 9
  expect find(repaired_at(hour(0) + 1s, log)) is none
}
