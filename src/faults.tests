import ./logs { DoorMark, Reading, Rows }
import ./testing/times { hour, minute }

// Forty days in which every sensor keeps changing.
fn working_rows(every_minutes: Int = 10) -> Rows {
  var rows = Rows {}
  for n in 0..40 * 24 * 60 / every_minutes {
    time = minute(n * every_minutes)
    rows.readings.push(
      if n % 2 == 0 {
        Reading { time, inside: 4, room: 24, compressor: :off }
      } else {
        Reading { time, inside: 5, room: 25, compressor: :on }
      }
    )
    rows.door_marks.push(DoorMark { time, door: if n % 2 == 0 { :open } else { :closed } })
  }

  rows
}

fn with_signal(take rows: Rows, signal: Signal, first: Moment, last: Moment) -> Log {
  for at in 0..rows.readings.size {
    if not (first <= rows.readings[at].time <= last) { continue }
    match signal {
      :inside(value) => rows.readings[at].inside = value
      :room(value) => rows.readings[at].room = value
      :compressor(state) => rows.readings[at].compressor = state
      :door(state) => rows.door_marks[at].door = state
      :missing(_) => panic("a reading has every value")
    }
  }

  Log("A", rows)
}

test "working sensors have no faults" { expect find(Log("A", working_rows())).is_empty() }

test "each sensor is stuck at its limit, and not before" {
  (signal, hours) = each(
    (Signal.inside(4.5), 6),
    (Signal.room(20), 12),
    (Signal.compressor(:off), 72),
    (Signal.door(:open), 6),
  )
  first = hour(10)
  last = hour(10 + hours)
  expect find(with_signal(working_rows(), signal, first, last))
    == [Fault { signal, first, last, is_ongoing: false }]

  // The same spell, but it ends a second earlier.
  var rows = working_rows()
  rows.readings[(10 + hours) * 6].time -= 1s
  rows.door_marks[(10 + hours) * 6].time -= 1s
  expect find(with_signal(rows, signal, first, last)).is_empty()
}

test "a sensor that's still stuck when the log ends is an ongoing fault" {
  signal = each(Signal.inside(4.5), Signal.compressor(:on), Signal.door(:closed))
  found = find(with_signal(working_rows(), signal, hour(24) + 10m, hour(1000)))
  expect found == [Fault { signal, first: hour(24) + 10m, last: hour(960) - 10m, is_ongoing: true }]
  expect found[0].spoils_readings() == (signal != :door(:closed))
}

// The inside is just above 8 °C from `first` on.
fn warm_from(first: Moment) -> Rows {
  var rows = working_rows()
  for edit reading in rows.readings {
    if reading.time >= first { reading.inside += 4.01 }
  }

  rows
}

test "a long outage isn't a stuck compressor signal, unless the inside is cold after three days" {
  signal = Signal.compressor(:outage)
  expect find(with_signal(warm_from(hour(82)), signal, hour(10), hour(200))).is_empty()
  expect find(with_signal(warm_from(hour(82) + 10m), signal, hour(10), hour(200)))
    == [Fault { signal, first: hour(10), last: hour(200), is_ongoing: false }]
}

test "a few equal readings that are far apart aren't a stuck sensor" {
  expect find(with_signal(working_rows(60), :inside(4.5), hour(10), hour(20))).is_empty()
  expect find(with_signal(working_rows(60), :inside(4.5), hour(10), hour(21))).size == 1
}

test "a gap in the log counts for an hour of a spell, and doesn't split it" {
  (last, count) = each((hour(105), 1), (hour(105) - 10m, 0))
  var rows = working_rows()
  rows.readings.retain(reading => not (hour(12) < reading.time < hour(102)))
  rows.door_marks.retain(mark => not (hour(12) < mark.time < hour(102)))
  expect find(with_signal(rows, :inside(4.5), hour(10), last)).size == count
}

// Takes one sensor's value out of the readings whose times are picked.
fn without(log: Log, sensor: Sensor, is_picked: fn(Moment) -> Bool) -> Log {
  unusable = log.readings.filter(reading => is_picked(reading.time)).map(reading => match sensor {
    :inside => Row { ..reading.row(), inside: none }
    :room => Row { ..reading.row(), room: none }
    :compressor => Row { ..reading.row(), compressor: none }
  })

  readings = log.readings.filter(reading => not is_picked(reading.time))
  Log("A", Rows { readings, door_marks: log.door_marks, unusable: log.unusable + unusable })
}

test "a stuck sensor is found in rows that lack another sensor's value" {
  (signal, lacking) = each(
    (Signal.inside(4.5), Sensor.room),
    (Signal.room(20), Sensor.compressor),
    (Signal.compressor(:off), Sensor.inside),
  )
  log = with_signal(working_rows(), signal, hour(10), hour(82))
  expect find(without(log, lacking, time => time >= hour(12)))
    .has(Fault { signal, first: hour(10), last: hour(82), is_ongoing: false })
}

test "a dropout neither splits a stuck spell nor ends it" {
  log = with_signal(working_rows(), :inside(4.5), hour(950), hour(960))
  expect find(without(log, :inside, time => time == hour(955) or time > hour(959)))
    == [Fault { signal: :inside(4.5), first: hour(950), last: hour(959), is_ongoing: true }]
}

test "a sensor that changes only in unusable rows isn't stuck" {
  log = without(Log("A", working_rows()), :room, time => (time - hour(0)) / 10m % 2 == 1)
  expect find(log).map(fault => fault.signal) == [:room(24)]
}

test "a sensor with no usable value is stuck at its limit, and not before" {
  (sensor, hours) = each((Sensor.inside, 6), (Sensor.room, 12), (Sensor.compressor, 72))
  log = Log("A", working_rows())
  first = hour(10)
  last = hour(10 + hours)
  expect find(without(log, sensor, time => first <= time <= last))
    == [Fault { signal: :missing(sensor), first, last, is_ongoing: false }]
  expect find(without(log, sensor, time => first <= time < last)).is_empty()
}

test "door events between the readings of a long outage aren't a fault" {
  var rows = warm_from(hour(0))
  for edit reading in rows.readings { reading.compressor = :outage }
  rows.door_marks += rows.door_marks.map(mark => DoorMark { ..mark, time: mark.time + 5m })
  expect find(Log("A", rows)).is_empty()
}

test "a stuck spell is left out if it ended before a repair, and reported if it runs across one" {
  var log = with_signal(working_rows(), :inside(4.4), hour(10), hour(30))
  spell = Fault { signal: :inside(4.4), first: hour(10), last: hour(30), is_ongoing: false }
  (repair, expected): (Moment?, List<Fault>) = each(
    (none, [spell]),
    (hour(10), [spell]),
    (hour(24), [Fault { ..spell, first: hour(24) }]),
    (hour(24) + 1s, [spell]),  // under 6 hours are left
    (hour(30), [spell]),
    (hour(30) + 1s, []),
  )
  log.repaired = repair
  expect to_report(log) == expected
}

test "a door that stays closed gets its 30 days from the repair" {
  var log = with_signal(working_rows(), :door(:closed), hour(0), hour(35 * 24) + 10m)
  log.repaired = hour(5 * 24)
  expect to_report(log).map(fault => fault.first) == [hour(5 * 24)]
  log.repaired = hour(6 * 24)
  expect to_report(log).is_empty()
}
