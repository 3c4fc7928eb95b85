import ./logs { DoorMark, Reading, Rows }
import ./testing/edits { with_signal, without }
import ./testing/times { hour, minute }

// Forty days in which every sensor keeps changing.
fn working_rows(every_minutes: Int = 10) -> Rows {
  var rows = Rows {}
  for n in 0..40 * 24 * 60 / every_minutes {
    time = minute(n * every_minutes)
    rows.readings.push(
      if n % 2 == 0 {
        Reading { time, inside: 4, room: 24, compressor: :off }
      } else {
        Reading { time, inside: 5, room: 25, compressor: :on }
      }
    )
    rows.door_marks.push(DoorMark { time, door: if n % 2 == 0 { :open } else { :closed } })
  }

  rows
}

fn faults_in(take rows: Rows) -> List<Fault> { find(Log("A", rows)) }

test "working sensors have no faults" { expect faults_in(working_rows()).is_empty() }

test "each sensor is stuck at its limit, and not before" {
  (signal, hours) = each(
    (Signal.inside(4.5), 6),
    (Signal.room(20), 12),
    (Signal.compressor(:off), 72),
    (Signal.door(:open), 6),
  )
  first = hour(10)
  last = hour(10 + hours)
  expect faults_in(with_signal(working_rows(), signal, first, last))
    == [Fault { signal, first, last, is_ongoing: false }]

  // The same spell, but it ends a second earlier.
  var rows = working_rows()
  rows.readings[(10 + hours) * 6].time -= 1s
  rows.door_marks[(10 + hours) * 6].time -= 1s
  expect faults_in(with_signal(rows, signal, first, last)).is_empty()
}

test "a sensor that's still stuck when the log ends is an ongoing fault" {
  signal = each(Signal.inside(4.5), Signal.compressor(:on), Signal.door(:closed))
  found = faults_in(with_signal(working_rows(), signal, hour(24) + 10m, hour(1000)))
  expect found == [Fault { signal, first: hour(24) + 10m, last: hour(960) - 10m, is_ongoing: true }]
  expect found[0].spoils_readings() == (signal != :door(:closed))
}

// The inside is just above 8 °C from `first` on.
fn warm_from(first: Moment) -> Rows {
  var rows = working_rows()
  for edit reading in rows.readings {
    if reading.time >= first { reading.inside += 4.01 }
  }

  rows
}

test "a long outage isn't a stuck compressor signal, unless the inside is cold after three days" {
  signal = Signal.compressor(:outage)
  expect faults_in(with_signal(warm_from(hour(82)), signal, hour(10), hour(200))).is_empty()
  expect faults_in(with_signal(warm_from(hour(82) + 10m), signal, hour(10), hour(200)))
    == [Fault { signal, first: hour(10), last: hour(200), is_ongoing: false }]
}

test "a few equal readings that are far apart aren't a stuck sensor" {
  expect faults_in(with_signal(working_rows(60), :inside(4.5), hour(10), hour(20))).is_empty()
  expect faults_in(with_signal(working_rows(60), :inside(4.5), hour(10), hour(21))).size == 1
}

test "a gap in the log counts for an hour of a spell, and doesn't split it" {
  (last, count) = each((hour(105), 1), (hour(105) - 10m, 0))
  var rows = working_rows()
  rows.readings.retain(reading => not (hour(12) < reading.time < hour(102)))
  rows.door_marks.retain(mark => not (hour(12) < mark.time < hour(102)))
  expect faults_in(with_signal(rows, :inside(4.5), hour(10), last)).size == count
}

test "a stuck sensor is found in rows that lack another sensor's value" {
  (signal, lacking) = each(
    (Signal.inside(4.5), Sensor.room),
    (Signal.room(20), Sensor.compressor),
    (Signal.compressor(:off), Sensor.inside),
  )
  rows = with_signal(working_rows(), signal, hour(10), hour(82))
  expect faults_in(without(rows, lacking, time => time >= hour(12)))
    .has(Fault { signal, first: hour(10), last: hour(82), is_ongoing: false })
}

test "a dropout neither splits a stuck spell nor ends it" {
  rows = with_signal(working_rows(), :inside(4.5), hour(950), hour(960))
  expect faults_in(without(rows, :inside, time => time == hour(955) or time > hour(959)))
    == [Fault { signal: :inside(4.5), first: hour(950), last: hour(959), is_ongoing: true }]
}

test "a sensor that changes only in unusable rows isn't stuck" {
  rows = without(working_rows(), :room, time => (time - hour(0)) / 10m % 2 == 1)
  expect faults_in(rows).map(fault => fault.signal) == [:room(24)]
}

test "a sensor with no usable value is stuck at its limit, and not before" {
  (sensor, hours) = each((Sensor.inside, 6), (Sensor.room, 12), (Sensor.compressor, 72))
  rows = working_rows()
  first = hour(10)
  last = hour(10 + hours)
  expect faults_in(without(rows, sensor, time => first <= time <= last))
    == [Fault { signal: :missing(sensor), first, last, is_ongoing: false }]
  expect faults_in(without(rows, sensor, time => first <= time < last)).is_empty()
}

test "door events between the readings of a long outage aren't a fault" {
  var rows = warm_from(hour(0))
  for edit reading in rows.readings { reading.compressor = :outage }
  rows.door_marks += rows.door_marks.map(mark => DoorMark { ..mark, time: mark.time + 5m })
  expect faults_in(rows).is_empty()
}

test "a stuck spell is left out if it ended before a repair, and reported if it runs across one" {
  var log = Log("A", with_signal(working_rows(), :inside(4.4), hour(10), hour(30)))
  spell = Fault { signal: :inside(4.4), first: hour(10), last: hour(30), is_ongoing: false }
  (repair, expected): (Moment?, List<Fault>) = each(
    (none, [spell]),
    (hour(10), [spell]),
    (hour(24), [Fault { ..spell, first: hour(24) }]),
    (hour(24) + 1s, [spell]),  // under 6 hours are left
    (hour(30), [spell]),
    (hour(30) + 1s, []),
  )
  log.repaired = repair
  expect to_report(log) == expected
}

test "a door that stays closed gets its 30 days from the repair" {
  var log = Log("A", with_signal(working_rows(), :door(:closed), hour(0), hour(35 * 24) + 10m))
  log.repaired = hour(5 * 24)
  expect to_report(log).map(fault => fault.first) == [hour(5 * 24)]
  log.repaired = hour(6 * 24)
  expect to_report(log).is_empty()
}
