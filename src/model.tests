import ./logs { Celsius, Log, Reading, Rows }
import ./testing/days { daily_rests, usable_days_of }
import ./testing/simulated { Fridge }
import ./testing/times { hour }

fn fit_log(log: Log) -> Model { fit(usable_days_of(log)) }

test "the fit finds a simulated unit's leak and cooling" {
  time_constant = each(12.0, 40.0, 150.0)
  model = fit_log(Fridge { time_constant, seed: each(1..4) }.log())
  expect (model.leak * time_constant).is_near(1.0, 0.03)
  expect (model.leak - 1.0 / time_constant).abs() <= 4.0 * model.leak_error
  expect model.cooling is some(cooling) and cooling.is_near(4.0, 0.15)
}

test "what's read near a door opening or in an outage makes no difference to the fit" {
  var rows = Fridge {}.rows()
  for edit reading in rows.readings {
    // The door opens at 09:03, and is next seen closed at 09:10.
    minute = ((reading.time - hour(0)) / 1m) % 1440
    if 550 <= minute <= 580 or reading.compressor == :outage { reading.inside += 9 }
  }

  expect fit_log(Log("A", rows)) == fit_log(Fridge {}.log())
}

test "a fit needs five days" {
  expect fit_log(Fridge { days: each(0, 1, 4) }.log()) fails :too_few_days
  expect fit_log(Fridge { days: 5 }.log()).leak > 0.0
}

test "a unit that doesn't warm while it rests has no model" {
  var rows = Fridge {}.rows(), n = 0
  for edit reading in rows.readings {
    reading.inside = if n % 2 == 0 { 4.0 } else { 4.1 }
    n += 1
  }

  expect fit_log(Log("A", rows)) fails :erratic
}

test "in one time constant, the inside closes 63% of its gap to the room" {
  expect Model { leak: 0.1, leak_error: 0.0, cooling: none }.warmed(5.0, 25.0, 10.0)
    .is_near(17.642, 0.001)
}

test "a usable day takes an hour of rest, in a room that's warmer than the inside" {
  (length, gap, count): (Duration, Celsius, Int) =
    each((1h, 0.01, 1), (59m, 20, 0), (1h, 0, 0), (1h, -1, 0))
  expect usable_days_of(daily_rests([1], length, gap)).size == count
}

// Whether a rest at 4 °C makes its day usable, with these room readings at these times.
fn is_usable(rooms: [(Duration, Celsius)]) -> Bool {
  readings =
    rooms.map(((at, room)) => Reading { time: hour(0) + at, inside: 4, room, compressor: :off })
  not usable_days_of(Log("A", Rows { readings })).is_empty()
}

type Second = Int where 0 < it < 3600

test "however its readings divide it, an hour of rest is enough, and any less isn't" (
  seconds: List<Second>,
) {
  length = each(1h, 1h - 1us)
  times = [0s, 30m, length] + seconds.map(second => second * 1s)
  expect is_usable(times.map(at => (at, Celsius(24)))) == (length == 1h)
}

type Swing = Celsius where 0 <= it <= 20

test "a room that averages just the inside's temperature isn't warmer" (swing: Swing) {
  expect not is_usable([(0m, 4 + swing), (30m, 4), (1h, 4 - swing)])
  expect is_usable([(0m, 4.01 + swing), (30m, 4), (1h, 4 - swing)])
}

test "the leak and its standard error are the mean's, worked out by hand" {
  fitted = fit_log(daily_rests([1, 2, 3, 4, 5]))
  expect fitted.leak.is_near(3.0 / 20.0, 1e-9)
  expect fitted.leak_error.is_near(0.5.sqrt() / 20.0, 1e-9)
  expect fitted.cooling is none
}

test "a fit needs a leak of more than three standard errors" {
  // One standard error is a rise of 0.707.
  expect fit_log(daily_rests([0.13, 1.13, 2.13, 3.13, 4.13])) succeeds
  expect fit_log(daily_rests([0.12, 1.12, 2.12, 3.12, 4.12])) fails :erratic
}
