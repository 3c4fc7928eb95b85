// A holdover starts from the top of the thermostat's cycle, or from as warm as a failing unit gets.
// Recovering from an outage doesn't move it.
import server/scenarios
import ../logs { Celsius, Log }
import ../main { expect_report }
import ../testing/csv_lines { to_csv }
import ../testing/edits { with_gap }
import ../testing/simulated { Fridge, quiet_fridge }
import ../testing/times { hour }
import ../testing/truth { OutageHours, TimeConstant, minutes_of }
import ../units { assess, rank }

type Strength = Int where 100 <= it <= 160

type HoursAgo = Int where 0 <= it <= 48

type HourOfDay = Int where 0 <= it <= 23

fn inside_at(log: Log, time: Moment) -> Celsius {
  log.readings.first_where(one => one.time == time)?.inside else panic("there's such a reading")
}

// A unit that's still too warm for its log's last 2 hours, which is 13 readings, is the exception.
fn expect_start_at_top_of_cycle(log: Log) {
  :modeled(promise) = assess(log, 35).outcome else panic("it should have a holdover")
  last = log.readings.last_items(13)
  if last.all(reading => reading.inside > 8) {
    expect promise.start == last[12].inside
  } else {
    expect 5.3 <= promise.start <= 5.9
  }
}

test "a unit that already runs too warm has a holdover of zero" {
  var rows = Fridge {}.rows()
  for edit reading in rows.readings {
    reading.inside += 4
    reading.room += 4
  }

  expect minutes_of(Log("A", rows)) == 0
}

test "a unit that stopped cooling two days ago, and is at room temperature, has no time left" {
  log = Fridge { time_constant: 20.0, cooling_fails_at_hour: 18 * 24 }.log()
  expect log.readings[log.readings.size - 1].inside > 20
  expect minutes_of(log) == 0
}

test "a unit whose weak compressor lets it pass 8 °C every day has no time left" {
  log = Fridge { time_constant: 10.0, cooling: 2.1, room_swing: 10.0 }.log()
  expect [17, 18, 19].all(day => inside_at(log, hour(24 * day + 11)) > 8)
  expect minutes_of(log) == 0
}

test "however weak its compressor, a unit starts as warm as it gets every day" (
  time_constant: TimeConstant,
  strength: Strength,
  seed: u16,
) {
  set_time_limit(120s)

  // At a strength of 100, the compressor only just makes up for a whole day's leak.
  log = Fridge {
    time_constant: F64(time_constant),
    cooling: 0.2 * F64(strength) / F64(time_constant),
    room_swing: 10.0,
    outages: [(0, 9)],
    seed,
  }.log()

  reached = [17, 18, 19].map(day => inside_at(log, hour(24 * day + 9))).min() else panic("3 days")
  if assess(log, 35).outcome is :modeled(promise) { expect promise.start >= reached - 0.2 }
}

test "whenever its cooling failed, a unit starts as warm as it is now" (
  time_constant: TimeConstant,
  hours_ago: HoursAgo,
  seed: u16,
) {
  set_time_limit(120s)

  // This leaves time for the thermostat to start the compressor, and for that to run 3 hours.
  failed_at = 20 * 24 - (time_constant / 8 + 4 + hours_ago)
  log = Fridge {
    time_constant: F64(time_constant),
    cooling_fails_at_hour: failed_at,
    outages: [(24, 30)],
    seed,
  }.log()

  :modeled(promise) = assess(log, 35).outcome else panic("it should have a holdover")
  expect promise.minutes == 0 or promise.start >= inside_at(log, hour(20 * 24) - 10m) - 0.5
}

test "a compressor that waits to restart after an outage doesn't put a good unit first" {
  outages: List<(Int, Int)> = [(10 * 24, 24), (15 * 24, 24)]
  fridges = [
    Fridge { unit: "good", time_constant: 80.0, outages, restart_minutes: 12 },
    Fridge { unit: "leaky", time_constant: 20.0 },
  ]
  expect rank(fridges.map(fridge => fridge.log()), 35).map(one => one.unit) == ["leaky", "good"]
}

test "however it recovers from outages, a working unit starts from the top of its cycle" (
  time_constant: TimeConstant,
  first_hour: HourOfDay,
  hours: OutageHours,
  is_slow_to_cool: Bool,
) {
  set_time_limit(120s)
  fridge = Fridge {
    time_constant: F64(time_constant),
    cooling: if is_slow_to_cool { 0.4 + 26.0 / F64(time_constant) } else { 4.0 },
    outages: [(9 * 24 + first_hour, hours), (14 * 24, hours), (18 * 24 + first_hour, hours)],
    restart_minutes: each(0, 12, 30),
  }

  expect_start_at_top_of_cycle(fridge.log())
}

test "a wait to restart after outages that left no rows doesn't put a good unit first"
    with scenarios {
  // It would last 425 minutes.
  good = Fridge {
    ..quiet_fridge("Huye-2", days: 8, outage_hours: 6),
    time_constant: 80.0,
    outages: [(34, 6), (72, 24), (132, 24)],
    restart_minutes: 20,
    reading_minutes: 15,
  }

  var rows = good.rows()
  for (first, hours) in good.outages[1..] {
    cut = good.begins + first * 1h
    rows = with_gap(rows, cut, cut + hours * 1h)
  }

  leaky = Fridge {
    ..quiet_fridge("Nyagatare-1", days: 7, outage_hours: 4),
    time_constant: 20.0,
    cooling: 2.5,
  }

  expect_report(
    [to_csv(good.unit, rows), leaky.csv()],
    "",
    """
      Cautious holdover in a 35 °C room, until the inside passes 8 °C
      Rank  Unit         Minutes    Holdover  Fitted up to  Outage checks
         1  Nyagatare-1       94  1 h 34 min  2026-06-07    1 matched
         2  Huye-2           364  6 h 04 min  2026-06-08    1 matched
      """,
  )
}

test "outages that left no rows don't move a working unit's start, and aren't recorded" (
  time_constant: TimeConstant,
  first_hour: HourOfDay,
  hours: OutageHours,
) {
  set_time_limit(120s)
  unseen = [14 * 24, 18 * 24 + first_hour]
  var rows = Fridge {
    time_constant: F64(time_constant),
    outages: [(24, 30)] + unseen.map(first => (first, Int(hours))),
    restart_minutes: each(0, 12, 30),
  }.rows()

  for first in unseen { rows = with_gap(rows, hour(first), hour(first + hours)) }
  expect_start_at_top_of_cycle(Log("A", rows))
  expect assess(Log("A", with_gap(rows, hour(24), hour(54))), 35).outcome == :refused(:no_outage)
}
