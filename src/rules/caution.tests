// Holdover errs on the short side, whatever the outages and the probe show.
import server/scenarios
import ../logs { Celsius, Log }
import ../main { expect_report }
import ../testing/simulated { Fridge, finely_logged_fridge }
import ../testing/truth { OutageHour, Percent, Room, TimeConstant, minutes_of, true_minutes }
import ../units { assess }

type ProbeError = Celsius where -1 <= it <= 2

test "holdover is never longer than the truth, nor uselessly short" (
  time_constant: TimeConstant,
  final_leak: Percent,
  room: Room,
  outage_hour: OutageHour,
  seed: u16,
) {
  set_time_limit(120s)
  fridge = Fridge {
    time_constant: F64(time_constant),
    final_leak_factor: F64(final_leak) / 100.0,
    outages: [(outage_hour, 30)],
    seed,
  }

  promised = minutes_of(fridge.log(), logs.Hundredths.units(room * 100))
  truth = true_minutes(fridge.final_leak_factor / fridge.time_constant, F64(room))
  expect promised <= truth

  // A unit that has improved is still held to what its outage showed.
  worst_leak = max(fridge.final_leak_factor, 1.0) / fridge.time_constant
  expect promised * 100 >= true_minutes(worst_leak, F64(room)) * 60
}

test "warming that's measured near room temperature doesn't set the holdover" {
  fridge = Fridge { time_constant: 18.0, final_leak_factor: 1.98, outages: [(431, 30)], seed: 10 }
  expect minutes_of(fridge.log(), 25) * 100 >= true_minutes(1.98 / 18.0, 25.0) * 60
}

test "an outage that was a little worse than predicted shortens the holdover" {
  promised = minutes_of(Fridge { outage_leak_factor: 1.25 }.log())
  expect promised <= true_minutes(1.25 / 40.0, 35.0)
}

test "an outage that was better than predicted doesn't lengthen the holdover" {
  expect minutes_of(Fridge { outage_leak_factor: 0.5 }.log()) <= true_minutes(1.0 / 40.0, 35.0)
}

test "a unit with a slow probe is ranked before a better unit" with scenarios {
  // Slow's probe would pass 8 °C after 179 minutes.
  slow = finely_logged_fridge("Slow", days: 14, time_constant: 30.0, outage_hours: 4)
  quick = finely_logged_fridge("Quick", days: 14, time_constant: 45.0, outage_hours: 4)
  expect_report(
    [Fridge { ..slow, probe_minutes: 20 }.csv(), quick.csv()],
    "",
    """
      Cautious holdover in a 35 °C room, until the inside passes 8 °C
      Rank  Unit   Minutes    Holdover  Fitted up to  Outage checks
         1  Slow       174  2 h 54 min  2026-03-14    1 stayed colder
         2  Quick      215  3 h 35 min  2026-03-14    1 matched
      """,
  )
}

test "whenever its outage came, a probe that lags up to 20 minutes isn't promised too long" {
  set_time_limit(120s)
  fridge = Fridge {
    ..finely_logged_fridge("A", days: 14, time_constant: each(15.0, 30.0, 60.0), outage_hours: 4),
    outages: [(240 + each(0..24), each(4, 8))],
    probe_minutes: each(10, 20),
  }

  if assess(fridge.log(), 35).minutes() is some(promised) {
    expect promised <= true_minutes(1.0 / fridge.time_constant, 35.0) + fridge.probe_minutes
  }
}

test "whatever is read in an outage's first half hour, the holdover isn't longer than the truth" (
  time_constant: TimeConstant,
  outage_leak: Percent,
  errors: [ProbeError; 3],
) {
  set_time_limit(120s)
  fridge = Fridge {
    ..finely_logged_fridge("A", days: 12, time_constant: F64(time_constant), outage_hours: 24),
    outage_leak_factor: F64(outage_leak) / 100.0,
  }

  var rows = fridge.rows()
  first = rows.readings.find_where(one => one.compressor == :outage) else panic("it has an outage")
  for n, error in errors { rows.readings[first + n].inside += error }
  if assess(Log("A", rows), 35).minutes() is some(promised) {
    expect promised <= true_minutes(fridge.outage_leak_factor / fridge.time_constant, 35.0)
  }
}
