// An inside sensor that freezes during an outage is reported, and that stretch supports nothing.
import server/scenarios
import ../logs { Log }
import ../main { expect_report }
import ../testing/csv_lines { to_csv }
import ../testing/edits { with_frozen_inside }
import ../testing/simulated { Fridge, quiet_fridge }
import ../testing/times { june }
import ../testing/truth { minutes_of, true_minutes }

// The unit's log, with its inside sensor frozen between these times of day on 2026-06-03.
fn csv_with_freeze(fridge: Fridge, first: Duration, last: Duration) -> Text {
  to_csv(fridge.unit, with_frozen_inside(fridge.rows(), june(3) + first, june(3) + last))
}

test "a sensor that froze in the only outage is a fault, and nothing is promised" with scenarios {
  // It would last 132 minutes.
  fridge = Fridge { ..quiet_fridge("Rubavu-1", days: 7, outage_hours: 6), outage_leak_factor: 1.6 }
  expect_report(
    [csv_with_freeze(fridge, 11.5h, 15.5h)],
    "",
    """
      No holdover promised (these may warm up sooner than any ranked unit)
      Rubavu-1  no outage showed enough undisturbed warming to check the model

      Sensor faults
      Rubavu-1  inside sensor stuck or held by ice at 6.6 °C from 2026-06-03 11:30 to 2026-06-03 15:30
      """,
  )
}

test "a frozen sensor neither undoes another outage's match nor hides fast warming" with scenarios {
  twice = Fridge {
    ..quiet_fridge("Musanze-1", days: 7, outage_hours: 6),
    outages: [(58, 6), (106, 4)],
  }

  fast = Fridge { ..quiet_fridge("Rusizi-1", days: 7, outage_hours: 6), outage_leak_factor: 1.6 }
  fleet = [csv_with_freeze(twice, 12h, 15.5h), csv_with_freeze(fast, 11h, 13.5h)]
  expect_report(
    fleet,
    "",
    """
      Cautious holdover in a 35 °C room, until the inside passes 8 °C
      Rank  Unit       Minutes    Holdover  Fitted up to  Outage checks
         1  Musanze-1      188  3 h 08 min  2026-06-07    1 matched, 1 inconclusive

      No holdover promised (these may warm up sooner than any ranked unit)
      Rusizi-1  it warmed faster than predicted in an outage

      Sensor faults
      Musanze-1  inside sensor stuck or held by ice at 6.5 °C from 2026-06-03 12:00 to 2026-06-03 15:30
      Rusizi-1   inside sensor stuck or held by ice at 6.2 °C from 2026-06-03 11:00 to 2026-06-03 13:30
      """,
  )
}

test "a coarse sensor on a unit that warms slowly isn't a fault" with scenarios {
  fridge = Fridge {
    ..quiet_fridge("Nyanza-1", days: 10, outage_hours: 12),
    time_constant: 150.0,
    cooling: 2.0,
    inside_step: 0.5,
  }

  expect_report(
    [fridge.csv()],
    "",
    """
      Cautious holdover in a 35 °C room, until the inside passes 8 °C
      Rank  Unit      Minutes     Holdover  Fitted up to  Outage checks
         1  Nyanza-1      672  11 h 12 min  2026-06-10    1 matched
      """,
  )
}

// This is where the caution stops. If these figures change, so must README.md's.
test "a sensor that freezes for the last 90 minutes of a short outage isn't noticed" {
  fridge = Fridge { ..quiet_fridge("A", days: 7, outage_hours: 4), outage_leak_factor: 1.4 }
  last = june(3) + 13.5h
  expect true_minutes(1.4 / 40.0, 35.0) == 151
  expect minutes_of(Log("A", with_frozen_inside(fridge.rows(), last - 90m, last))) == 189
}
