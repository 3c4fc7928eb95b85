// A holdover takes a recorded outage that supports the model, and a sound fit that's up to date.
import server/scenarios
import ../logs { Celsius, Log }
import ../main { expect_report }
import ../testing/csv_lines { to_csv }
import ../testing/edits { with_busy_door, without }
import ../testing/hand_made { rising, sound_rows }
import ../testing/simulated { Fridge }
import ../testing/times { hour, june }
import ../units { Refusal, assess }

test "each reason for promising nothing" {
  (fridge, reason) = each(
    (Fridge { outages: [] }, Refusal.no_outage),
    (Fridge { days: 4, outages: [(24, 6)] }, Refusal.too_few_days),
    (Fridge { outages: [(240, 1)] }, Refusal.unconfirmed),
    (Fridge { outage_leak_factor: 1.6 }, Refusal.warmed_faster),
    (Fridge { outages: [(5 * 24, 16 * 24)] }, Refusal.out_of_date),
  )
  expect assess(fridge.log(), 35).outcome == :refused(reason)
}

test "an outage that the room sensor missed was still recorded" {
  rows = without(Fridge {}.rows(), :room, time => hour(240) <= time < hour(246))
  expect assess(Log("A", rows), 35).outcome == :refused(:unconfirmed)
}

test "exactly an hour of rest, read every 10 minutes, makes the fifth day usable" with scenarios {
  var rows = sound_rows(days: 4)
  rows.readings[4 * 48 - 1].compressor = :on
  for n, inside in rising(4, 0.08, 7) {
    room: Celsius = if n % 2 == 0 { 23.9 } else { 24.1 }
    rows.readings.push(logs.Reading { time: june(5) + n * 10m, inside, room, compressor: :off })
  }

  expect_report(
    [to_csv("Hour", rows)],
    "",
    """
      Cautious holdover in a 35 °C room, until the inside passes 8 °C
      Rank  Unit  Minutes    Holdover  Fitted up to  Outage checks
         1  Hour      182  3 h 02 min  2026-06-05    1 matched
      """,
  )
}

test "a fit may be 7 days old but not 8, and has to show a leak" with scenarios {
  var erratic = sound_rows()
  for n, edit reading in erratic.readings {
    if reading.compressor != :outage {
      reading.inside = if n % 2 == 0 { 4 } else { 4.1 }
    }
  }

  fleet = [
    to_csv("Eight-days", with_busy_door(sound_rows(days: 15), june(8))),
    to_csv("Seven-days", with_busy_door(sound_rows(days: 14), june(8))),
    to_csv("Erratic", erratic),
  ]
  expect_report(
    fleet,
    "",
    """
      Cautious holdover in a 35 °C room, until the inside passes 8 °C
      Rank  Unit        Minutes    Holdover  Fitted up to  Outage checks
         1  Seven-days      182  3 h 02 min  2026-06-07    1 matched

      No holdover promised (these may warm up sooner than any ranked unit)
      Eight-days  no usable routine readings in the last 7 days of its log
      Erratic     its routine readings don't fit the model
      """,
  )
}
