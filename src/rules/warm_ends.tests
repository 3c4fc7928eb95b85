// A unit whose log ends with 2 hours above 8 °C has no time left.
import server/scenarios
import ../logs { Celsius, Log, Rows }
import ../main { expect_report }
import ../testing/csv_lines { to_csv }
import ../testing/edits { with_gap, with_signal, without }
import ../testing/hand_made { Outage, rising, scripted_rows, sound_rows }
import ../testing/simulated { Fridge }
import ../testing/times { hour, june }
import ../testing/truth { minutes_of }
import ../units { assess, assess_as_asked, assess_measured, baseline_of }

// A hand-made log whose last readings are these, with the compressor on.
fn rows_ending_in(insides: [Celsius], take rows: Rows = sound_rows()) -> Rows {
  first = rows.readings.size - insides.size
  for n, edit reading in rows.readings[first..] {
    reading.inside = insides[n]
    reading.compressor = :on
  }

  rows
}

// What the hand-made unit reads each half hour once nothing cools it.
fn uncooled(count: Int) -> List<Celsius> {
  List.filled_by(count, n => {
    inside = 24.0 - 18.5 * (-F64(n) / 78.0).exp()
    Celsius(logs.Hundredths.from_float(inside, :half_even) else panic("it's finite"))
  })
}

// The log's last 3 hours read this, with the door open.
fn ending_open_at(inside: Celsius, take rows: Rows) -> Log {
  opened = with_signal(rows, :door(:open), hour(477), hour(480))
  Log("A", with_signal(opened, :inside(inside), hour(477), hour(480)))
}

test "a unit that's already warm has no time left, whatever else its rows say" with scenarios {
  // Nothing cools these three for their last 72 readings, from noon on the 6th.
  failed = june(6) + 12h
  warm = rows_ending_in(uncooled(72))
  unpowered = with_signal(warm, :compressor(:outage), failed, june(8))
  blanks = without(warm, :room, time => time > failed and (time - failed) / 30m % 4 == 3)
  end = warm.readings.size
  var trips = copy warm
  for at in end - 70..end by 3 { trips.readings[at].compressor = :off }

  var opened = rows_ending_in(uncooled(24))
  for at in end - 23..end by 3 { opened.door_marks[at].door = :open }

  fleet = [
    to_csv("Trips", trips),
    to_csv("Blanks", blanks),
    to_csv("Opened", opened),
    to_csv("Unpowered", unpowered),
    to_csv("Sound", rows_ending_in([])),
  ]
  expect_report(
    fleet,
    "--measured",
    """
      Cautious holdover in a 35 °C room, until the inside passes 8 °C
      Rank  Unit       Minutes    Holdover  Basis  Fitted up to  Outage checks
         1  Blanks           0  0 h 00 min  model  2026-06-06    1 matched
         2  Opened           0  0 h 00 min  model  2026-06-07    1 matched
         3  Trips            0  0 h 00 min  model  2026-06-06    1 matched
         4  Unpowered        0  0 h 00 min  model  2026-06-06    2 matched
         5  Sound          182  3 h 02 min  model  2026-06-07    1 matched

      Sensor faults
      Blanks  missing or impossible values in 18 rows from 2026-06-06 13:30 to 2026-06-07 23:30
      """,
  )
}

test "a warm end takes 2 hours above 8 °C, skips blanks, and counts a gap as an hour"
    with scenarios {
  gap = rows_ending_in([9.6, 9, 9, 9, 9, 9, 9.2, 8.8])
  shorter = rows_ending_in([4.1, 8, 9.6, 9.2, 8.8, 8.4])

  // This unit's probe is lost at 22:00, and its last inside value is blank.
  var skipped = rows_ending_in([9.6, 9.2, 9, 8.8, 8.4, 8.2])
  skipped = without(skipped, :inside, time => time == june(7) + 22h)
  skipped = with_gap(skipped, june(7) + 23.5h, june(8))
  fleet = [
    to_csv("Two-hours", rows_ending_in([9.6, 9.2, 8.8, 8.4, 8.01])),
    to_csv("Shorter", with_signal(shorter, :compressor(:off), june(7) + 21.5h, june(7) + 21.5h)),
    to_csv("Back-at-8", rows_ending_in([10, 9.6, 9.2, 8.8, 8.4, 8])),
    to_csv("Gap", with_gap(gap, june(7) + 20.5h, june(7) + 23h)),
    to_csv("Skipped", skipped, lost: "-127"),
    "Skipped,2026-06-07 23:30,,24.1,on,closed\n",
  ]
  expect_report(
    fleet,
    "",
    """
      Cautious holdover in a 35 °C room, until the inside passes 8 °C
      Rank  Unit       Minutes    Holdover  Fitted up to  Outage checks
         1  Skipped          0  0 h 00 min  2026-06-07    1 matched
         2  Two-hours        0  0 h 00 min  2026-06-07    1 matched
         3  Back-at-8      182  3 h 02 min  2026-06-07    1 matched
         4  Gap            182  3 h 02 min  2026-06-07    1 matched
         5  Shorter        182  3 h 02 min  2026-06-07    1 matched

      Sensor faults
      Skipped  missing or impossible values in 2 rows from 2026-06-07 22:00 to 2026-06-07 23:30
      """,
  )
}

test "a working unit that hasn't yet cooled to 8 °C after an outage or a gap has no time left" {
  var rows =
    Fridge { time_constant: 12.0, outages: [(24, 30), (455, 21)], restart_minutes: 30 }.rows()
  if each(false, true) { rows = with_gap(rows, hour(455), hour(476)) }
  expect minutes_of(Log("A", rows)) == 0
}

test "a warm end sets the start, unless that was already warmer" {
  (fridge, least, most): (Fridge, Celsius, Celsius) = each(
    (Fridge {}, 9, 9),
    (Fridge { time_constant: 20.0, cooling_fails_at_hour: 18 * 24 }, 20, 24),
  )
  log = ending_open_at(9, fridge.rows())
  baseline = baseline_of(assess_measured(log, 35), log, 35) else panic("it's fitted")
  expect least <= baseline.start <= most
}

test "the details start a warm unit from its last value, and give a zero no sign" with scenarios {
  outages = [
    Outage { day: 2, insides: rising(4.5, 0.24, 11) },
    Outage { day: 4, insides: [4.5, 4.52, 4.48] },
  ]
  fleet = [
    to_csv("Dip", scripted_rows(outages)),
    to_csv("Warm", rows_ending_in([9.6, 9.2, 8.8, 8.4, 8.6])),
  ]
  expect_report(
    fleet,
    "--details",
    """
      Cautious holdover in a 35 °C room, until the inside passes 8 °C
      Rank  Unit  Minutes    Holdover  Fitted up to  Outage checks
         1  Warm        0  0 h 00 min  2026-06-07    1 matched
         2  Dip       182  3 h 02 min  2026-06-07    1 matched, 1 inconclusive

      Warm
      Fitted to 7 days from 2026-06-01 to 2026-06-07
      Time constant 39.0 h, with a standard error of 0.1%
      The compressor cools by 1.8 °C an hour
      Holdover assumes a time constant of 34.4 h, starting from 8.6 °C
      Outage                                Predicted rise  Actual rise  Check
      2026-06-02 06:00 to 2026-06-02 11:00          2.3 °C       2.4 °C  matched

      Dip
      Fitted to 7 days from 2026-06-01 to 2026-06-07
      Time constant 39.0 h, with a standard error of 0.1%
      The compressor cools by 1.9 °C an hour
      Holdover assumes a time constant of 34.4 h, starting from 5.5 °C
      Outage                                Predicted rise  Actual rise  Check
      2026-06-02 06:00 to 2026-06-02 11:00          2.3 °C       2.4 °C  matched
      2026-06-04 06:00 to 2026-06-04 07:00          0.5 °C       0.0 °C  inconclusive
      """,
  )
}

test "a unit that ends warm keeps its reason for having no holdover, and is measured at 0" {
  fast = ending_open_at(9, Fridge { outage_leak_factor: 2.0 }.rows())
  expect assess(fast, 35).outcome == :refused(:warmed_faster)
  expect assess_measured(fast, 35).outcome is :measured(figure, _) and figure.minutes == 0
  untried = ending_open_at(9, Fridge { outages: [] }.rows())
  expect assess_as_asked(untried, 35, each(false, true)).outcome == :refused(:no_outage)
}

test "a warm end can leave a unit with no stretch that counts" {
  rows = Fridge { outage_leak_factor: 2.0, outages: [(240, 3)] }.rows()
  expect assess_measured(Log("A", rows), 35).outcome is :measured(_, _)
  expect assess_measured(ending_open_at(9, rows), 35).outcome == :refused(:warmed_faster)
}

test "a warm unit is only measured at 0 if a stretch still counts, and else keeps its reason"
    with scenarios {
  warm_end: List<Celsius> = [9.6, 9.4, 9.2, 9, 8.8]
  short = scripted_rows([Outage { day: 2, insides: [5, 5.8, 6.5] }])
  passed = scripted_rows([Outage { day: 2, insides: rising(4.5, 0.4, 13) }])
  fleet = [
    to_csv("Short", short),
    to_csv("Short-warm", rows_ending_in(warm_end, short)),
    to_csv("Passed-warm", rows_ending_in(warm_end, passed)),
  ]
  expect_report(
    fleet,
    "--measured",
    """
      Cautious holdover in a 35 °C room, until the inside passes 8 °C
      Rank  Unit         Minutes    Holdover  Basis              Fitted up to  Outage checks
         1  Passed-warm        0  0 h 00 min  warmed 2026-06-02  2026-06-07    1 warmed faster
         2  Short             21  0 h 21 min  warmed 2026-06-02  2026-06-07    1 warmed faster

      No holdover promised (these may warm up sooner than any ranked unit)
      Short-warm  it warmed faster than predicted in an outage
      """,
  )
}
