import ./faults { Signal }
import ./testing/edits { with_frozen_inside, with_signal }
import ./testing/simulated { Fridge, quiet_fridge }
import ./testing/times { hour }
import ./units { Refusal }

fn refused(unit: Str, reason: Refusal, take found: List<Fault>) -> Assessment {
  Assessment {
    unit,
    faults: found,
    unusable: [],
    worsening: none,
    fit: none,
    outcome: :refused(reason),
  }
}

// The report's lines, with the padding between columns taken out.
fn lines_of(ranked: [Assessment]) -> List<Text> {
  summary(ranked, 35).lines().map(line => line.words().list().join(" "))
}

test "each kind of fault is put into words, whether or not it has ended" {
  (signal, words) = each(
    (Signal.inside(4.4), "inside sensor stuck at 4.4 °C"),
    (Signal.room(24), "room sensor stuck at 24 °C"),
    (Signal.compressor(:on), "compressor or its sensor stuck on"),
    (Signal.compressor(:outage), "compressor sensor stuck at outage, with the inside still cold,"),
    (Signal.door(:open), "door or its sensor stuck open"),
    (Signal.door(:closed), "door unused or its sensor stuck closed"),
    (Signal.missing(:compressor), "compressor sensor stuck with no usable value"),
  )
  ended = Fault { signal, first: hour(0), last: hour(9), is_ongoing: false }
  ongoing = Fault { signal, first: hour(10), last: hour(20), is_ongoing: true }
  expect lines_of([refused("A", :no_outage, [ended, ongoing])]).last_items(3) == [
    "Sensor faults",
    "A {words} from 2026-03-01 00:00 to 2026-03-01 09:00",
    "A {words} from 2026-03-01 10:00 to 2026-03-01 20:00, and still is",
  ]
}

test "a unit with no holdover is listed with its reason, and never ranked" {
  reason = each(Refusal.all)
  expect lines_of([refused("A", reason, [])]) == [
    "No holdover promised (these may warm up sooner than any ranked unit)",
    "A {reason.message}",
  ]
  expect details(refused("A", reason, [])) == ""
}

test "a unit that has a holdover still has its past faults listed" {
  rows = with_signal(Fridge {}.rows(), :room(30), hour(24), hour(48))
  lines = lines_of(units.rank([logs.Log("A", rows)], 35))
  expect lines[2].starts_with("1 A ")
  expect lines[3..] == [
    "",
    "Sensor faults",
    "A room sensor stuck at 30 °C from 2026-03-02 00:00 to 2026-03-03 00:00",
  ]
}

test "the details give a check that failed its own verdict" {
  (outage_leak_factor, words) = each((1.6, "warmed faster"), (0.5, "stayed colder"))
  expect details(units.assess(Fridge { outage_leak_factor }.log(), 35)).ends_with("  {words}\n")
}

test "a figure in the details only has a sign if it rounds to less than zero" {
  (figure, shown) = each(
    (-0.0, "0.0"),
    (-1e-15, "0.0"),
    (-0.049, "0.0"),
    (-0.05, "-0.1"),
    (-10.0, "-10.0"),
    (0.15, "0.1"),
  )
  var one = units.assess(Fridge {}.log(), 35)
  edit fit = one.fit else panic("it was fitted")
  fit.fitted.cooling = figure
  fit.checks[0].predicted_rise = figure
  fit.checks[0].observed_rise = figure
  expect details(one).count(" {shown} °C") == 3
}

test "where the model's holdover is longer, the details keep it and still show the figure" {
  lines = details(units.assess_measured(Fridge {}.log(), 35), is_measuring: true).lines()
  expect lines[lines.size - 3].starts_with("Holdover assumes a time constant")
  expect lines[lines.size - 1].ends_with("matched  still cold, 119 min")
}

test "a unit that can't be measured has the column of measurements, left blank" {
  rows = with_frozen_inside(Fridge {}.rows(), hour(470), hour(480))
  lines = details(units.assess_measured(logs.Log("A", rows), 35), is_measuring: true).lines()
  expect lines[lines.size - 2].ends_with("Check    Measured")
  expect lines[lines.size - 1].ends_with("matched")
}

test "frozen runs go in order, between the stuck sensors and the missing values" {
  // The door opens at 09:03, which splits the first outage. The log ends during the second,
  // whose reading at 20:50 happens to be the frozen value too.
  var rows = Fridge { time_constant: 30.0, outages: [(243, 12), (474, 6)] }.rows()
  for (first, last) in [
    (hour(246), hour(249)),
    (hour(249) + 50m, hour(252)),
    (hour(477), hour(480)),
  ] {
    rows = with_frozen_inside(rows, first, last)
  }

  rows = with_signal(rows, :room(30), hour(300), hour(324))
  rows.unusable.push(logs.Row { time: hour(1) + 1m, inside: none, room: 24, compressor: :off })
  expect lines_of([units.assess(logs.Log("A", rows), 35)]).last_items(6) == [
    "Sensor faults",
    "A room sensor stuck at 30 °C from 2026-03-13 12:00 to 2026-03-14 12:00",
    "A inside sensor stuck or held by ice at 6.3 °C from 2026-03-11 06:00 to 2026-03-11 09:00",
    "A inside sensor stuck or held by ice at 8.9 °C from 2026-03-11 09:50 to 2026-03-11 12:00",
    "A inside sensor stuck or held by ice at 5.8 °C from 2026-03-20 20:50 to 2026-03-20 23:50",
    "A missing or impossible values in 1 row from 2026-03-01 01:01 to 2026-03-01 01:01",
  ]
}

type TimeConstant = Int where 12 <= it <= 60
type FirstReading = Int where 0 <= it <= 44
type FrozenSteps = Int where 3 <= it <= 30

test "a sensor that hides real warming is reported, and its outage earns no holdover" (
  time_constant: TimeConstant,
  first_reading: FirstReading,
  frozen_steps: FrozenSteps,
) {
  set_time_limit(120s)
  rows = Fridge {
    ..quiet_fridge("A", days: 7, outage_hours: 8),
    time_constant: F64(time_constant),
    reading_minutes: 10,
  }.rows()

  outage = rows.readings.filter(reading => reading.compressor == :outage)
  first = outage[first_reading]
  last = outage[min(first_reading + frozen_steps, outage.size - 1)]
  assessment = units.assess(logs.Log("A", with_frozen_inside(rows, first.time, last.time)), 35)
  is_reported = lines_of([assessment]).any(line => line.starts_with("A inside sensor stuck"))

  // Between these limits, it depends on the sensor's rounding.
  hidden_rise = last.inside - first.inside
  if hidden_rise >= 1.2 { expect is_reported and assessment.minutes() is none }
  if hidden_rise <= 0.7 { expect not is_reported and assessment.minutes() is not none }
}
