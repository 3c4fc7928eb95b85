import ./outages { Verdict }
import ./testing/hand_made { readings_of }
import ./testing/times { hour }

const usual = Baseline { start: 5.5, routine_leak: 0.025, room: 35 }

// A stretch with these inside readings, by default half an hour apart in a room at 24 °C.
fn stretch_of(
  insides: [Celsius],
  verdict: Verdict = :inconclusive,
  room: Celsius = 24,
  interval: Duration = 30m,
) -> Check {
  readings = readings_of(insides, room, interval)
  Check {
    first: hour(0),
    last: readings[readings.size - 1].time,
    observed_rise: 0.0,
    predicted_rise: 0.0,
    verdict,
    fitted_leak: 0.025,
    prior_leak: 0.025,
    worst_leak: none,
    frozen: none,
    span: spans.find(readings),
  }
}

fn kind_of(checked: Check) -> Kind? { figure(checked, usual)?.kind }

test "a stretch that warmed for 4 hours, with a little less leak than today's, gives 72 minutes" {
  // Its span has 4,296 degree-minutes, and 4296 / 29.5 * 0.7 * (2.5 / 3.5) * 0.997 is 72.6.
  checked = stretch_of([4.5, 4.9, 5.3, 5.7, 6.1, 6.5, 6.9, 7.3, 7.7, 8.1])
  expect figure(checked, Baseline { ..usual, routine_leak: 0.025 / 0.997 })
    == Figure { kind: :warmed, minutes: 72, stretch_began: hour(0) }
}

test "a stretch only counts if its span begins at 7 °C or less" {
  expect kind_of(stretch_of([7, 7.5, 8.5])) == :warmed
  expect kind_of(stretch_of([each(7.01, 8.01), 7.5, 8.5])) is none
  expect kind_of(stretch_of([7.8, 6.8, 7.5, 8.5])) == :warmed
}

test "a stretch that warmed faster has warmed if it ends 1 °C above the unit's start" {
  expect kind_of(stretch_of([6, 6.5], :warmed_faster)) == :warmed
  expect kind_of(stretch_of([4, 6.49], :warmed_faster)) is none
  expect kind_of(stretch_of([4, 8], each(:matched, :stayed_colder, :inconclusive))) is none
}

test "still cold takes a span of 4 hours, whatever the verdict" {
  verdict = each(Verdict.all)
  expect kind_of(stretch_of([5, 5.1], verdict, interval: 4h)) == :still_cold
  expect kind_of(stretch_of([5, 5.1], verdict, interval: 4h - 1s)) is none
  expect kind_of(stretch_of([5, 5.1, 5.1, 5.1], verdict, interval: 3h)) is none
}

test "a figure is 0 from a start of 8 °C, in a cold room, or for a span of one reading" {
  too_warm = Baseline { ..usual, start: each(8, 9, 35, 40) }
  expect figure(stretch_of([5, 6, 9]), too_warm)?.minutes == 0
  expect figure(stretch_of([5, 6, 9], room: -10), usual)?.minutes == 0
  expect figure(stretch_of([5, 5, 5, 9]), usual)?.minutes == 0
}

test "a figure is 0 if the days up to its stretch showed no leak" {
  expect figure(Check { ..stretch_of([5, 6, 9]), prior_leak: each(0.0, -0.01) }, usual)?.minutes
    == 0
}

test "a figure that's exactly a whole minute isn't rounded to the one below" {
  // The room is as far above the inside as the hot day is above the start.
  tens = each(1..=100)
  expect figure(stretch_of([5.5, 5.7, 9], room: 35.1, interval: tens * 10m), usual)?.minutes
    == 7 * tens
}

// A figure as NOTES.md defines it, in exact fractions. The leaks are in any one unit.
fn plain_minutes(insides: [Int], room: Int, start: Int, hot_day: Int, leaks: (Int, Int)) -> Int {
  if start >= 800 { return 0 }
  var above = 0, below = 2 * (hot_day - start)
  for at in 1..insides.size { above += (2 * room - insides[at - 1] - insides[at]) * 30 }
  if insides[0] < start {
    above *= 800 - start
    below *= 800 - insides[0]
  }

  if leaks.0 < leaks.1 {
    above *= leaks.0
    below *= leaks.1
  }

  max(above * 7 / (below * 10), 0)
}

type Beginning = Celsius where 2 <= it <= 7
type Start = Celsius where 2 <= it <= 9
type Rise = Int where 1 <= it <= 60

test "a figure agrees with the same arithmetic in exact fractions" (
  beginning: Beginning,
  rises: List<Rise>,
  room: Celsius,
  start: Start,
  hot_day: HotRoom,
) {
  var insides: List<Celsius> = [beginning]
  for rise in rises {
    next = insides[insides.size - 1] + Hundredths.units(rise)
    if next <= 8 { insides.push(Celsius(next)) }
  }

  // Halving a float is exact, so the answers have to be equal.
  leaks = each((2, 4), (4, 4), (5, 4))
  smaller = F64(leaks.0)
  (fitted_leak, prior_leak) = each((smaller, smaller), (smaller, 6.0), (6.0, smaller))
  checked = Check { ..stretch_of(insides + [9], room: room), fitted_leak, prior_leak }
  baseline = Baseline { start, routine_leak: F64(leaks.1), room: hot_day }
  expect figure(checked, baseline)?.minutes
    == plain_minutes(insides.map(one => one.units), room.units, start.units, hot_day.units, leaks)
}

// The position of the stretch that decides, among some that lasted these hours and then warmed or
// stayed cold.
fn winner(stretches: [(Kind, Int)]) -> Int? {
  checks = List.filled_by(stretches.size, n => {
    (kind, hours) = stretches[n]
    insides: List<Celsius> = if kind == :warmed { [5.5, 6, 9] } else { [5.5, 6] }
    Check { ..stretch_of(insides, interval: hours * 1h), first: hour(n) }
  })

  chosen = try deciding_figure(checks, usual)
  checks.find_where(one => one.first == chosen.stretch_began)
}

test "the shortest warmed stretch decides, however long or short the still cold ones are" {
  expect winner([(:warmed, 7), (:warmed, 6), (:warmed, 8)]) == 1
  expect winner([(:still_cold, each(5, 20)), (:warmed, 6), (:still_cold, each(5, 20))]) == 1
}

test "with none that warmed, the longest still cold stretch decides" {
  expect winner([(:still_cold, 5), (:still_cold, 9), (:still_cold, 6)]) == 1
  expect winner([(:still_cold, 3)]) is none
  expect winner([]) is none
}

test "the latest stretch wins a tie" {
  kind = each(Kind.all)
  expect winner([(kind, 6), (kind, 6), (:still_cold, 4)]) == 1
}
