import ./logs { Celsius }
import ./testing/days { daily_rests, usable_days_of }
import ./testing/simulated { Fridge }

fn worsening_of(fridge: Fridge) -> Worsening? { worsening(usable_days_of(fridge.log())) }

test "a growing leak is flagged" {
  // The middles of the first and the last 14 days are at 7 and 49 days, of 56.
  found = worsening_of(Fridge { days: 56, final_leak_factor: 1.4 }) else panic("it's worsening")
  expect found.growth.is_near((1.0 + 0.4 * 49.0 / 56.0) / (1.0 + 0.4 * 7.0 / 56.0), 0.03)
  expect "{found.first} {found.last}" == "2026-03-01 2026-03-14"
}

test "ten days are the fewest that can show it" {
  expect worsening_of(Fridge { days: 10, final_leak_factor: 3.0 }) is not none
  expect worsening_of(Fridge { days: each(0, 1, 9), final_leak_factor: 3.0 }) is none
}

test "a warmer season, a weaker compressor, an improvement or a slight drift isn't flagged" {
  fridge = each(
    Fridge { final_room_shift: 10.0 },
    Fridge { final_cooling_factor: 0.4 },
    Fridge { final_leak_factor: 0.6 },
    Fridge { final_leak_factor: 1.1 },
  )
  expect worsening_of(Fridge { ..fridge, days: 56 }) is none
}

type TimeConstant = Int where 12 <= it <= 150
type Days = Int where 10 <= it <= 45

test "a steady unit isn't flagged" (time_constant: TimeConstant, days: Days, seed: u16) {
  set_time_limit(120s)
  expect worsening_of(Fridge { time_constant: F64(time_constant), days, seed }) is none
}

// Each spell is a number of days, and how much the inside warms on each of them.
fn worsening_in(spells: [(Int, Celsius)]) -> Worsening? {
  rises = spells.flat_map(((count, rise)) => List.filled(count, rise))
  worsening(usable_days_of(daily_rests(rises)))
}

test "the flag takes 15% over 14 days, or 50% over 3" {
  expect worsening_in([(14, 1), (14, 1.14)]) is none
  expect worsening_in([(14, 1), (14, 1.16)]) is not none
  expect worsening_in([(25, 1), (3, 1.49)]) is none
  expect worsening_in([(25, 1), (3, 1.51)]) is not none
}

test "growth that's within three standard errors isn't flagged" {
  // The first fortnight's standard error is a rise of 0.139.
  expect worsening_in([(7, 0.5), (7, 1.5), (14, 1.41)]) is none
  expect worsening_in([(7, 0.5), (7, 1.5), (14, 1.42)]) is not none
}

test "a unit that was repaired is judged against its repaired state" {
  found = worsening_in([(14, 2), (14, 1), (14, 1.3)]) else panic("it's worsening")
  expect found.growth.is_near(1.3, 1e-9)
  expect "{found.first} {found.last}" == "2026-03-15 2026-03-28"
}
