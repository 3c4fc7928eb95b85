import ./logs { Celsius }
import ./testing/hand_made { readings_of }

test "a span ends before the first reading above 8 °C" {
  expect bounds(readings_of([4, 6, 8, 8.01, 7, 7.5])) == (0, 2)
  expect bounds(readings_of([4, 8.01])) == (0, 0)
  expect find(readings_of([8.01, 7, 7.5])) is none
  expect find(readings_of([4, 8]))?.has_passed_limit == false
  expect find(readings_of([4, 8.01, 7]))?.has_passed_limit == true
}

test "a span begins at the last reading that's 1 °C below any earlier one" {
  expect bounds(readings_of([5.5, 5, 4.51, 5, 6])) == (0, 4)
  expect bounds(readings_of([5.5, 5, 4.5, 5, 6])) == (2, 4)
  expect bounds(readings_of([5.5, 3.5, 4, 4.5, 5, 6])) == (3, 5)
}

test "a span ends where its last run of equal values begins" {
  expect bounds(readings_of([4, 5, 5, 5])) == (0, 1)
  expect bounds(readings_of([4, 5, 5, 5, 9])) == (0, 1)
  expect bounds(readings_of([4, 5, 5, 5, 5.01])) == (0, 4)
  expect bounds(readings_of([5, 5, 5])) == (0, 0)
  expect bounds(readings_of([6, 5, 5, 5])) == (3, 3)
}

test "only the span's own readings add to its exposure" {
  // The inside averages 19.5 and then 18.5 °C below the room, for 1,800 seconds each.
  expect find(readings_of([5, 4, 5, 6, 6, 9]))?.exposure == (1950.0 + 1850.0) * 1800.0
}

// Half degrees from 5 to 8.5 °C, so that ties, falls of just 1 °C and the limit all come up often.
type Level = Int where 10 <= it <= 17

test "repeating the last reading never lengthens a span" (first: Level, rest: List<Level>) {
  insides: List<Celsius> = ([first] + rest).map(level => Celsius(Hundredths.units(50 * level)))
  repeated = insides + [insides[insides.size - 1]]
  expect find(readings_of(repeated))?.length() == find(readings_of(insides))?.length()
}
