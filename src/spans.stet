// Finds the part of an outage's stretch that shows how long the unit stays cold by itself.
import ./exposures
import ./logs { Hundredths, Reading, warmest_safe }

// An inside that falls by this many °C was cooled, perhaps by a generator.
const min_cooling: Hundredths = 1

pub data Span {
  first: Reading,
  last: Reading,
  has_passed_limit: Bool,  // whether the stretch went above 8 °C afterward
  exposure: F64,           // in hundredths of a °C, times seconds
}

pub fn Span.length(self) -> Duration { @last.time - @first.time }

// How many readings come before the first one above 8 °C.
spec fn cold_count(readings: [Reading]) -> Int {
  readings.find_where(one => one.inside > 8) else readings.size
}

spec fn is_cooled(readings: [Reading], at: Int) -> Bool {
  0 <= at < readings.size
    and any earlier in 0..at { readings[earlier].inside - readings[at].inside >= 1 }
}

// The span runs from the last reading that was cooled, to where the inside last changed.
spec fn is_span(readings: [Reading], first: Int, last: Int) -> Bool {
  end = cold_count(readings)
  0 <= first <= last < end
    and (first == 0 or is_cooled(readings, first))
    and (every at in first + 1..end { not is_cooled(readings, at) })
    and (every at in last..end { readings[at].inside == readings[last].inside })
    and (last == first or readings[last - 1].inside != readings[last].inside)
}

// Takes one stretch's readings, in order. There's no span if the first is already above 8 °C.
pub fn find(readings: [Reading]) -> Span? {
  claim (result is none) == (cold_count(readings) == 0)
  claim if result is some(span) {
    span.has_passed_limit == (any one in readings { one.inside > 8 })
      and any last in 0..readings.size {
        any first in 0..=last {
          is_span(readings, first, last)
            and span.first == readings[first]
            and span.last == readings[last]
        }
      }
  }

  (first, last) = try bounds(readings)
  Span {
    first: readings[first],
    last: readings[last],
    has_passed_limit: readings.any(one => one.inside > warmest_safe),
    exposure: exposures.in_hundredth_seconds(readings[first..=last]),
  }
}

// Returns the positions of the span's first and last readings.
fn bounds(readings: [Reading]) -> (Int, Int)? {
  claim (result is none) == (cold_count(readings) == 0)
  claim if result is some((first, last)) { is_span(readings, first, last) }

  end = readings.find_where(one => one.inside > warmest_safe) else readings.size
  if end == 0 { return none }

  var first = 0, warmest = readings[0].inside
  for at in 1..end {
    invariant any earlier in 0..at { readings[earlier].inside == warmest }
    invariant every earlier in 0..at { readings[earlier].inside <= warmest }
    invariant 0 <= first < at and (first == 0 or is_cooled(readings, first))
    invariant every later in first + 1..at { not is_cooled(readings, later) }

    if warmest - readings[at].inside >= min_cooling { first = at }
    warmest = max(warmest, readings[at].inside)
  }

  // A sensor that repeats itself to the end may have frozen, so those readings show nothing.
  var last = end - 1
  while last > first and readings[last - 1].inside == readings[last].inside { last -= 1 }
  (first, last)
}

// A sensor that freezes earns no time, whenever it repeats itself and whatever the room does.
pub proof fn a_repeat_never_lengthens_the_span(repeated: [Reading]) {
  require repeated.size >= 2
  require repeated[repeated.size - 1].inside == repeated[repeated.size - 2].inside

  claim if find(repeated) is some(after) {
    find(repeated[..repeated.size - 1]) is some(before) and after.length() == before.length()
  }
}
