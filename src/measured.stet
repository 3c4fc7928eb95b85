// Holdover as the outages themselves showed it, for units that the model doesn't suit.
import ./holdover { HotRoom }
import ./logs { Celsius, Hundredths, warmest_safe }
import ./outages { Check }
import ./spans { Span }

// A span that begins any warmer has too little of the way left to scale up from.
const warmest_beginning: Celsius = 7

// A stretch that warmed faster than predicted has warmed if its span ends this far above the start.
const min_rise: Hundredths = 1

const min_still_cold = 4h

// Only this many tenths of what a stretch showed are promised, for caution.
const promised_tenths = 7.0

// What every stretch is scaled to: the unit as it is today, on a hot day.
pub data Baseline { start: Celsius, routine_leak: F64, room: HotRoom }

pub type Kind = warmed | still_cold

// What one stretch of an outage showed.
pub data Figure { kind: Kind, minutes: Int, stretch_began: Moment }

// Returns none if the stretch doesn't count.
pub fn figure(checked: Check, baseline: Baseline) -> Figure? {
  claim (result is some(counted) and counted.kind == :warmed) == has_warmed(checked, baseline.start)
  claim (result is some(counted) and counted.kind == :still_cold)
    == (not has_warmed(checked, baseline.start) and has_lasted(checked))
  claim if result is some(counted) {
    counted.stretch_began == checked.first
      and counted.minutes >= 0
      and (baseline.start < 8 or counted.minutes == 0)
  }

  span = try checked.span
  if span.first.inside > warmest_beginning { return none }
  is_warmed = span.has_passed_limit
    or (checked.verdict == :warmed_faster and span.last.inside - baseline.start >= min_rise)
  if not is_warmed and span.length() < min_still_cold { return none }
  Figure {
    kind: if is_warmed { :warmed } else { :still_cold },
    minutes: scaled_minutes(span, checked.fitted_leak, baseline),
    stretch_began: checked.first,
  }
}

spec fn has_warmed(checked: Check, start: Celsius) -> Bool {
  checked.span is some(span)
    and span.first.inside <= 7
    and (span.has_passed_limit
      or (checked.verdict == :warmed_faster and span.last.inside - start >= 1))
}

spec fn has_lasted(checked: Check) -> Bool {
  checked.span is some(span) and span.first.inside <= 7 and span.last.time - span.first.time >= 4h
}

// `leak_then` is the leak of the model that checked the stretch.
fn scaled_minutes(span: Span, leak_then: F64, baseline: Baseline) -> Int {
  if baseline.start >= warmest_safe or span.exposure <= 0.0 { return 0 }

  // Dividing only once keeps a figure that's exactly a whole minute from rounding to the one below.
  way_left = F64((warmest_safe - baseline.start).units)
  way_then = F64((warmest_safe - min(span.first.inside, baseline.start)).units)
  hot_gap = F64((baseline.room - baseline.start).units)
  minutes = span.exposure * way_left * promised_tenths / (hot_gap * way_then * 10.0 * 60.0)
  holdover.whole_minutes(minutes * min(leak_then / baseline.routine_leak, 1.0))
}
