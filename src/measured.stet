// Holdover as the outages themselves showed it, for units that the model doesn't suit.
import ./holdover { HotRoom }
import ./logs { Celsius, Hundredths, warmest_safe }
import ./outages { Check }
import ./spans { Span }

// A span that begins any warmer has too little of the way left to scale up from.
const warmest_beginning: Celsius = 7

// A stretch that warmed faster than predicted has warmed if its span ends this far above the start.
const min_above_start: Hundredths = 1

const min_still_cold = 4h

// Only this many tenths of what a stretch showed are promised, for caution.
const promised_tenths = 7.0

// What every stretch is scaled to: the unit as it is today, on a hot day.
pub data Baseline { start: Celsius, routine_leak: F64, room: HotRoom }

pub type Kind = warmed | still_cold

// What one stretch of an outage showed.
pub data Figure { kind: Kind, minutes: Int, stretch_began: Moment }

// Returns none if the stretch doesn't count.
pub fn figure(checked: Check, baseline: Baseline) -> Figure? {
  claim (result is some(counted) and counted.kind == :warmed) == has_warmed(checked, baseline.start)
  claim (result is some(counted) and counted.kind == :still_cold)
    == (not has_warmed(checked, baseline.start) and has_lasted(checked))
  claim if result is some(counted) {
    counted.stretch_began == checked.first
      and counted.minutes >= 0
      and (baseline.start < 8 or counted.minutes == 0)
  }

  span = try checked.span
  if span.first.inside > warmest_beginning { return none }
  is_warmed = span.has_passed_limit
    or (checked.verdict == :warmed_faster and span.last.inside - baseline.start >= min_above_start)
  if not is_warmed and span.length() < min_still_cold { return none }
  Figure {
    kind: if is_warmed { :warmed } else { :still_cold },
    minutes: scaled_minutes(span, min(checked.fitted_leak, checked.prior_leak), baseline),
    stretch_began: checked.first,
  }
}

spec fn has_warmed(checked: Check, start: Celsius) -> Bool {
  checked.span is some(span)
    and span.first.inside <= 7
    and (span.has_passed_limit
      or (checked.verdict == :warmed_faster and span.last.inside - start >= 1))
}

spec fn has_lasted(checked: Check) -> Bool {
  checked.span is some(span) and span.first.inside <= 7 and span.last.time - span.first.time >= 4h
}

// `leak_then` is the unit's leak at the time of the stretch. A few noisy days can put it below 0.
fn scaled_minutes(span: Span, leak_then: F64, baseline: Baseline) -> Int {
  if baseline.start >= warmest_safe or span.exposure <= 0.0 or leak_then <= 0.0 { return 0 }

  // Dividing only once keeps a figure that's exactly a whole minute from rounding to the one below.
  way_left = F64((warmest_safe - baseline.start).units)
  way_then = F64((warmest_safe - min(span.first.inside, baseline.start)).units)
  hot_gap = F64((baseline.room - baseline.start).units)
  minutes = span.exposure * way_left * promised_tenths / (hot_gap * way_then * 10.0 * 60.0)
  holdover.whole_minutes(minutes * min(leak_then / baseline.routine_leak, 1.0))
}

// Whether `one` has a better right than `other` to be the measured holdover, ties aside.
spec fn outweighs(one: Figure, other: Figure) -> Bool {
  match one.kind {
    :warmed => other.kind == :still_cold or one.minutes < other.minutes
    :still_cold => other.kind == :still_cold and one.minutes > other.minutes
  }
}

// The shortest warmed figure, or else the longest still cold one. The latest wins a tie.
pub spec fn is_deciding(chosen: Figure, checks: [Check], baseline: Baseline) -> Bool {
  any winner in 0..checks.size {
    figure(checks[winner], baseline) == chosen and every at in 0..checks.size {
      if figure(checks[at], baseline) is some(other) {
        if at <= winner { not outweighs(other, chosen) } else { outweighs(chosen, other) }
      }
    }
  }
}

// Returns the measured holdover. `checks` are in order of time.
pub fn deciding_figure(checks: [Check], baseline: Baseline) -> Figure? {
  claim (result is none) == every one in checks { figure(one, baseline) is none }
  claim if result is some(chosen) { is_deciding(chosen, checks, baseline) }

  // Nobody is promised longer than the unit was seen to take to warm.
  claim every one in checks {
    if has_warmed(one, baseline.start) {
      result is some(chosen)
        and figure(one, baseline) is some(seen)
        and chosen.minutes <= seen.minutes
    }
  }

  var chosen: Figure? = none
  for one in checks {
    next = figure(one, baseline) else continue
    if chosen is some(earlier) and not next.replaces(earlier) { continue }
    chosen = next
  }

  chosen
}

fn Figure.replaces(self, earlier: Figure) -> Bool {
  match earlier.kind {
    :warmed => @kind == :warmed and @minutes <= earlier.minutes
    :still_cold => @kind == :warmed or @minutes >= earlier.minutes
  }
}
