// The inside temperature that a holdover starts from, whether it's the model's or a measured one.
//
// The usual start is how warm the unit gets while it has power and its door is shut, which only the
// screened readings show. If its log has a warm end, it starts from its last value instead, unless
// that's cooler.
import time
import ./local_time
import ./logs { Celsius, Log }
import ./steps { Routine, Step }
import ./warm_ends

// A compressor that has run for this long and gained nothing isn't keeping up.
const stall_time = 2h

data Peaks {
  daily: List<Celsius>,  // the warmest of each day
  latest: Celsius,       // where the unit was last seen to stay
}

// The start is the warmest of the second warmest day's peak, where the unit was last seen to stay,
// and its warm end.
spec fn is_cautious(start: Celsius, seen: Peaks, warm_end: Celsius?) -> Bool {
  start >= seen.latest
    and not (warm_end is some(inside) and start < inside)
    and seen.daily.count(peak => peak > start) <= 1
    and (start == seen.latest or warm_end == start or seen.daily.count(peak => peak >= start) >= 2)
}

// `routine` is the log's, and `first` is the first day of its fit.
pub fn find(log: Log, routine: Routine, first: time.Date) -> Celsius {
  claim is_cautious(result, peaks_since(first, routine), warm_ends.find(log))
  claim result > 8 or not warm_ends.ends_warm(log)

  usual = usual_start(peaks_since(first, routine))
  if warm_ends.find(log) is some(last_inside) { max(usual, last_inside) } else { usual }
}

// The power may fail at the top of a cycle. The warmest day is left out, as it may be a glitch.
fn usual_start(seen: Peaks) -> Celsius {
  require seen.daily.size >= 2

  claim is_cautious(result, seen, none)

  sorted = seen.daily.sorted()
  start = max(sorted[sorted.size - 2], seen.latest)

  // None of the peaks before the last two is warmer, and sorting changes no count.
  spec cooler = sorted[..sorted.size - 2]
  prove cooler.count(peak => peak > start) == 0
  prove seen.daily.count(peak => peak > start) <= 1
  start
}

// Looks at every day from `first` on, including those with too little rest to be fitted.
fn peaks_since(first: time.Date, routine: Routine) -> Peaks {
  begin = routine.steps.partition_point(step => date_of(step) < first)
  held = without_cooling(routine.steps[begin..])
  last = held.last() else panic("the compressor rested on the first day")
  var daily = List<Celsius>()
  for day in held.chunks_by(step => date_of(step)) {
    daily.push(day.map(step => step.end.inside).max() else panic("a day has steps"))
  }

  // It takes two readings, so that one glitch can't set it.
  Peaks { daily, latest: min(last.start.inside, last.end.inside) }
}

fn date_of(step: Step) -> time.Date { local_time.date(step.start.time) }

// The steps in which the compressor rested or stalled. While it's cooling the inside, the warmth is
// left over from something else, such as an outage or a delivery.
fn without_cooling(some_steps: [Step]) -> List<Step> {
  var held = List<Step>(), earlier = 0
  for at, step in some_steps {
    // `earlier` follows `stall_time` behind, and never goes back past a break in the steps.
    if at > 0 and some_steps[at - 1].end.time != step.start.time { earlier = at }
    while step.end.time - some_steps[earlier].end.time >= stall_time { earlier += 1 }

    before = some_steps[earlier].start
    is_stalled = step.end.time - before.time >= stall_time and step.end.inside >= before.inside
    if step.compressor() == :off or is_stalled { held.push(step) }
  }

  held
}
