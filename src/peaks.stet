// How warm a unit gets while it has power and its door is shut, which is where an outage may begin.
// A unit whose log ends warm may begin from there too.
import time
import ./local_time
import ./logs { Celsius }
import ./steps { Routine, Step }

// A compressor that has run for this long and gained nothing isn't keeping up.
const stall_time = 2h

pub data Peaks {
  daily: List<Celsius>,       // the warmest of each day
  latest: Celsius,            // where the unit was last seen to stay
  warm_end: Celsius? = none,  // its last inside value, if its log ends warm
}

// Looks at every day from `first` on, including those with too little rest to be fitted.
pub fn since(first: time.Date, routine: Routine, warm_end: Celsius?) -> Peaks {
  claim result.warm_end == warm_end

  begin = routine.steps.partition_point(step => date_of(step) < first)
  held = without_cooling(routine.steps[begin..])
  last = held.last() else panic("the compressor rested on the first day")
  var daily = List<Celsius>()
  for day in held.chunks_by(step => date_of(step)) {
    daily.push(day.map(step => step.end.inside).max() else panic("a day has steps"))
  }

  // It takes two readings, so that one glitch can't set it.
  Peaks { daily, latest: min(last.start.inside, last.end.inside), warm_end }
}

fn date_of(step: Step) -> time.Date { local_time.date(step.start.time) }

// The steps in which the compressor rested or stalled. While it's cooling the inside, the warmth is
// left over from something else, such as an outage or a delivery.
fn without_cooling(some_steps: [Step]) -> List<Step> {
  var held = List<Step>(), earlier = 0
  for at, step in some_steps {
    // `earlier` follows `stall_time` behind, and never goes back past a break in the steps.
    if at > 0 and some_steps[at - 1].end.time != step.start.time { earlier = at }
    while step.end.time - some_steps[earlier].end.time >= stall_time { earlier += 1 }

    before = some_steps[earlier].start
    is_stalled = step.end.time - before.time >= stall_time and step.end.inside >= before.inside
    if step.compressor() == :off or is_stalled { held.push(step) }
  }

  held
}
