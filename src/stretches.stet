// Splits the outages into stretches. A door opening, a gap or a stuck sensor ends a stretch.
import ./steps { Step }

// The steps from `first` until `end` follow on from each other, and no others join them.
pub spec fn is_stretch(outage_steps: [Step], first: Int, end: Int) -> Bool {
  0 <= first < end <= outage_steps.size
    and (every at in first + 1..end {
      outage_steps[at].start.time == outage_steps[at - 1].end.time
    })
    and (first == 0 or outage_steps[first].start.time != outage_steps[first - 1].end.time)
    and (end == outage_steps.size or outage_steps[end].start.time != outage_steps[end - 1].end.time)
}

// Returns where each stretch's steps begin and end, in order.
pub fn split(outage_steps: [Step]) -> List<(Int, Int)> {
  claim every (first, end) in result { is_stretch(outage_steps, first, end) }

  // No step is left out.
  claim every at in 0..outage_steps.size {
    any (first, end) in result { first <= at < end }
  }

  var found = List<(Int, Int)>(), first = 0
  for at, step in outage_steps {
    invariant every done in 0..first {
      any (begin, end) in found { begin <= done < end }
    }

    invariant first == 0
      or first == outage_steps.size
      or outage_steps[first].start.time != outage_steps[first - 1].end.time

    // The steps from `first` to `at` follow on from each other.
    invariant every i in first..at {
      i + 1 < outage_steps.size and outage_steps[i + 1].start.time == outage_steps[i].end.time
    }

    if outage_steps.get(at + 1) is some(next) and next.start.time == step.end.time { continue }
    found.push((first, at + 1))
    first = at + 1
  }

  found
}
