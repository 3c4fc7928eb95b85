// Which readings a door opening has spoiled.
import ./logs { Log }

// How long the air inside takes to settle once the door is closed.
pub const settling_time = 30m

// The door was seen open at or before `time`, and it hadn't since been seen closed for more than 30
// minutes. A door that's seen both open and closed at one time counts as open.
pub spec fn is_during_or_just_after_opening(log: Log, time: Moment) -> Bool {
  any opening in log.door_marks {
    opening.door == :open and opening.time <= time and every later in log.door_marks {
      if later.door == :closed and later.time > opening.time { time - later.time <= 30m }
    }
  }
}

pub fn disturbs(log: Log, time: Moment) -> Bool {
  claim result == is_during_or_just_after_opening(log, time)

  // What matters is the door's state when the settling time began, and every mark since.
  marks = log.door_marks[..]
  settled = marks.partition_point(mark => time - mark.time > settling_time)
  start = if settled == 0 {
    0
  } else {
    marks.partition_point(mark => mark.time < marks[settled - 1].time)
  }

  end = marks.partition_point(mark => mark.time <= time)
  marks[start..end].any(mark => mark.door == :open)
}
