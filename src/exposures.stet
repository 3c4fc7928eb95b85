// Exposure is how much warmer the room was than the inside, times how long. The heat that leaks in
// is proportional to it.
//
// It has three units here, because each use has to round in its own way. Working one out from
// another would change the answer for a log that lands exactly on a limit or on a whole minute.
// - A leak is a rise per degree-hour. It's only an estimate, so a rounded float will do.
// - Whether the room was warm enough depends on a sum's sign, so that's added up in integers.
// - A measured figure is rounded down to a minute, and mustn't come out just under a whole one. So
//   it keeps to hundredths of a °C and seconds, which a float adds up exactly if they're whole.
import ./logs { Hundredths, Reading, degrees }
import ./steps { Step }

// For a leak.
pub fn in_degree_hours(step: Step) -> F64 {
  (step.mean_room() - (degrees(step.start.inside) + degrees(step.end.inside)) / 2.0) * step.hours()
}

// For a limit: how far the exposure is above that of a room `gap` warmer than the inside. It's in
// halves of 0.01 °C, times microseconds.
pub fn exactly_beyond(step: Step, gap: Hundredths) -> i128 {
  i128((twice_mean_gap(step.start, step.end) - gap * 2).units) * step.length().micros()
}

// For a measured figure. `readings` follow on from each other.
pub fn in_hundredth_seconds(readings: [Reading]) -> F64 {
  var total = 0.0
  for at in 1..readings.size {
    start = readings[at - 1]
    end = readings[at]
    mean_gap = F64(twice_mean_gap(start, end).units) / 2.0
    total += mean_gap * (end.time - start.time).float_seconds()
  }

  total
}

fn twice_mean_gap(start: Reading, end: Reading) -> Hundredths {
  start.room - start.inside + end.room - end.inside
}
