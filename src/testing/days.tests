// Usable days, for the tests of what's worked out from them.
import ../logs { Celsius, Compressor, Log, Reading, Rows }
import ../model { Day }
import ../steps
import ./times { hour }

// No sensor is taken to be stuck.
pub fn usable_days_of(log: Log) -> List<Day> { model.usable_days(steps.screen(log, []).routine) }

// A log with no noise, and one rest a day, in which the inside warms by that day's rise. The room
// stays `gap` above the inside, so by default the day's leak is its rise / 20.
pub fn daily_rests(rises: [Celsius], length: Duration = 1h, gap: Celsius = 20) -> Log {
  var rows = Rows {}
  for day, rise in rises {
    // The 30 minutes after the night's gap aren't routine. These readings fill them, and make no
    // step.
    for (before, compressor) in [(1h, Compressor.off), (30m, Compressor.on)] {
      rows.readings.push(Reading { time: hour(24 * day) - before, inside: 4, room: 24, compressor })
    }

    for half in 0..=2 {
      inside: Celsius = if half == 2 { 4 + rise } else { 4 }
      time = hour(24 * day) + length * half / 2
      rows.readings.push(Reading { time, inside, room: inside + gap, compressor: :off })
    }
  }

  Log("A", rows)
}
