// A simulated refrigerator, whose true behavior the tests know. It's worked out minute by minute,
// and shares no code with the model.
import math
import random
import ../logs { Celsius, Compressor, DoorMark, Log, Reading, Rows }
import ./csv_lines { to_csv }
import ./times { hour, june }

pub data Fridge {
  unit: Text = "A",
  begins: Moment = hour(0),  // the hours below count from this
  days: Int = 20,
  time_constant: F64 = 40.0,        // in hours, which is 1 / leak
  final_leak_factor: F64 = 1.0,     // the leak changes steadily, to this many times what it was
  seal_fails_at_hour: Int? = none,  // from then on, the next factor applies to the leak
  seal_leak_factor: F64 = 2.0,
  outage_leak_factor: F64 = 1.0,       // anything but 1 is behavior that the model doesn't have
  cooling: F64 = 4.0,                  // in °C per hour
  cooling_fails_at_hour: Int? = none,  // from then on, the compressor runs but doesn't cool
  final_cooling_factor: F64 = 1.0,
  room_swing: F64 = 4.0,  // each day, the room goes this far above and below 24 °C
  warmest_hour: Int = 6,
  final_room_shift: F64 = 0.0,
  outages: List<(Int, Int)> = [(10 * 24, 6)],  // the hour that each begins, and its length in hours
  // how long the compressor waits after an outage, as behind a stabilizer
  restart_minutes: Int = 0,
  is_door_used: Bool = true,
  reading_minutes: Int = 10,
  probe_minutes: Int = 1,      // how far the inside sensor lags the air
  inside_step: Celsius = 0.1,  // the smallest change that the inside sensor shows
  noise: F64 = 0.04,           // each sensor's standard deviation, in °C
  seed: Int = 1,
}

// No noise, no door openings, and a room that's warmest in the afternoon.
const quiet = Fridge { warmest_hour: 15, is_door_used: false, noise: 0.0 }

// A quiet unit that cools by 3 °C an hour, and is logged every half hour from 2026-06-01. Its power
// fails at 10:00 on the third day.
pub fn quiet_fridge(unit: Str, days: Int, outage_hours: Int) -> Fridge {
  Fridge {
    ..quiet,
    unit,
    begins: june(1),
    days,
    cooling: 3.0,
    outages: [(2 * 24 + 10, outage_hours)],
    reading_minutes: 30,
  }
}

// A quiet unit that cools by 4 °C an hour, and is logged every 10 minutes from 2026-03-01. Its
// power fails at 07:00 on the 11th day.
pub fn finely_logged_fridge(unit: Str, days: Int, time_constant: F64, outage_hours: Int) -> Fridge {
  Fridge {
    ..quiet,
    unit,
    days,
    time_constant,
    cooling: 4.0,
    outages: [(10 * 24 + 7, outage_hours)],
    reading_minutes: 10,
  }
}

// A sensor has noise, and reads in whole steps.
fn Fridge.sense(self, truth: F64, step: Celsius, edit rng: random.Rng) -> Celsius {
  sensed = truth + @noise * rng.normal()
  count = (sensed * (100.0 / F64(step.units))).round().to_int() else panic("it's finite")
  logs.Hundredths.units(count * step.units)
}

// The thermostat keeps the inside between 3.5 and 5.5 °C. The door is opened three times a day.
pub fn Fridge.rows(self) -> Rows {
  var rng = random.new(@seed), rows = Rows {}, inside = 4.5, warm_air = 0.0, state = Compressor.off
  var wait = 0, probe = inside
  for minute in 0..@days * 1440 {
    time = @begins + minute * 1m
    progress = F64(minute) / F64(@days * 1440)
    phase = math.tau * F64(minute - 60 * (@warmest_hour - 6)) / 1440.0
    room = 24.0 + @room_swing * phase.sin() + @final_room_shift * progress
    is_outage = @outages.any(((first, hours)) => first <= minute / 60 < first + hours)
    if is_outage {
      state = :outage
      wait = @restart_minutes
    } else if wait > 0 {
      state = :off
      wait -= 1
    } else if inside >= 5.5 {
      state = :on
    } else if inside <= 3.5 or state == :outage {
      state = :off
    }

    if @is_door_used and minute % 1440 is 543 | 723 | 963 {
      rows.door_marks.push(DoorMark { time, door: :open })
      warm_air = 4.0
      inside += 0.2
    }

    if minute % @reading_minutes == 0 {
      rows.door_marks.push(DoorMark { time, door: :closed })
      rows.readings.push(Reading {
        time,
        inside: @sense(probe + warm_air, @inside_step, edit rng),
        room: @sense(room, 0.1, edit rng),
        compressor: state,
      })
    }

    var leak = (1.0 + (@final_leak_factor - 1.0) * progress) / @time_constant
    if @seal_fails_at_hour is some(first) and minute >= first * 60 { leak *= @seal_leak_factor }
    if is_outage { leak *= @outage_leak_factor }
    has_failed = @cooling_fails_at_hour is some(first) and minute >= first * 60
    cooling = if state == :on and not has_failed {
      @cooling * (1.0 + (@final_cooling_factor - 1.0) * progress)
    } else {
      0.0
    }

    inside += (leak * (room - inside) - cooling) / 60.0
    probe += (inside - probe) / F64(@probe_minutes)
    warm_air *= 0.85
  }

  rows
}

pub fn Fridge.log(self) -> Log { Log(@unit, @rows()) }

pub fn Fridge.csv(self) -> Text { to_csv(@unit, @rows()) }
