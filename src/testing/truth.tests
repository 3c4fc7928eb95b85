// Compares the holdover that a simulated unit is promised with how long it would really last.
import ../holdover { HotRoom }
import ../logs { Log }
import ../units { assess }

// The ranges that generated units are drawn from.
pub type TimeConstant = Int where 12 <= it <= 120
pub type Room = Int where 25 <= it <= 45
pub type OutageHour = Int where 0 <= it <= 18 * 24
pub type OutageHours = Int where 8 <= it <= 24
pub type DaysAgo = Int where 1 <= it <= 14

// These are leaks, as a percentage of the unit's usual one.
pub type Percent = Int where 70 <= it <= 200
pub type Jump = Int where 125 <= it <= 300
pub type OutageLeak = Int where 10 <= it <= 300

pub fn minutes_of(log: Log, room: HotRoom = 35) -> Int {
  assess(log, room).minutes() else panic("it should have a holdover")
}

// Cuts the power at the top of the thermostat's cycle, and waits for the inside to pass 8 °C.
pub fn true_minutes(leak: F64, room: F64) -> Int {
  var inside = 5.5, seconds = 0
  while inside <= 8.0 {
    inside += leak * (room - inside) / 3600.0
    seconds += 1
  }

  seconds / 60
}
