// Logs with no noise, whose readings are chosen so that a result can be worked out by hand.
import ../logs { Celsius, Compressor, DoorMark, Reading, Rows }
import ./csv_lines { to_csv }
import ./times { hour, june }

// The inside readings of an outage that begins at 06:00 on this day of June 2026.
pub data Outage { day: Int, insides: List<Celsius> }

// A hand-made log, with a reading every half hour from 2026-06-01. Between its outages, the inside
// rises from 3.5 to 5.5 °C in 4 hours, and then is cooled for an hour.
pub fn scripted_rows(
  outages: [Outage],
  days: Int = 7,
  leak_doubles_at: Moment? = none,
  leak_mended_at: Moment? = none,
) -> Rows {
  var rows = Rows {}, inside: Celsius = 4.1, compressor = Compressor.on
  for n in 0..days * 48 {
    time = june(1) + n * 30m
    scripted = outages.filter_map(one => one.insides.get(n - (one.day - 1) * 48 - 12))
    is_mended = leak_mended_at is some(end) and time >= end
    (inside, compressor) = if scripted.first() is some(value) {
      (value, :outage)
    } else if compressor == :outage or inside >= 5.5 {
      (4.8, :on)
    } else if compressor == :on {
      if inside == 4.8 { (4.1, :on) } else { (3.5, :off) }
    } else if leak_doubles_at is some(first) and time >= first and not is_mended {
      (inside + 0.5, :off)
    } else {
      (inside + 0.25, :off)
    }

    room: Celsius = if n % 2 == 0 { 23.9 } else { 24.1 }
    rows.readings.push(Reading { time, inside, room, compressor })
    rows.door_marks.push(DoorMark { time, door: :closed })
  }

  rows
}

// A sound unit, whose one outage is on 2026-06-02 and matches its model.
pub fn sound_rows(days: Int = 7, leak_doubles_at: Moment? = none) -> Rows {
  scripted_rows([Outage { day: 2, insides: rising(4.5, 0.24, 11) }], days, leak_doubles_at)
}

// A unit's lines of CSV, with one outage on 2026-06-03.
pub fn csv_with_outage(unit: Str, insides: [Celsius]) -> Text {
  to_csv(unit, scripted_rows([Outage { day: 3, insides }]))
}

pub fn rising(first: Celsius, step: Celsius, count: Int) -> List<Celsius> {
  List.filled_by(count, n => Celsius(first + step * n))
}

pub fn repeating(cycle: [Celsius], count: Int) -> List<Celsius> {
  List.filled_by(count, n => cycle[n % cycle.size])
}

pub fn held_by_ice(count: Int) -> List<Celsius> { repeating([5, 5.1, 5.2, 5.1], count) }

// Evenly spaced readings with these inside values. By default they're an outage's.
pub fn readings_of(
  insides: [Celsius],
  room: Celsius = 24,
  interval: Duration = 30m,
  compressor: Compressor = :outage,
  first: Moment = hour(0),
) -> List<Reading> {
  List.filled_by(insides.size, n => Reading {
    time: first + n * interval,
    inside: insides[n],
    room,
    compressor,
  })
}
