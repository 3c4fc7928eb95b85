// Writes rows as a logger would.
import ../local_time
import ../logs { Rows }

pub const header = "unit,time,inside_c,room_c,compressor,door\n"

// The rows as lines of a CSV log, with no header. A temperature that's missing is written as
// `lost`.
pub fn to_csv(unit: Str, rows: Rows, lost: Str = "") -> Text {
  var doors = Map.of(rows.door_marks, mark => (mark.time, mark.door)), text = ""
  for row in rows.readings.map(reading => reading.row()) + rows.unusable {
    inside = if row.inside is some(value) { "{value}" } else { copy lost }
    room = if row.room is some(value) { "{value}" } else { copy lost }
    compressor = if row.compressor is some(state) { "{state}" } else { "" }
    door = doors.swap_remove(row.time) else :closed
    text.add("{unit},{local_time.format(row.time)},{inside},{room},{compressor},{door}\n")
  }

  // The marks that are left have no row, so they're door events.
  for mark in rows.door_marks {
    if doors.has(mark.time) {
      text.add("{unit},{local_time.format(mark.time)},,,,{mark.door}\n")
    }
  }

  text
}
