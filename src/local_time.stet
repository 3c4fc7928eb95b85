// Times as people in Rwanda read and write them. Rwanda is on UTC+2 all year.
import time

const utc_offset = 2h

// Reads an RFC 3339 time, or a local one such as "2026-03-01 14:05", with or without its seconds.
pub fn parse(text: Str) -> Moment? {
  time.parse("{text}:00+02:00") else time.parse("{text}+02:00") else time.parse(text)
}

// Reads a date such as "2026-03-01", and returns the midnight that begins it.
pub fn parse_midnight(text: Str) -> Moment? {
  time.Date.parse(text).map(day => day.start_of_day() - utc_offset)
}

pub fn date(moment: Moment) -> time.Date { time.date(moment + utc_offset) }

pub fn format(moment: Moment) -> Text {
  clock = time.time_of_day(moment + utc_offset)
  "{date(moment)} {clock.hour.zero_pad(2)}:{clock.minute.zero_pad(2)}"
}

test "a time with no offset is local" {
  text = each("2026-03-01 00:30", "2026-03-01T00:30:00", "2026-02-28T22:30:00Z")
  expect parse(text).map(moment => format(moment)) == "2026-03-01 00:30"
}

expect parse(each("", "2026-03-01", "2026-02-30 10:00", "01/03/2026 10:00")) is none
