// The times that the tests use. A log begins at `hour(0)`, or else at `june(1)`.
import ../local_time

fn midnight(date: Str) -> Moment { local_time.parse("{date} 00:00") else panic("that's a date") }

// This many hours after 2026-03-01 00:00.
pub fn hour(n: Int) -> Moment { midnight("2026-03-01") + n * 1h }

// This many minutes after `hour(0)`.
pub fn minute(n: Int) -> Moment { hour(0) + n * 1m }

// The midnight that begins this day of June 2026.
pub fn june(day: Int) -> Moment { midnight("2026-06-01") + (day - 1) * 24h }
