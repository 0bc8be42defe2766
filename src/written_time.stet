// Reads and writes the times in files. Each is on its own clock, which may not be the meter's.
import time
import ./ticks { day, minute }
import ./time_text { date_text, minute_text, tenth_text }

// A time as a file gives it: milliseconds on its own clock, and how many minutes that clock is
// ahead of UTC, if it says.
pub data WrittenTime { ms: Int, utc_offset: Int? }

// Reads a time such as 2027-01-04 06:30:12.5. It may have a T in place of the space, leave out the
// seconds, and end in Z or an offset such as +01:00.
pub fn WrittenTime.parse(text: [u8]) -> WrittenTime? {
  if text.size < 16 or text[10] is not ' ' | 'T' { return none }
  date = try time.Date.parse(text[..10])
  (clock, utc_offset) = try split_offset(text[11..])
  time_of_day = try time.TimeOfDay.parse(clock)
  WrittenTime { ms: date.day_number() * day * 100 + time_of_day.ms_since_midnight(), utc_offset }
}

fn split_offset(text: [u8]) -> ([u8], Int?)? {
  if text.strip_suffix("Z") is some(clock) { return (clock, 0) }
  at = text.size - 6
  if at < 0 or text[at] is not '+' | '-' { return (text, none) }
  offset = try time.TimeOfDay.parse(text[at + 1..])
  minutes = offset.ms_since_midnight() / 60_000
  (text[..at], if text[at] == '-' { -minutes } else { minutes })
}

// To the nearest tenth of a second.
pub fn WrittenTime.text(self) -> Text {
  tick = ticks.nearest_tick(@ms)
  local = "{date_text(tick)} {tenth_text(tick)}"
  offset = @utc_offset else return local
  "{local}{if offset < 0 { "-" } else { "+" }}{minute_text(offset.abs() * minute)}"
}
