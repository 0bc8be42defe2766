// Times, counted in ticks. A tick is a tenth of a second, which is the time between two readings.
// Tick 0 is the start of 1970 on the meter's clock.
import time

pub const second = 10
pub const minute = 60 * second
pub const hour = 60 * minute
pub const day = 24 * hour

// The ticks from `start` up to `end`, which isn't included.
pub data Span { start: Int, end: Int }

pub fn Span.length(self) -> Int { @end - @start }
pub fn Span.has(self, tick: Int) -> Bool { @start <= tick < @end }
pub fn Span.overlaps(self, other: Span) -> Bool { @start < other.end and other.start < @end }

pub fn Span.widened(self, margin: Int) -> Span {
  Span { start: @start - margin, end: @end + margin }
}

pub fn Span.shifted(self, shift: Int) -> Span { Span { start: @start + shift, end: @end + shift } }

// How far the tick is from the nearest one in the span.
pub fn Span.distance_to(self, tick: Int) -> Int {
  if tick < @start { @start - tick } else if tick >= @end { tick - @end + 1 } else { 0 }
}

// A time as a file gives it: milliseconds on its own clock, and how many minutes that clock is
// ahead of UTC, if it says.
pub data Stamp { ms: Int, utc_offset: Int? }

// Reads a time such as 2027-01-04 06:30:12.5. It may have a T in place of the space, leave out the
// seconds, and end in Z or an offset such as +01:00.
pub fn Stamp.parse(text: [u8]) -> Stamp? {
  if text.size < 16 or text[10] is not ' ' | 'T' { return none }
  date = try time.Date.parse(text[..10])
  (clock, utc_offset) = try split_offset(text[11..])
  time_of_day = try time.TimeOfDay.parse(clock)
  Stamp { ms: date.day_number() * day * 100 + time_of_day.ms_since_midnight(), utc_offset }
}

fn split_offset(text: [u8]) -> ([u8], Int?)? {
  if text.strip_suffix("Z") is some(clock) { return (clock, 0) }
  at = text.size - 6
  if at < 0 or text[at] is not '+' | '-' { return (text, none) }
  offset = try time.TimeOfDay.parse(text[at + 1..])
  minutes = offset.ms_since_midnight() / 60_000
  (text[..at], if text[at] == '-' { -minutes } else { minutes })
}

// The clock that ticks are on. `utc_offset` is that of the log's first time, if it has one, and
// `has_changed` says that a later time has another, as when summer time ends.
pub data MeterClock { utc_offset: Int? = none, has_changed: Bool = false }

// Returns this time in milliseconds on that clock, or none if the two can't be lined up. A stamp
// without an offset is on the clock already, unless there's more than one that it could be on.
pub fn Stamp.ms_on_clock(self, clock: MeterClock) -> Int? {
  own_offset = @utc_offset else return if clock.has_changed { none } else { @ms }
  @ms + ((try clock.utc_offset) - own_offset) * 60_000
}

pub fn nearest_tick(ms: Int) -> Int { (ms + 50).floor_div(100) }

fn date_of(tick: Int) -> time.Date { time.date(Moment.from_ms(tick * 100)) }

// Such as 2027-01-04.
pub fn date_text(tick: Int) -> Text { "{date_of(tick)}" }

// Such as Mon 4 Jan.
pub fn day_text(tick: Int) -> Text {
  date = date_of(tick)
  weekday = ["Mon", "Tue", "Wed", "Thu", "Fri", "Sat", "Sun"][date.weekday() - 1]
  "{weekday} {date.day} {time.month_names[date.month - 1].first_bytes(3)}"
}

pub fn minute_text(tick: Int) -> Text {
  since_midnight = tick.floor_mod(day)
  "{(since_midnight / hour).zero_pad(2)}:{(since_midnight % hour / minute).zero_pad(2)}"
}

pub fn second_text(tick: Int) -> Text {
  "{minute_text(tick)}:{(tick.floor_mod(minute) / second).zero_pad(2)}"
}

pub fn tenth_text(tick: Int) -> Text { "{second_text(tick)}.{tick.floor_mod(second)}" }

// A tick on the meter's clock, and the offset with which a file gives it, if any.
pub data FileTime { tick: Int, utc_offset: Int? = none }

// It has the clock's offset, without which it couldn't be read back if the clocks change during the
// log.
pub fn MeterClock.time_at(self, tick: Int) -> FileTime {
  FileTime { tick, utc_offset: @utc_offset }
}

// The date and the time of day that the file has, as a tick.
pub fn MeterClock.as_written(self, given: FileTime) -> Int {
  (some(own_offset), some(clock_offset)) = (given.utc_offset, @utc_offset) else return given.tick
  given.tick + (own_offset - clock_offset) * minute
}

pub fn MeterClock.stamp_text(self, given: FileTime) -> Text {
  tick = @as_written(given)
  local = "{date_text(tick)} {tenth_text(tick)}"
  offset = given.utc_offset else return local
  "{local}{if offset < 0 { "-" } else { "+" }}{minute_text(offset.abs() * minute)}"
}

// A length of time, such as 12.5 s or 2 h.
pub fn length_text(length: Int) -> Text {
  (unit, name) = if length < 2 * minute {
    (second, "s")
  } else if length < hour {
    (minute, "min")
  } else if length < 2 * day {
    (hour, "h")
  } else {
    (day, "days")
  }

  number = (F64(length) / F64(unit)).to_fixed(1)
  "{number.trim_suffix(".0")} {name}"
}
