// Moves the times in files onto the meter's clock and back, by their UTC offsets.
import ./ticks
import ./written_time { WrittenTime }

// The clock that ticks are on. `utc_offset` is that of the log's first time, if it has one, and
// `has_changed` says that a later time has another, as when summer time ends.
pub data MeterClock { utc_offset: Int? = none, has_changed: Bool = false }

// A tick on the meter's clock, and the UTC offset with which a file writes it, if any.
pub data MeterTime { tick: Int, written_offset: Int? = none }

pub table TimeProblem | message: Str {
  bad_time            | "expected a time such as 2027-01-04 06:30:12"
  stray_offset        | "this time has a UTC offset, but the log's times have none"
  no_offset           | "the log's UTC offset changes, so this time needs an offset too"
}

// A time in the log is one of "the log's times", so it's set against the first.
pub fn TimeProblem.message_in_log(self) -> Str {
  match self {
    :stray_offset => "this time has a UTC offset, but the log's first time has none"
    :bad_time | :no_offset => @message
  }
}

// Returns the time in milliseconds on this clock. One without an offset is on the clock already,
// unless there's more than one clock that it could be on.
pub fn MeterClock.ms_of(self, written: WrittenTime) -> Int {
  own_offset = written.utc_offset else {
    if @has_changed { fail TimeProblem.no_offset }
    return written.ms
  }

  clock_offset = @utc_offset else fail TimeProblem.stray_offset
  written.ms + (clock_offset - own_offset) * 60_000
}

// Reads a time in the timetable or the corrections file, to the nearest tick.
pub fn MeterClock.parse(self, cell: Str) -> MeterTime {
  written = WrittenTime.parse(cell) else fail TimeProblem.bad_time
  MeterTime { tick: ticks.nearest_tick(@ms_of(written)), written_offset: written.utc_offset }
}

// It has the clock's offset, without which it couldn't be read back if the clocks change during the
// log.
pub fn MeterClock.time_at(self, tick: Int) -> MeterTime {
  MeterTime { tick, written_offset: @utc_offset }
}

// The date and the time of day that the file has, as a tick.
pub fn MeterClock.as_written(self, time: MeterTime) -> Int {
  (some(own_offset), some(clock_offset)) = (time.written_offset, @utc_offset) else return time.tick
  time.tick + (own_offset - clock_offset) * ticks.minute
}

pub fn MeterClock.write(self, time: MeterTime) -> Text {
  WrittenTime { ms: @as_written(time) * 100, utc_offset: time.written_offset }.text()
}
