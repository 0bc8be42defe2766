// Moves the times in files onto the meter's clock and back, by their UTC offsets.
import ./ticks
import ./written_time { WrittenTime }

// The clock that ticks are on. `utc_offset` is that of the log's first time, if it has one, and
// `has_changed` says that a later time has another, as when summer time ends.
pub data MeterClock { utc_offset: Int? = none, has_changed: Bool = false }

// A tick on the meter's clock, and the UTC offset with which a file writes it, if any.
pub data MeterTime { tick: Int, written_offset: Int? = none }

// Returns the time in milliseconds on this clock, or none if the two can't be lined up. A time
// without an offset is on the clock already, unless there's more than one that it could be on.
pub fn MeterClock.ms_of(self, written: WrittenTime) -> Int? {
  own_offset = written.utc_offset else return if @has_changed { none } else { written.ms }
  written.ms + ((try @utc_offset) - own_offset) * 60_000
}

// It has the clock's offset, without which it couldn't be read back if the clocks change during the
// log.
pub fn MeterClock.time_at(self, tick: Int) -> MeterTime {
  MeterTime { tick, written_offset: @utc_offset }
}

// The date and the time of day that the file has, as a tick.
pub fn MeterClock.as_written(self, time: MeterTime) -> Int {
  (some(own_offset), some(clock_offset)) = (time.written_offset, @utc_offset) else return time.tick
  time.tick + (own_offset - clock_offset) * ticks.minute
}

pub fn MeterClock.write(self, time: MeterTime) -> Text {
  WrittenTime { ms: @as_written(time) * 100, utc_offset: time.written_offset }.text()
}
