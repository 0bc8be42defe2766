// Times, counted in ticks. A tick is a tenth of a second, which is the time between two readings.
// Tick 0 is the start of 1970 on the meter's clock.

pub const second = 10
pub const minute = 60 * second
pub const hour = 60 * minute
pub const day = 24 * hour

pub fn nearest_tick(ms: Int) -> Int { (ms + 50).floor_div(100) }

// The ticks from `start` up to `end`, which isn't included.
pub data Span { start: Int, end: Int }

pub fn Span.length(self) -> Int { @end - @start }
pub fn Span.has(self, tick: Int) -> Bool { @start <= tick < @end }
pub fn Span.overlaps(self, other: Span) -> Bool { @start < other.end and other.start < @end }

pub fn Span.widened(self, margin: Int) -> Span {
  Span { start: @start - margin, end: @end + margin }
}

pub fn Span.shifted(self, shift: Int) -> Span { Span { start: @start + shift, end: @end + shift } }

// How far the tick is from the nearest one in the span.
pub fn Span.distance_to(self, tick: Int) -> Int {
  if tick < @start { @start - tick } else if tick >= @end { tick - @end + 1 } else { 0 }
}
