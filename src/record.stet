// The meter's readings, and what they add up to over any stretch of time.
import ./level { Level, energy }
import ./ticks { Span }

pub data Reading { tick: Int, level: Level }

// What some readings add up to. `peak` is 0 if there are none.
pub data Summary { count: Int = 0, energy: i128 = 0, peak: Level = 0 }

pub fn Summary.plus(self, other: Summary) -> Summary {
  Summary {
    count: @count + other.count,
    energy: @energy + other.energy,
    peak: max(@peak, other.peak),
  }
}

// The energy mean in dB, or none if there are no readings.
pub fn Summary.mean(self) -> F64? {
  if @count == 0 { none } else { level.mean_decibels(@energy, @count) }
}

fn summarize(readings: [Reading]) -> Summary {
  claim is_summary_of(result, readings)

  var total = Summary {}
  for reading in readings {
    total = total.plus(Summary { count: 1, energy: energy(reading.level), peak: reading.level })
  }

  total
}

spec fn is_summary_of(summary: Summary, readings: [Reading]) -> Bool {
  summary.count == readings.size
    and summary.energy == readings.sum(reading => energy(reading.level))
    and readings.all(reading => reading.level <= summary.peak)
    and (summary.peak == 0 or readings.any(reading => reading.level == summary.peak))
}

fn is_in_order(readings: [Reading]) -> Bool {
  every at in 1..readings.size { readings[at - 1].tick < readings[at].tick }
}

// Each block of this many readings is added up once, so that drawing a week takes thousands of
// steps and not millions.
const block_size = 256

// Where the meter was off, there are no readings.
pub type Record { pub readonly readings: List<Reading>, blocks: List<Summary> }
  claim @readings.size > 0 and is_in_order(@readings)
  claim every later in 0..@readings.size {
    every earlier in 0..later { @readings[earlier].tick < @readings[later].tick }
  }
  claim @blocks.size == @readings.size / block_size
  claim every at, block in @blocks {
    is_summary_of(block, @readings[at * block_size..(at + 1) * block_size])
  }

pub fn Record.new(take readings: List<Reading>) -> Record {
  require readings.size > 0 and is_in_order(readings)
  claim result.readings == readings

  var blocks = List<Summary>()
  for at in 0..readings.size / block_size {
    blocks.push(summarize(readings[at * block_size..(at + 1) * block_size]))
  }

  Record { readings, blocks }
}

// Adds this many ticks to the time of every reading.
pub fn Record.shift_by(edit self, shift: Int) {
  claim are_shifted(@readings, old @readings, shift)

  for edit reading in @readings { reading.tick += shift }
}

pub spec fn are_shifted(readings: [Reading], logged: [Reading], shift: Int) -> Bool {
  readings.size == logged.size and every at, reading in readings {
    reading.tick == logged[at].tick + shift and reading.level == logged[at].level
  }
}

// From the first reading to the last.
pub fn Record.span(self) -> Span {
  Span { start: @readings[0].tick, end: @readings[@readings.size - 1].tick + 1 }
}

// The position of the first reading that's at or after the tick.
pub fn Record.position(self, tick: Int) -> Size {
  claim result <= @readings.size
  claim every at, reading in @readings { (at < result) == (reading.tick < tick) }

  @readings.partition_point(reading => reading.tick < tick)
}

// Adds up the readings that were taken during the span.
pub fn Record.summary(self, span: Span) -> Summary {
  require span.start <= span.end
  claim is_summary_of(result, @readings.filter(reading => span.start <= reading.tick < span.end))

  @summary_between(@position(span.start), @position(span.end))
}

// Whether readings are missing in the span, between the record's first and its last.
pub fn Record.has_gap_in(self, span: Span) -> Bool {
  inside = Span { start: max(span.start, @span().start), end: min(span.end, @span().end) }
  @position(inside.end) - @position(inside.start) < inside.length() and inside.length() > 0
}

fn Record.summary_between(self, from: Size, to: Size) -> Summary {
  require from <= to <= @readings.size
  claim is_summary_of(result, @readings[from..to])

  var total = Summary {}, at = from
  while at < to {
    block = at / block_size
    stop = min((block + 1) * block_size, to)
    is_whole_block = stop - at == block_size
    total = total.plus(if is_whole_block { @blocks[block] } else { summarize(@readings[at..stop]) })
    at = stop
  }

  total
}
