// Reads the meter's log, a line at a time. A week is six million lines such as
// `2027-01-04 06:30:12.5,61.3`.
import ./bad_line { BadLine }
import ./level { Level }
import ./meter_clock { MeterClock, TimeProblem }
import ./record { Reading, Record }
import ./ticks
import ./written_time { WrittenTime }

pub table Problem | message: Str {
  bad_line        | "expected a time and a level, such as 2027-01-04 06:30:12.5,61.3"
  bad_level       | "the level isn't a number from 0 to 200 (leave it blank if there's none)"
  out_of_order    | "this time isn't later than the one before"
  no_readings     | "there are no readings"
  wrong_rate      | "the readings aren't a tenth of a second apart"
}

pub data MeterLog { record: Record, clock: MeterClock }

// Its times are in milliseconds.
pub type Parser {
  readings: List<Reading> = [],
  clock: MeterClock = MeterClock {},
  started_at: Int = 0,       // the first reading since the meter last stopped
  last_row_at: Int? = none,  // even if its level was blank
  pace: Pace = Pace {},
  line_number: Int = 0,
  has_header: Bool = false,
}
  // So no tenth of a second counts twice, and no log can make `Record.new` panic.
  claim every at in 1..@readings.size { @readings[at - 1].tick < @readings[at].tick }
  // A lost reading never counts as silence.
  claim every reading in @readings { reading.level > 0 }
  claim every reading in @readings {
    @pace.last_ms is some(last) and reading.tick <= tick_of(last, @started_at)
  }
  claim if @pace.last_ms is some(last) { @last_row_at is some(row) and last <= row }

pub fn Parser.new() -> Parser { Parser {} }

pub fn Parser.add_line(edit self, line: [u8]) {
  @line_number += 1
  @add_row(line.trim()) catch e {
    message = match e {
      Problem(problem) => problem.message
      TimeProblem(problem) => problem.message_in_log()
    }

    fail BadLine { line: @line_number, message }
  }
}

fn Parser.add_row(edit self, row: [u8]) {
  if row.is_empty() or row.starts_with("#") { return }

  (time_cell, rest) = row.cut(',')
  if @last_row_at is none and not @has_header and not begins_with_digit(time_cell) {
    @has_header = true
    return
  }

  written = WrittenTime.parse(unquoted(time_cell)) else fail Problem.bad_line
  level_cell = unquoted(rest else fail Problem.bad_line)
  if level_cell.has(',') { fail Problem.bad_line }
  ms = @advance_to(written)
  heard = parse_level(level_cell) else return
  if not @pace.runs_on_to(ms) { @started_at = ms }
  @pace.add_reading(ms)
  keep_loudest(edit @readings, Reading { tick: tick_of(ms, @started_at), level: heard })
}

// Returns none for a lost reading, which a meter leaves blank or writes as 0.
fn parse_level(cell: [u8]) -> Level? {
  if cell.is_empty() { return none }
  value = cell.to_float() else fail Problem.bad_level
  heard = level.from_decibels(value) else fail Problem.bad_level
  if heard == 0 { none } else { heard }
}

// If the readings drift against the clock that stamps them, two now and then fall in one tick.
fn keep_loudest(edit readings: List<Reading>, reading: Reading) {
  if edit readings.last() is some(latest) and latest.tick == reading.tick {
    latest.level = max(latest.level, reading.level)
  } else {
    readings.push(reading)
  }
}

const padding = ascii_set(" \t\"")

fn unquoted(cell: [u8]) -> [u8] { cell.trim_chars(padding) }

// A first row that begins like a time is read or refused, and never skipped as a header.
fn begins_with_digit(cell: [u8]) -> Bool {
  var rest = unquoted(cell)
  while rest.strip_prefix("\u{feff}") is some(after_mark) { rest = unquoted(after_mark) }
  rest.first() is some(byte) and byte.is_digit()
}

// Makes this the latest row's time, and returns it in milliseconds on the meter's clock.
fn Parser.advance_to(edit self, written: WrittenTime) -> Int {
  if @last_row_at is none { @clock.utc_offset = written.utc_offset }
  ms = @clock.ms_of(written)
  if ms != written.ms { @clock.has_changed = true }
  if @last_row_at is some(last) and ms <= last { fail Problem.out_of_order }
  @last_row_at = ms
  ms
}

// Ticks are counted from when the meter started. Rounding each time by itself would put two
// readings in one tick if the meter's times fell near the halves and wavered by a millisecond.
fn tick_of(ms: Int, started_at: Int) -> Int {
  ticks.nearest_tick(started_at) + ticks.nearest_tick(ms - started_at)
}

// Counts the steps from one reading to the next, before any is rounded or dropped.
type Pace { last_ms: Int? = none, tenths: Int = 0, others: Int = 0 }

// After a longer step than this allows, the meter may have restarted at any fraction of a tick.
fn Pace.runs_on_to(self, ms: Int) -> Bool { @last_ms is some(last) and ms - last < 250 }

fn Pace.add_reading(edit self, ms: Int) {
  if @last_ms is some(last) {
    if 80 <= ms - last <= 120 { @tenths += 1 } else { @others += 1 }
  }

  @last_ms = ms
}

// Its failures are the whole log's, so they have no line.
pub fn Parser.finish(take self) -> MeterLog {
  if @readings.is_empty() { fail Problem.no_readings }

  // Each reading counts for a tenth of a second, so a slower meter's would understate the energy.
  // A faster one's would overstate it, since only the loudest are kept.
  if @pace.tenths < @pace.others { fail Problem.wrong_rate }

  MeterLog { clock: @clock, record: Record(take @readings) }
}
