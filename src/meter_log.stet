// Reads the meter's log, a line at a time. A week is six million lines such as
// `2027-01-04 06:30:12.5,61.3`.
import ./level
import ./record { Reading, Record }
import ./ticks { MeterClock, Stamp }

pub table Problem | message: Str {
  bad_line        | "expected a time and a level, such as 2027-01-04 06:30:12.5,61.3"
  bad_level       | "the level isn't a number from 0 to 200 (leave it blank if there's none)"
  stray_offset    | "this time has a UTC offset, but the log's first time has none"
  no_offset       | "the log's UTC offset changes, so this time needs an offset too"
  out_of_order    | "this time isn't at least a tenth of a second after the one before"
  no_readings     | "there are no readings"
  too_sparse      | "the readings aren't a tenth of a second apart"
}

pub data LogError { problem: Problem, line: Int? }

pub data MeterLog { record: Record, clock: MeterClock }

pub type Parser {
  readings: List<Reading> = [],
  clock: MeterClock = MeterClock {},
  started_at: Int = 0,     // the first time since the meter was last off, in milliseconds
  last_tick: Int? = none,  // of the latest row, even if its level was blank
  line_number: Int = 0,
  has_header: Bool = false,
}
  // So no log can make `Record.new` panic.
  claim every at in 1..@readings.size { @readings[at - 1].tick < @readings[at].tick }
  claim every reading in @readings { @last_tick is some(last) and reading.tick <= last }

pub fn Parser.new() -> Parser { Parser {} }

pub fn Parser.add_line(edit self, line: [u8]) {
  @line_number += 1
  @add_row(line.trim()) catch problem { fail LogError { problem, line: @line_number } }
}

fn Parser.add_row(edit self, row: [u8]) {
  if row.is_empty() or row.starts_with("#") { return }

  (time_cell, rest) = row.cut(',')
  if @last_tick is none and not @has_header and not time_cell.any(byte => byte.is_digit()) {
    @has_header = true
    return
  }

  stamp = Stamp.parse(unquoted(time_cell)) else fail Problem.bad_line
  level_cell = unquoted(rest else fail Problem.bad_line)
  if level_cell.has(',') { fail Problem.bad_line }
  tick = @tick_of(stamp)
  if @last_tick is some(last) and tick <= last { fail Problem.out_of_order }
  @last_tick = tick
  if level_cell.is_empty() { return }

  value = level_cell.to_float() else fail Problem.bad_level
  @readings.push(Reading { tick, level: level.from_decibels(value) else fail Problem.bad_level })
}

const padding = ascii_set(" \t\"")

fn unquoted(cell: [u8]) -> [u8] { cell.trim_chars(padding) }

// After a longer gap than this, the meter may have restarted at any fraction of a tick.
const longest_skip = ticks.second

// Ticks are counted from when the meter started. Rounding each time by itself would put two
// readings in one tick if the meter's times fell near the halves and wavered by a millisecond.
fn Parser.tick_of(edit self, stamp: Stamp) -> Int {
  if @last_tick is none { @clock.utc_offset = stamp.utc_offset }
  ms = stamp.ms_on_clock(@clock)
    else fail if stamp.utc_offset is none { Problem.no_offset } else { Problem.stray_offset }
  if ms != stamp.ms { @clock.has_changed = true }

  is_running = @last_tick is some(last) and ticks.nearest_tick(ms) - last <= longest_skip
  if not is_running { @started_at = ms }
  ticks.nearest_tick(@started_at) + ticks.nearest_tick(ms - @started_at)
}

pub fn Parser.finish(take self) -> MeterLog {
  if @readings.is_empty() { fail LogError { problem: :no_readings, line: none } }

  // A slower meter's readings would each count for a tenth of a second, and understate the energy.
  has_neighbors = any at in 1..@readings.size { @readings[at].tick == @readings[at - 1].tick + 1 }
  if @readings.size > 1 and not has_neighbors { fail LogError { problem: :too_sparse, line: none } }

  MeterLog { clock: @clock, record: Record(take @readings) }
}
