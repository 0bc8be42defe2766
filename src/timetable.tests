import random
import ./meter_clock { MeterClock, TimeProblem }
import ./meter_log
import ./scenes { train_at_tick }
import ./time_text { date_text, tenth_text }

const sample = """
  Train, Time ,platform,Type
  "ICE 5, front",1970-01-01 00:02,1,ICE 3

  ,,,
  RE 9, 1970-01-01 00:01:30,2,
  """

test "columns are found by name, and other columns and blank rows are ignored" {
  expect parse(sample, MeterClock {})
    == [train_at_tick(1200, "ICE 5, front", "ICE 3"), train_at_tick(900, "RE 9")]
}

test "a timetable may be empty, and may begin with a byte-order mark" {
  expect parse("\u{feff}time,train\r\n", MeterClock {}).is_empty()
}

test "one train may run on several days" {
  expect parse("time,train\n2027-01-04 06:30,A\n2027-01-05 06:30,A", MeterClock {}).size == 2
}

test "times with an offset are put on the meter's clock" {
  expect parse("time,train\n1970-01-01T00:00Z,A", MeterClock { utc_offset: 60 })[0].due.tick
    == ticks.hour
}

test "a bad row is refused, with its line" {
  (row, message) = each(
    ("06:30,B", TimeProblem.bad_time.message),
    ("2027-01-04 06:30Z,B", TimeProblem.stray_offset.message),
    ("2027-01-04 06:30, ", Problem.no_name.message),
    ("2027-01-04 06:30:00,A", Problem.repeated.message),
  )

  expect parse("time,train\n2027-01-04 06:30,A\n{row}\n", MeterClock {}) fails BadLine {
    line: 3,
    message,
  }
}

test "the header is needed, and every row has its cells" {
  expect parse(each("", "2027-01-04 06:30,A"), MeterClock {}) fails BadLine {
    line: 1,
    message: Problem.missing_column.message,
  }

  expect parse("time,train\n2027-01-04 06:30", MeterClock {}) fails csv.ParseError { line: 2, .. }
}

test "a damaged timetable is read or refused, with no panic" (position: u16, byte: u8) {
  var text = copy sample.bytes
  text[Int(position) % text.size] = byte
  _ = parse(text.utf8_lossy(), MeterClock {}) catch _ { return }
}

// How a clock that's this many hours ahead of UTC writes the tick.
fn clock_text(utc_tick: Int, hours_ahead: Int, has_offset: Bool) -> Text {
  tick = utc_tick + hours_ahead * ticks.hour
  sign = if hours_ahead < 0 { "-" } else { "+" }
  offset = if has_offset { "{sign}{hours_ahead.abs().zero_pad(2)}:00" } else { "" }
  "{date_text(tick)} {tenth_text(tick)}{offset}"
}

test "a train is due at the reading that was taken at its time, or else it's refused" (seed: Int) {
  var rng = random.new(seed), parser = meter_log.Parser()

  // The meter takes two readings every three hours, and the clocks may change at any of those
  // times.
  var hours_ahead: List<Int> = [rng.between(-3, 3)]
  for at in 0..4 {
    hours_ahead.push(hours_ahead[at] + [0, 0, 0, 0, 1, -1][rng.below(6)])
  }

  for at, ahead in hours_ahead {
    for tenth in 0..2 {
      parser.add_line("{clock_text(3 * at * ticks.hour + tenth, ahead, true)},40")
    }
  }

  log = parser.finish()
  (due, has_offset) = (rng.below(hours_ahead.size), rng.chance(0.5))
  ahead = if has_offset { rng.between(-3, 3) } else { hours_ahead[due] }
  text = "time,train\n{clock_text(3 * due * ticks.hour, ahead, has_offset)},A"
  trains = parse(text, log.clock) catch _ {
    expect not has_offset and hours_ahead.any(other => other != ahead)
    return
  }

  expect trains[0].due.tick == log.record.readings[2 * due].tick
}

test "any columns may be added, unless time, train or type is then named twice" (seed: Int) {
  var rng = random.new(seed), is_named_twice = false
  var columns: List<(Str, Str)> = [("time", "1970-01-01 00:02"), ("train", "A"), ("type", "Fast")]
  names = ["time", "Time", " TRAIN ", "tYpe", "note", "note", "Note", "times", "", " "]
  for _ in 0..rng.below(4) {
    pick = rng.below(names.size)
    if pick < 4 { is_named_twice = true }
    columns.insert(rng.below(columns.size + 1), (names[pick], "x"))
  }

  text = "{columns.map(column => column.0).join(",")}\n{columns.map(column => column.1).join(",")}"
  if is_named_twice {
    expect parse(text, MeterClock {}) fails csv.ParseError { line: 1, kind: :duplicate_column }
  } else {
    expect parse(text, MeterClock {}) == [train_at_tick(1200, "A", "Fast")]
    expect parse("{text},", MeterClock {}) fails csv.ParseError { line: 2, kind: :wrong_cell_count }
  }
}
