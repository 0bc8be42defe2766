import random
import ./app { App }
import ./meter_clock { MeterClock }
import ./scenes { train_at, two_types_record, two_types_trains }
import ./screens { app_with, comparison_of, screen_of }
import ./time_text { tenth_text }

// A row as the meter wrote it: a time in milliseconds, and a level unless that's blank.
type Row = (Int, Level?)

// A row of a log, this many milliseconds after tick 0.
pub fn log_row(ms: Int, heard: Level?) -> Text {
  cell = heard.map(loudness => level.decibels(loudness).to_fixed(2)) else ""
  "1970-01-01 {tenth_text(ms / 100)}{(ms % 100).zero_pad(2)},{cell}"
}

fn log_of(rows: [Row]) -> Text { rows.map(((ms, heard)) => log_row(ms, heard)).join("\n") }

// Three runs of a meter that may be fast or slow, waver, skip rows and leave levels blank.
fn random_rows(seed: Int) -> List<Row> {
  var rng = random.new(seed), rows = List<Row>(), ms = 0
  step = [30, 50, 79, 80, 89, 90, 95, 99, 100, 101, 105, 110, 111, 120, 121, 125][rng.below(16)]
  (waver, blanks) = ([0, 1, 20][rng.below(3)], [0.0, 0.1, 0.5][rng.below(3)])
  for _ in 0..3 {
    ms += if rng.chance(0.5) { rng.between(2000, 60_000) } else { rng.between(1, 1200) }
    for _ in 0..rng.between(1, 80) {
      is_blank = rng.chance(blanks)
      rows.push((ms, if is_blank { none } else { Level(rng.below(20_001)) }))

      ms += step * (if rng.chance(0.05) { 3 } else { 1 }) + rng.between(-waver, waver)
    }
  }

  rows
}

fn parse(text: [u8]) -> MeterLog {
  var parser = Parser()
  for line in text.split('\n') { parser.add_line(line) }
  parser.finish()
}

fn readings_in(text: Str) -> List<(Int, Int)> {
  parse(text).record.readings.map(reading => (reading.tick, Int(reading.level)))
}

type Opening = opened(List<Reading>) | refused_at(BadLine) | refused(Problem)

fn opening_of(lines: [Text]) -> Opening {
  log = parse(lines.join("\n")) catch e {
    return match e {
      BadLine(bad) => :refused_at(bad)
      Problem(problem) => :refused(problem)
    }
  }

  :opened(log.record.readings)
}

fn ten_trains_app(log: Str) -> App { app_with(parse(log).record, two_types_trains()) }

// ## What a line may hold

const sample = """
  # Site 4
  time,LAeq
  1970-01-01 00:00:01.0,40

  "1970-01-01T00:00:01.1", "61.25"
  1970-01-01 00:00:01.2,
  1970-01-01 00:01:00.0,0.5
  """

test "a log may have comments, a header, quotes and gaps" {
  expect readings_in(sample) == [(10, 4000), (11, 6125), (600, 50)]
}

test "the first row is a header unless it begins with a digit" (marks: List<u8>, title: Text) {
  lead = marks.map(mark => ["\u{feff}", " ", "\t", "\""][mark % 4]).join("")
  row = log_row(0, 50)
  for first in ["T", "(", "-", "é", ","] {
    expect readings_in("{lead}{first}{title.replace("\n", "")}1,LAeq\n{row}") == [(0, 50)]
  }

  expect parse("{lead}2027-13-04 06:00,40\n{row}") fails BadLine {
    line: 1,
    message: Problem.bad_line.message,
  }
}

test "a first line with a bad time isn't taken for a header" {
  expect parse("04/01/2027 06:30,40") fails BadLine { line: 1, message: Problem.bad_line.message }
}

test "a bad line is refused, with its number" {
  (line, message) = each(
    ("junk", Problem.bad_line.message),
    ("1970-01-01 00:00:02", Problem.bad_line.message),
    ("1970-01-01 00:00:02,61,5", Problem.bad_line.message),
    ("1970-01-01 00:00:02,-99.9", Problem.bad_level.message),
    ("1970-01-01 00:00:02,nan", Problem.bad_level.message),
    ("1970-01-01 00:00:02Z,40", TimeProblem.stray_offset.message_in_log()),
    ("1970-01-01 00:00:01,40", Problem.out_of_order.message),
    ("1970-01-01 00:00:00,40", Problem.out_of_order.message),
  )

  expect parse("1970-01-01 00:00:01,40\n{line}") fails BadLine { line: 2, message }
}

test "a damaged log is read or refused, with no panic" (position: u16, byte: u8) {
  var text = copy sample.bytes
  text[Int(position) % text.size] = byte
  _ = parse(text) catch _ { return }
}

// ## The order of the times

test "a log with offsets runs on through a clock change" {
  text = "2027-10-31T02:59:59.9+02:00,40\n2027-10-31T02:00:00.0+01:00,40"
  expect parse(text).record.span().length() == 2
  expect parse(text).clock == MeterClock { utc_offset: 120, has_changed: true }
  expect parse("{text}\n2027-10-31T03:30,40") fails BadLine {
    line: 3,
    message: TimeProblem.no_offset.message,
  }
}

test "a row with a blank level has to be in order too" {
  text = "1970-01-01 00:00:01,40\n1970-01-01 00:00:05,\n1970-01-01 00:00:{each("01.1,40", "05,40", "02,")}"
  expect parse(text) fails BadLine { line: 3, message: Problem.out_of_order.message }
}

test "a row that would be dropped is checked like any other" {
  text = log_of([(0, 60), (100, 60), (140, 50)])
  expect parse("{text}\n{log_row(each(120, 140), 50)}") fails BadLine {
    line: 4,
    message: Problem.out_of_order.message,
  }

  expect parse("{text}\n{log_row(141, none)}-1") fails BadLine {
    line: 4,
    message: Problem.bad_level.message,
  }
}

// ## The meter's rate

fn keeps_rate(times: [Int]) -> Bool {
  steps = List.filled_by(times.size - 1, at => times[at + 1] - times[at])
  2 * steps.count(step => 80 <= step <= 120) >= steps.size
}

// Two hours in which every second reading is stamped this many milliseconds late.
fn limping_log(late: Int) -> Text {
  readings = two_types_record([]).readings
  log_of(
    readings.map(reading => (reading.tick * 100 + reading.tick % 2 * late, some(reading.level)))
  )
}

// A meter logs every `step` ms for a minute, in which a train passes for 12 s. The train's readings
// take these levels in turn.
fn steady_meter_app(step: Int, levels: [Level]) -> App {
  rows = List.filled_by(60_000 / step, at => {
    log_row(at * step, if 24_000 <= at * step < 36_000 { levels[at % levels.size] } else { 4000 })
  })

  app_with(parse(rows.join("\n")).record, [train_at(24)])
}

test "a log needs readings, ten to the second" {
  expect parse(each("", "time,level")) fails Problem.no_readings
  expect parse("1970-01-01 00:00:01,40\n1970-01-01 00:00:02,40") fails Problem.wrong_rate
}

test "half of the steps have to be from 80 to 120 ms, unless there's only one reading" {
  expect readings_in(log_of([(0, 50), (each(80, 90, 110, 120), 50), (500, 50)])).size == 3
  expect readings_in(log_of([(0, none), (30, 50), (500, none)])) == [(0, 50)]
  expect parse(
    each(
      log_of([(0, 50), (79, 50), (500, 50)]),
      log_of([(0, 50), (121, 50), (500, 50)]),
      log_of([(0, 50), (100, 50), (500, 50), (900, 50)]),
      log_of([(0, 50), (30, 50)]),
      log_of([(0, 50), (100, none), (200, 50)]),
    )
  ) fails Problem.wrong_rate
}

test "two hours that are logged at another rate are refused" {
  step = each(50, 125, 1000)
  readings = two_types_record([]).readings
  var times = List.filled_by(7_200_000 / step, at => at * step)
  if step == 1000 { times.insert(1, 100) }
  text = times.map(ms => log_row(ms, readings[ms / 100].level)).join("\n")
  expect parse(text) fails Problem.wrong_rate
}

test "a log opens if its times waver by 20 ms, but not by 21" {
  app = ten_trains_app(limping_log(20))
  page = comparison_of(app)
  expect page.all_sound == "All sound 70.9 dB"
  expect page.all_trains.starts_with("All trains 10 10 ")
  expect parse(limping_log(21)) fails Problem.wrong_rate
}

test "a log opens if each time is up to 20 ms early or late at random" (seed: Int) {
  var rng = random.new(seed)
  rows = List.filled_by(300, at => log_row(1000 + 100 * at + rng.between(-20, 20), 50))
  expect readings_in(rows.join("\n")).size == 300
}

test "a log opens though its readings come 0.002% too fast for its clock" {
  readings = two_types_record([]).readings
  log = log_of(readings.map(reading => ((reading.tick * 99_998 + 500) / 1000, some(reading.level))))
  page = comparison_of(ten_trains_app(log))
  expect page.counts == "● 10 ◆ 0 ✗ 0 ? 0"
  expect page.all_sound == "All sound 70.9 dB"
  expect page.types
    == ["Express 5 5 92.0 dB 92.0 dB 102.0 dB 10 s", "Regional 5 5 83.0 dB 83.0 dB 93.0 dB 10 s"]
}

test "every 80 ms overstates a sound that flutters, and every 120 ms understates any SEL" {
  (step, levels, exposure, all_sound) = each<(Int, List<Level>, Str, Str)>(
    (100, [9000], "100.8", "83.0"),
    (80, [9000], "100.8", "83.0"),
    (120, [9000], "100.0", "83.0"),
    (100, [9000, 8000], "98.2", "80.4"),
    (80, [9000, 8000], "99.0", "81.2"),
    (120, [9000, 8000], "97.4", "80.4"),
  )

  app = steady_meter_app(step, levels)
  expect screen_of(app, "2").contains("Peak 90.0 dB at 00:00:24.0  SEL {exposure} dB")
  expect screen_of(app, "2").contains("Not compared") == (step == 120)
  page = comparison_of(app)
  expect page.heading == "Leq over {if step == 120 { 50 } else { 60 }} s of readings"
  expect page.all_sound == "All sound {all_sound} dB"
}

// ## Rounding to tenths

// The readings stop after a minute, and start again at this time, with every second one 1 ms early.
fn restarted_log(restart: Int, blanks: Int) -> Text {
  readings = two_types_record([]).readings
  var rows =
    List.filled_by(600 + blanks, at => log_row(100 * at, if at < 600 { 4000 } else { none }))
  for at in 0..(7_200_000 - restart) / 100 {
    ms = restart + 100 * at - at % 2
    rows.push(log_row(ms, readings[ms / 100].level))
  }

  rows.join("\n")
}

test "times that waver around half a tick still get a tick each" {
  text = ["049", "151", "249", "350"].map(ms => "1970-01-01 00:00:00.{ms},1").join("\n")
  expect readings_in(text).map(pair => pair.0) == [0, 1, 2, 3]
}

test "times may waver around half a tick after the meter restarts" {
  times = ["00:00.000", "00:00.100", "05:00.051", "05:00.149", "05:00.250"]
  text = times.map(time => "1970-01-01 00:{time},1").join("\n")
  expect readings_in(text).map(pair => pair.0) == [0, 1, 3001, 3002, 3003]
}

test "times are rounded afresh 250 ms after the reading before, and no sooner" {
  (third, fourth, expected) =
    each<(Int, Int, List<Int>)>((350, 449, [0, 1, 4, 5]), (349, 450, [0, 1, 3, 5]))
  text = log_of([(0, 50), (100, 50), (third, 50), (fourth, 50)])
  expect readings_in(text).map(pair => pair.0) == expected
}

test "whenever the meter starts, each reading gets the next tick, near its time" (seed: Int) {
  var rng = random.new(seed), times = List<Int>(), start = 0
  waver = each(20, 24)
  for _ in 0..4 {
    start += rng.between(3000, 60_000)
    for at in 0..10 { times.push(start + 100 * at + rng.between(-waver, waver)) }
  }

  var parser = Parser()
  for ms in times { parser.add_line(log_row(ms, 100)) }
  readings = parser.readings
  for at, ms in times {
    expect (100 * readings[at].tick - ms).abs() < 100
    if at % 10 > 0 { expect readings[at].tick == readings[at - 1].tick + 1 }
  }

  // Times that waver this much can look like another rate.
  if keeps_rate(times) {
    expect parser.finish().record.readings == readings
  } else {
    expect parser.finish() fails Problem.wrong_rate
  }
}

test "no reading is dropped after a gap of blank rows, or a skip of 250 ms or more" {
  (restart, blanks) = each((65_050, 50), (65_050, 0), (60_250, 0), (60_150, 0))
  app = ten_trains_app(restarted_log(restart, blanks))
  page = comparison_of(app)
  expect page.heading == "Leq over 2 h of readings"
  expect page.all_trains.starts_with("All trains 10 10 ")
  expect screen_of(app, "2").contains("SEL 102.0 dB")
}

test "wherever a meter comes back after a gap, the gap shows and no reading is lost" (seed: Int) {
  var rng = random.new(seed), rows = List<Row>(), start = rng.below(100)
  for _ in 0..4 {
    for at in 0..10 { rows.push((start + 100 * at + rng.below(10), 50)) }
    stop = rows[rows.size - 1].0
    start = stop + rng.between(250, 1500)
    for ms in stop + 100..start by 100 {
      if rng.chance(0.8) { rows.push((ms, none)) }
    }
  }

  kept = readings_in(log_of(rows))
  expect kept.size == 40
  for at in 1..40 { expect (kept[at].0 == kept[at - 1].0 + 1) == (at % 10 > 0) }
}

test "a log opens if it keeps the rate, and each tenth has its loudest level, once" (seed: Int) {
  var lines = List<Text>(), times = List<Int>(), loudest = Map<Int, Level>(), start = 0
  for (ms, written) in random_rows(seed) {
    lines.push(log_row(ms, written))
    heard = written else continue
    if heard == 0 { continue }
    if times.all(earlier => ms - earlier >= 250) { start = ms }
    times.push(ms)
    tenth = (start + 50) / 100 + (ms - start + 50) / 100
    loudest[tenth] = max(heard, loudest.get(tenth) else 0)
  }

  expected: Opening = if times.is_empty() {
    :refused(:no_readings)
  } else if keeps_rate(times) {
    :opened(loudest.map((tick, heard) => Reading { tick, level: heard }))
  } else {
    :refused(:wrong_rate)
  }

  expect opening_of(lines) == expected
}

// ## Lost readings

test "a blank never replaces a level, and a tenth that no row falls in is a gap" {
  (first, second) = each<(Level?, Level?)>((60, none), (none, 60))
  text = log_of([(0, 50), (95, first), (105, second), (200, 50), (355, 50)])
  expect readings_in(text) == [(0, 50), (1, 60), (2, 50), (4, 50)]
}

test "a level that rounds to 0.00 is the same as a blank, wherever it is" (seed: Int) {
  zero = each("0", "0.00", "-0.0", "0.004", "-0.004", "1e-9", "\" 0.0\"")
  lines = random_rows(seed).map(((ms, heard)) => log_row(ms, heard))
  expect opening_of(lines.map(line => if line.ends_with(",") { line + zero } else { line }))
    == opening_of(lines)
}

test "a train whose lost readings are written as 0 isn't compared, though 0.01 is a reading" {
  (lost, expresses) = each<(Level, Str)>(
    (0, "Express 5 4 92.0 dB 92.0 dB 102.0 dB"),
    (1, "Express 5 5 92.0 dB 92.0 dB 101.3 dB"),
  )

  rows = two_types_record([]).readings.map(reading => {
    log_row(reading.tick * 100, if 6020 <= reading.tick < 6070 { lost } else { reading.level })
  })

  app = ten_trains_app(rows.join("\n"))
  expect comparison_of(app).of_type("Express").starts_with(expresses)
  expect screen_of(app, "2").contains("● E1 (Express) matched")
  expect screen_of(app, "2").contains("readings are missing") == (lost == 0)
}

test "deleting rows whose levels are blank or 0 changes no reading" (seed: Int) {
  (rows, share) = (random_rows(seed), each(0.5, 1.0))
  var rng = random.new(seed), whole = List<Text>(), thinned = List<Text>()
  for (ms, heard) in rows {
    line = log_row(ms, if heard is none and rng.chance(0.5) { 0 } else { heard })
    whole.push(line)
    if heard is not none or not rng.chance(share) { thinned.push(line) }
  }

  expect opening_of(thinned) == opening_of(whole)
}
