const sample = """
  time,train,action,seconds
  1970-01-01 00:02,"ICE 5, front",delay,-240
  1970-01-01T00:00:01.55,,struck out,
  1970-01-01 00:02,"ICE 5, front",left out,
  1970-01-01 00:02,RE 9,cancelled,

  """

test "rows are read in any order, and are written back as they were" {
  rows = parse(sample, MeterClock {})
  expect write(rows) == sample
  expect rows.map((entry, row) => "{entry.at} {entry.train} {entry.action.name} {row.seconds}") == [
    "1200 ICE 5, front delay -240",
    "16  struck_out 0",
    "1200 ICE 5, front left_out 0",
    "1200 RE 9 cancelled 0",
  ]
}

test "a file may come from a spreadsheet" {
  text = "\u{feff}Time, Train,Action,Seconds\r\n,,,\r\n\r\n1970-01-01 00:00, A , Delay , 0 \r\n"
  expect parse(text, MeterClock {}).keys() == [Entry { at: 0, train: "A", action: :delay }]
}

test "a wrong header is refused" {
  text = each("", "time,train,type", "time,train,action,seconds,note", "train,time,action,seconds")
  expect parse(text, MeterClock {}) fails BadLine { line: 1, message: Problem.wrong_header.message }
}

test "a bad or repeated row is refused, with its line" {
  (row, message) = each(
    ("00:05,A,cancelled,", timetable.Problem.bad_time.message),
    ("1970-01-01 00:05Z,A,cancelled,", timetable.Problem.stray_offset.message),
    ("1970-01-01 00:05,A,late,60", Problem.bad_action.message),
    ("1970-01-01 00:05,,left out,", Problem.no_name.message),
    ("1970-01-01 00:05,A,struck out,", Problem.stray_name.message),
    ("1970-01-01 00:05,A,delay,", Problem.bad_seconds.message),
    ("1970-01-01 00:05,A,delay,1.5", Problem.bad_seconds.message),
    ("1970-01-01 00:05,A,delay,86401", Problem.bad_seconds.message),
    ("1970-01-01 00:05,A,cancelled,60", Problem.stray_seconds.message),
    ("1970-01-01 00:00:01.6,,struck out,", Problem.repeated.message),
    ("1970-01-01T00:02:00,RE 9,cancelled,", Problem.repeated.message),
    ("1970-01-01 00:02,\"ICE 5, front\",delay,0", Problem.repeated.message),
  )

  expect parse("{sample}{row}", MeterClock {}) fails BadLine { line: 6, message }
}

test "a row that isn't four cells of text is refused, with its line" {
  ending = each<List<u8>>([], [',', ','], [',', '"'], [',', 0xfc])
  text = concat([sample, "1970-01-01 00:05,A,cancelled", ending, "\n"])
  expect parse(text, MeterClock {}) fails BadLine { line: 6, .. }
}

test "a damaged file is read or refused, with no panic" (position: u16, byte: u8) {
  var text = copy sample.bytes
  text[Int(position) % text.size] = byte
  _ = parse(text, MeterClock {}) catch _ { return }
}

type Offset = Int where -1439 <= it <= 1439

test "any row reads back, on any clock" (
  drawn: List<(i32, Text, Action, Delay)>,
  offset: Offset?,
  has_changed: Bool,
) {
  clock = MeterClock { utc_offset: offset, has_changed: has_changed and offset is not none }
  var rows = Map<Entry, Row>()
  for (number, name, action, delay) in drawn {
    at = Int(number) * 13
    entry = Entry { at, train: if action is :struck_out { "" } else { "\"{name}," }, action }
    rows[entry] = Row {
      time: clock.stamp_text(at),
      seconds: if action is :delay { delay } else { 0 },
    }
  }

  expect parse(write(rows), clock) == rows
}
