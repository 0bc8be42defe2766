import ./entries { Entry }
import ./events { Event }
import ./meter_clock { MeterClock }
import ./scenes { event_at, train_at, train_at_tick }
import ./timetable { Train }

const sample = """
  time,train,action,seconds
  1970-01-01 00:02,"ICE 5, front",delay,-240
  1970-01-01T00:00:01.55,,struck out,
  1970-01-01 00:02,"ICE 5, front",left out,
  1970-01-01 00:02,RE 9,cancelled,

  """

fn event_peaking_at(tick: Int) -> Event { event_at(0, 10, 90).shifted(tick) }

fn sample_roster() -> Roster {
  trains = [train_at(0, "A"), train_at(120, "ICE 5, front"), train_at(120, "RE 9")]
  Roster(trains, [event_peaking_at(16)], 0, MeterClock {})
}

test "rows are read in any order, and are written back as they were" {
  rows = parse(sample, sample_roster())
  expect write(rows) == sample
  expect rows.values().map(row => row.seconds) == [-240, 0, 0, 0]
  expect rows.keys() == [
    :entry(Entry { at: 1200, train: "ICE 5, front", action: :delay }),
    :entry(Entry { at: 16, train: "", action: :struck_out }),
    :entry(Entry { at: 1200, train: "ICE 5, front", action: :left_out }),
    :entry(Entry { at: 1200, train: "RE 9", action: :cancelled }),
  ]
}

test "a file may come from a spreadsheet" {
  text = "\u{feff}Time, Train,Action,Seconds\r\n,,,\r\n\r\n1970-01-01 00:00, A , Delay , 0 \r\n"
  expect parse(text, sample_roster()).keys()
    == [:entry(Entry { at: 0, train: "A", action: :delay })]
}

test "a wrong header is refused" {
  text = each("", "time,train,type", "time,train,action,seconds,note", "train,time,action,seconds")
  expect parse(text, sample_roster()) fails BadLine {
    line: 1,
    message: Problem.wrong_header.message,
  }
}

test "a bad or repeated row is refused, with its line" {
  (row, message) = each(
    ("00:05,A,cancelled,", TimeProblem.bad_time.message),
    ("1970-01-01 00:05Z,A,cancelled,", TimeProblem.stray_offset.message),
    ("1970-01-01 00:05,A,late,60", Problem.bad_action.message),
    ("1970-01-01 00:05,,left out,", Problem.no_name.message),
    ("1970-01-01 00:05,A,struck out,", Problem.stray_name.message),
    ("1970-01-01 00:05,A,delay,", Problem.bad_seconds.message),
    ("1970-01-01 00:05,A,delay,1.5", Problem.bad_seconds.message),
    ("1970-01-01 00:05,A,delay,86401", Problem.bad_seconds.message),
    ("1970-01-01 00:05,A,cancelled,60", Problem.stray_seconds.message),
    ("1970-01-01 00:00:01.6,,struck out,", Problem.repeated.message),
    ("1970-01-01T00:02:00,RE 9,cancelled,", Problem.repeated.message),
    ("1970-01-01 00:02,\"ICE 5, front\",delay,0", Problem.repeated.message),
  )

  expect parse("{sample}{row}", sample_roster()) fails BadLine { line: 6, message }
}

test "rows that fit nothing are repeats only if they would be with any log" {
  roster = Roster([], [], 0, MeterClock { utc_offset: each(0, 60) })
  rows = ["01:00", "01:00Z", "01:00+01:00"].map(time => "1970-01-01 {time},X9,cancelled,\n")
  text = "{header.join(",")}\n{rows.join("")}"
  expect write(parse(text, roster)) == text
  expect parse(
    "{text}1970-01-01 {each("01:00:00.0", "02:00+01:00")},X9,cancelled,",
    roster,
  ) fails BadLine { line: 5, message: Problem.repeated.message }
}

test "a row that isn't four cells of text is refused, with its line" {
  ending = each<List<u8>>([], [',', ','], [',', '"'], [',', 0xfc])
  text = concat([sample, "1970-01-01 00:05,A,cancelled", ending, "\n"])
  expect parse(text, sample_roster()) fails BadLine { line: 6, .. }
}

test "a damaged file is read or refused, with no panic" (position: u16, byte: u8) {
  var text = copy sample.bytes
  text[Int(position) % text.size] = byte
  _ = parse(text, sample_roster()) catch _ { return }
}

type Offset = Int where -1439 <= it <= 1439

test "any row reads back, on any clock" (
  drawn: List<(i32, Text, Action, Delay)>,
  offset: Offset?,
  has_changed: Bool,
) {
  clock = MeterClock { utc_offset: offset, has_changed: has_changed and offset is not none }

  var rows = Map<RowKey, Row>(), trains = List<Train>(), heard = List<Event>()
  for (number, name, action, delay) in drawn {
    at = Int(number) * 13
    entry = Entry { at, train: if action is :struck_out { "" } else { "\"{name}," }, action }
    if action is :struck_out {
      heard.push(event_peaking_at(at))
    } else {
      trains.push(train_at_tick(at, entry.train))
    }

    rows[:entry(entry)] = Row {
      time: clock.write(clock.time_at(at)),
      seconds: if action is :delay { delay } else { 0 },
    }
  }

  expect parse(write(rows), Roster(trains, heard, 0, clock)) == rows
}

test "blank rows change nothing but line numbers, wherever they are" (blanks: List<(u8, u8)>) {
  var lines = sample.lines()
  for (place, pick) in blanks {
    lines.insert(place % (lines.size + 1), [",,,", "", "  ", " ,\t", "\"\",,,,,"][pick % 5])
  }

  text = "{each("", "\u{feff}")}{lines.join("\n")}"
  expect write(parse(text, sample_roster())) == sample
  expect parse("{text}\n1970-01-01 00:02,RE 9,cancelled,", sample_roster()) fails BadLine {
    line: lines.size + 1,
    message: Problem.repeated.message,
  }
}
