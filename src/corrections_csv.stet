// Reads and writes the text of the corrections file.
import csv
import ./bad_line { BadLine }
import ./correction { Delay, parse_delay }
import ./entries { Action }
import ./meter_clock { TimeProblem }
import ./roster { Roster, RowKey }

const header: List<Text> = ["time", "train", "action", "seconds"]

// `time` is kept as it was written, since another log's clock may read it differently.
pub data Row { time: Text, seconds: Delay }

pub type Rows = Map<RowKey, Row>

table Problem   | message: Str {
  not_utf8      | "this line isn't UTF-8 text"
  wrong_header  | "the first line has to be time,train,action,seconds"
  bad_action    | "the action has to be delay, cancelled, left out or struck out"
  no_name       | "the train has no name"
  stray_name    | "an event is struck out by its time alone, so leave the train blank"
  bad_seconds   | "a delay has to be whole seconds from -86400 to 86400"
  stray_seconds | "only a delay has seconds"
  repeated      | "an earlier row has the same action for this train or event"
}

pub fn parse(bytes: [u8], roster: Roster) -> Rows {
  text = bytes.utf8() else {
    at = bytes.split('\n').list().find_where(line => line.utf8() is none) else panic("one is bad")
    fail BadLine { line: at + 1, message: Problem.not_utf8.message }
  }

  var reader = csv.reader(text, ',')
  read_rows(edit reader, roster) catch e {
    fail match e {
      BadLine(bad) => bad
      Problem(problem) => BadLine { line: reader.line, message: problem.message }
      TimeProblem(problem) => BadLine { line: reader.line, message: problem.message }
      csv.ParseError(error) => BadLine { line: error.line, message: "{error.kind.message()}" }
    }
  }
}

fn read_rows(edit reader: csv.Reader, roster: Roster) -> Rows {
  names = next_cells(edit reader)
    else fail BadLine { line: 1, message: Problem.wrong_header.message }

  // Unlike the timetable, it may have no other columns, since a save would drop them.
  if names.map(name => name.lower_ascii()) != header { fail Problem.wrong_header }

  var rows = Map<RowKey, Row>()
  while next_cells(edit reader) is some(cells) {
    [time, train, action_cell, seconds] = cells
      else fail csv.ParseError { line: reader.line, kind: :wrong_cell_count }
    at = roster.clock.parse(time)
    action = parse_action(action_cell, train)
    key = roster.key_of(at, train, action)
    if rows.has(key) { fail Problem.repeated }
    rows[key] = Row { time, seconds: parse_seconds(seconds, action) }
  }

  rows
}

// The next row that isn't blank, with its cells trimmed.
fn next_cells(edit reader: csv.Reader) -> List<Text>? {
  while reader.next() {
    cells = reader.row.map(cell => copy cell.trim())
    if cells.any(cell => not cell.is_empty()) { return cells }
  }

  none
}

fn parse_action(cell: Str, train: Str) -> Action {
  name = cell.lower_ascii()
  action = Action.all.first_where(known => known.text == name) else fail Problem.bad_action
  if action is :struck_out and not train.is_empty() { fail Problem.stray_name }
  if action is not :struck_out and train.is_empty() { fail Problem.no_name }
  action
}

fn parse_seconds(cell: Str, action: Action) -> Delay {
  if action is :delay { return parse_delay(cell) else fail Problem.bad_seconds }
  if not cell.is_empty() { fail Problem.stray_seconds }
  0
}

pub fn write(rows: Rows) -> Text {
  var writer = csv.Writer.for_programs(',', line_ending: :lf)
  writer.write_row(header)
  for key, row in rows {
    entry = match key {
      :entry(named) | :stray(named, _) => named
    }

    seconds = if entry.action is :delay { "{row.seconds}" } else { "" }
    writer.write_row([row.time, entry.train, entry.action.text, seconds])
  }

  writer.take_text()
}
