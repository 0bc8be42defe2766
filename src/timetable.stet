// Reads the timetable: a CSV file with the columns `time` and `train`, and optionally `type`.
import csv
import ./bad_line { BadLine }
import ./correction { Correction }
import ./meter_clock { MeterClock, MeterTime }
import ./ticks

// `due` is when the timetable has it pass the meter. `kind` is its type, or is empty.
pub data Train {
  due: MeterTime,
  name: Text,
  kind: Text = "",
  correction: Correction = Correction {},
}

// The rules and the marks go by this tick. Only the list and lateness go by `due`.
pub fn Train.expected(self) -> Int {
  claim result == expected_time(self)

  @due.tick + @correction.delay * ticks.second
}

pub fn Train.is_corrected(self) -> Bool { @correction != Correction {} }

pub spec fn expected_time(train: Train) -> Int { train.due.tick + 10 * train.correction.delay }

table Problem    | message: Str {
  missing_column | "the first line has to name the columns time and train"
  no_name        | "the train has no name"
  repeated       | "this train is already listed at this time"
}

fn Problem.at_line(self, line: Int) -> BadLine { BadLine { line, message: @message } }

// Returns the trains in the file's order.
pub fn parse(text: Str, clock: MeterClock) -> List<Train> {
  // A named reader would refuse ignored columns that share a name.
  var reader = csv.reader(text, ',')
  if not reader.next() { fail Problem.missing_column.at_line(1) }
  columns = reader.row.map(name => name.trim().lower_ascii())
  if ["time", "train", "type"].any(name => columns.count(column => column == name) > 1) {
    fail csv.ParseError { line: reader.line, kind: :duplicate_column }
  }

  time_column = columns.find("time") else fail Problem.missing_column.at_line(1)
  name_column = columns.find("train") else fail Problem.missing_column.at_line(1)
  kind_column = columns.find("type")

  var trains = List<Train>(), seen = Set<(Int, Text)>()
  while reader.next() {
    line = reader.line
    cells = reader.row.map(cell => copy cell.trim())
    if cells.size != columns.size { fail csv.ParseError { line, kind: :wrong_cell_count } }
    if cells.all(cell => cell.is_empty()) { continue }

    due = clock.parse(cells[time_column]) catch problem {
      fail BadLine { line, message: problem.message }
    }

    kind = if kind_column is some(column) { cells[column] } else { "" }
    train = Train { due, name: cells[name_column], kind }
    if train.name.is_empty() { fail Problem.no_name.at_line(line) }

    // Two rows for one train would share its event, and take it out of the comparisons.
    if not seen.add((due.tick, train.name)) { fail Problem.repeated.at_line(line) }
    trains.push(train)
  }

  trains
}
