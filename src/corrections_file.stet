// Keeps the corrections file up to date. A save edits the rows that the file has at that moment, so
// it keeps those that fit nothing, and those that another viewer or an editor has saved.
import io
import ./bad_line { BadLine }
import ./corrections_csv { Row, Rows }
import ./entries { Entries }
import ./roster { Roster, RowKey }

// The screen is frozen while a save waits for another viewer's.
const longest_wait = 2s

// Each key copies this, so what's large is frozen.
pub type CorrectionsFile {
  path: Path,
  roster: Frozen<Roster>,
  // What the file held when it was last read or saved.
  rows: Frozen<Rows>,
  // The changes since then, where none removes a row. One that's taken back stays here, since a
  // save that failed may still have reached the disk.
  unsaved: Map<RowKey, Row?> = Map(),
}

// A file that doesn't exist has no rows, and isn't made until it's saved.
pub fn CorrectionsFile.open(path: Path, take roster: Roster) -> CorrectionsFile {
  bytes = io.read(path) catch io.Error { reason: :missing, .. } {
    return CorrectionsFile { path, roster: Frozen.of(roster), rows: Frozen.of(Map<RowKey, Row>()) }
  }

  rows = corrections_csv.parse(bytes, roster)
  CorrectionsFile { path, roster: Frozen.of(roster), rows: Frozen.of(rows) }
}

// What the rows that fit a train or an event say.
pub fn CorrectionsFile.entries(self) -> Entries {
  var kept: Entries = Map()
  for key, row in @rows.value {
    if key is :entry(entry) { kept[entry] = row.seconds }
  }

  kept
}

// How many rows fit no train or event.
pub fn CorrectionsFile.count_strays(self) -> Int {
  @rows.value.count((key, _) => key is :stray(_, _))
}

pub fn CorrectionsFile.note_changes(edit self, before: Entries, after: Entries) {
  for entry, _ in before {
    if not after.has(entry) { @unsaved[:entry(entry)] = none }
  }

  for entry, seconds in after {
    if before.get(entry) != seconds {
      @unsaved[:entry(entry)] = Row { time: @roster.clock.write(@roster.time_of(entry)), seconds }
    }
  }
}

// Why a save failed, in words for the user.
pub data NotSaved { reason: Text }

// Does nothing if there are no changes. After a failure, they're kept for the next save.
pub fn CorrectionsFile.save(edit self) {
  if @unsaved.is_empty() { return }

  var saved = Map<RowKey, Row>()
  io.update(@path, wait: longest_wait, contents => {
    current = if contents is some(bytes) {
      corrections_csv.parse(bytes, @roster.value)
    } else {
      @rows.value
    }

    saved = with_changes(current, @unsaved)
    checked_text(saved, @roster.value).into_bytes()
  }) catch e {
    fail match e {
      NotSaved(failure) => failure
      BadLine(bad) => NotSaved { reason: "line {bad.line} of the corrections: {bad.message}" }
      io.Error(error) => NotSaved { reason: "{error.unquoted()}" }
    }
  }

  @rows = Frozen.of(saved)
  @unsaved.clear()
}

fn with_changes(take rows: Rows, changes: Map<RowKey, Row?>) -> Rows {
  // A row that she hasn't changed is never lost or altered.
  claim every key: RowKey {
    result.get(key) == if changes.get(key) is some(change) { change } else { (old rows).get(key) }
  }

  rows.retain((key, _) => not changes.has(key))
  for key, change in changes {
    if change is some(row) { rows[key] = row }
  }

  rows
}

// A row that read back as another would put a correction on the wrong train, or spoil the file.
fn checked_text(rows: Rows, roster: Roster) -> Text {
  text = corrections_csv.write(rows)
  if corrections_csv.parse(text, roster) != rows {
    fail NotSaved { reason: "a row's time can't be written on the log's clock" }
  }

  text
}
