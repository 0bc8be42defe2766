// Keeps the corrections file up to date. A save edits the rows that the file has at that moment, so
// it keeps those that fit nothing, and those that another viewer or an editor has saved.
import io
import ./corrections_csv { BadLine, Row, Rows }
import ./entries { Entries, Entry }
import ./ticks { MeterClock }

// The screen is frozen while a save waits for another viewer's.
const longest_wait = 2s

pub type CorrectionsFile {
  path: Path,
  clock: MeterClock,
  // What the file held when it was last read or saved. It's frozen, since each key copies this.
  rows: Frozen<Rows>,
  // The changes since then, where none removes a row. One that's taken back stays here, since a
  // save that failed may still have reached the disk.
  unsaved: Map<Entry, Row?> = Map(),
}

// A file that doesn't exist has no rows, and isn't made until it's saved.
pub fn CorrectionsFile.open(path: Path, clock: MeterClock) -> CorrectionsFile {
  bytes = io.read(path) catch io.Error { reason: :missing, .. } {
    return CorrectionsFile { path, clock, rows: Frozen.of(Map<Entry, Row>()) }
  }

  CorrectionsFile { path, clock, rows: Frozen.of(corrections_csv.parse(bytes, clock)) }
}

pub fn CorrectionsFile.entries(self) -> Entries {
  Map.of_pairs(@rows.value.map((entry, row) => (entry, row.seconds)))
}

pub fn CorrectionsFile.note_changes(edit self, before: Entries, after: Entries) {
  for entry, _ in before {
    if not after.has(entry) { @unsaved[entry] = none }
  }

  for entry, seconds in after {
    if before.get(entry) != seconds {
      @unsaved[entry] = Row { time: @clock.stamp_text(entry.at), seconds }
    }
  }
}

// Why a save failed, in words for the user.
pub data NotSaved { reason: Text }

// Does nothing if there are no changes. After a failure, they're kept for the next save.
pub fn CorrectionsFile.save(edit self) {
  if @unsaved.is_empty() { return }

  var saved = Map<Entry, Row>()
  io.update(@path, wait: longest_wait, contents => {
    current = if contents is some(bytes) {
      corrections_csv.parse(bytes, @clock)
    } else {
      @rows.value
    }

    saved = with_changes(current, @unsaved)
    checked_text(saved, @clock).into_bytes()
  }) catch e {
    fail match e {
      NotSaved(failure) => failure
      BadLine(bad) => NotSaved { reason: "line {bad.line} of the corrections: {bad.message}" }
      io.Error(error) => NotSaved { reason: "{error.unquoted()}" }
    }
  }

  @rows = Frozen.of(saved)
  @unsaved.clear()
}

fn with_changes(take rows: Rows, changes: Map<Entry, Row?>) -> Rows {
  // A row that she hasn't changed is never lost or altered.
  claim every entry: Entry {
    result.get(entry)
      == if changes.get(entry) is some(change) { change } else { (old rows).get(entry) }
  }

  rows.retain((entry, _) => not changes.has(entry))
  for entry, change in changes {
    if change is some(row) { rows[entry] = row }
  }

  rows
}

// A row that read back as another would put a correction on the wrong train, or spoil the file.
fn checked_text(rows: Rows, clock: MeterClock) -> Text {
  text = corrections_csv.write(rows)
  if corrections_csv.parse(text, clock) != rows {
    fail NotSaved { reason: "a row's time can't be written on the log's clock" }
  }

  text
}
