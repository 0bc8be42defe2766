import sim
import system { FakeDisk }
import tasks
import ./correction { Delay }
import ./entries { Entry }
import ./meter_clock { MeterClock, MeterTime }
import ./timetable { Train }

with Fs, Disk, FileInfo, FileControl = FakeDisk.new()

const header = "time,train,action,seconds\n"

// Each of these trains is timetabled at tick 0.
fn delays(trains: [(Text, Delay)]) -> Entries {
  Map.of(trains, ((train, seconds)) => (Entry { at: 0, train, action: :delay }, seconds))
}

fn opened(others: [Train] = []) -> CorrectionsFile {
  names = ["A", "B", "C", "D", "not A", "not B", "not C", "old"]
  trains =
    names.map(name => Train { due: MeterTime { tick: 0, written_offset: 60 }, name }) + others
  CorrectionsFile.open("fixes.csv", Roster(trains, [], 0, MeterClock { utc_offset: 60 }))
}

fn CorrectionsFile.change(edit self, before: [(Text, Delay)], after: [(Text, Delay)]) {
  @note_changes(delays(before), delays(after))
  @save()
}

test "the file is made at the first change" {
  var file = opened()
  file.change([], [])
  expect not io.exists("fixes.csv")
  file.change([], [("A", 5)])
  expect io.read_text("fixes.csv") == "{header}1970-01-01 00:00:00.0+01:00,A,delay,5\n"
  file.change([("A", 5)], [])
  expect io.read_text("fixes.csv") == header
}

test "other rows are kept as they were written, even if the file has gone" {
  strays = "{header}1999-07-01T12:00,X,delay,0\n1999-07-01 12:00Z,,struck out,\n"
  io.save("fixes.csv", strays)
  var file = opened()
  file.change([], [("A", 5)])
  if each(false, true) { io.remove("fixes.csv") }
  file.change([("A", 5)], [("A", 5), ("B", 6)])
  expect io.read_text("fixes.csv").starts_with(strays)
  expect opened().entries() == delays([("A", 5), ("B", 6)]) and opened().count_strays() == 2
}

test "a failed save leaves the old file, and the next has both changes" {
  var file = opened()
  file.change([], [("A", 5)])
  Fs.free_bytes = 0
  expect file.change([("A", 5)], [("B", 6)]) fails NotSaved { .. }
  expect opened().entries() == delays([("A", 5)])

  Fs.free_bytes = 1 << 20
  file.change([("B", 6)], [("B", 6), ("C", 7)])
  expect opened().entries() == delays([("B", 6), ("C", 7)])
}

test "a file that has been spoiled since it was opened isn't overwritten" {
  var file = opened()
  io.save("fixes.csv", "{header}half a row")
  expect file.change([], [("A", 5)]) fails NotSaved { .. }
  expect io.read_text("fixes.csv") == "{header}half a row"
}

test "a time that rounds into the year 10000 isn't saved as another time" {
  due = MeterClock {}.parse("9999-12-31 23:59:59.99")
  entry = Entry { at: due.tick, train: "A", action: :cancelled }
  var file = opened([Train { due, name: "A" }])
  file.note_changes(Map(), Map.of_pairs([(entry, Delay(0))]))
  expect file.save() fails NotSaved { .. }
  expect not io.exists("fixes.csv")
}

test "one viewer's save doesn't undo another's" {
  var first = opened()
  first.change([], [("A", 1), ("B", 2)])
  var second = opened()
  second.change([("A", 1), ("B", 2)], [("B", 3), ("C", 4)])
  first.change([("A", 1), ("B", 2)], [("A", 1), ("B", 2), ("D", 5)])
  expect opened().entries() == delays([("B", 3), ("C", 4), ("D", 5)])
}

// Gives a train a delay and takes it back, and then delays another. Returns whether that was saved.
fn change_mind(name: Str) -> Bool {
  var file = opened() catch _ { return false }
  file.change([], [("not {name}", 1)]) catch _ {}
  file.change([("not {name}", 1)], [(name, 2)]) catch _ { return false }
  true
}

test "with several viewers at once and a failing disk, nothing that was saved is lost" {
  io.save("fixes.csv", "{header}1970-01-01 00:00,old,delay,9\n")
  names: List<Text> = ["A", "B", "C"]
  are_saved = simulate(() => tasks.map(names, name => change_mind(name)))
  Disk.restart(Sim.below(9))

  kept = opened().entries().keys().map(entry => entry.train)
  expect kept.has("old")
  for at, name in names {
    if are_saved[at] { expect kept.has(name) and not kept.has("not {name}") }
  }
}
