// The tests in this folder run the real main on a simulated machine. These helpers write its files,
// type into it and read its screen.
import extra/tui
import server/scenarios { CommandResult, HostProcess, becomes_true, start_command }
import ../main { on_machine }
import ../meter_clock { MeterClock }
import ../record { Record }
import ../scenes { two_types_record, two_types_trains }
import ../screens { ComparisonPage, comparison_on, list_on }
import ../time_text { tenth_text }
import ../timetable { Train }

pub const keeping = "--corrections fixes.csv"
pub const header = "time,train,action,seconds\n"

// A minute at 40 dB, with 85 dB from 20 to 30 seconds.
pub fn log_text() -> Text {
  lines = List.filled_by(600, tick => {
    "2027-01-04 {tenth_text(tick)},{if 200 <= tick < 300 { 85 } else { 40 }}\r\n"
  })

  lines.join("")
}

pub fn with_files(scene: fn()) {
  on_machine(() => {
    scenarios.write_file("log.csv", log_text())
    scenarios.write_file("bad.csv", "time,level\n2027-01-04 00:00,loud\n")
    scenarios.write_file("trains.csv", "time,train\n2027-01-04 00:00,ICE 5\n")
    scene()
  })
}

// Writes both files, with tick 0 at 06:00. Each of the log's times ends in `log_offset`.
pub fn write_scene(record: Record, timetabled: [Train], log_offset: Str = "") {
  clock = MeterClock {}
  start = clock.parse("2027-01-04 06:00").tick
  var log = "", trains = "time,train,type\n"
  for reading in record.readings {
    log.add(
      "{clock.write(clock.time_at(start + reading.tick))}{log_offset},{reading.level / 100}\n"
    )
  }

  for train in timetabled {
    trains.add("{clock.write(clock.time_at(start + train.due.tick))},{train.name},{train.kind}\n")
  }

  scenarios.write_file("log.csv", log)
  scenarios.write_file("trains.csv", trains)
}

// Two hours from 06:00, in which E1 to E5 and then R1 to R5 pass on time.
pub fn write_ten_trains() { write_scene(two_types_record([]), two_types_trains()) }

pub fn text_of(name: Str) -> Text { scenarios.read_file(name) else panic("{name} doesn't exist") }

pub fn start_viewer(options: Str = "") -> HostProcess {
  viewer = start_command("log.csv trains.csv {options}", has_terminal: true)
  expect becomes_true(1s, () => screen(viewer).contains("Mon 4 Jan"))
  viewer
}

pub fn screen(viewer: HostProcess, size: (Int, Int) = (80, 24)) -> Text {
  var pane = tui.Pane.new(size.0, size.1, 0)
  _ = pane.push(viewer.terminal_output().bytes)
  pane.frame(0).text()
}

// Types the keys, and waits for the screen to show the text.
pub fn press(viewer: HostProcess, keys: Str, expected: Str) {
  viewer.type_text(keys)
  expect becomes_true(5s, () => screen(viewer).contains(expected))
}

pub fn press_and_quit(viewer: HostProcess, keys: Str) {
  viewer.type_text("{keys}q")
  expect viewer.wait_for_exit(5s) == 0
}

pub fn list_after(viewer: HostProcess, keys: Str, expected: Str) -> List<Text> {
  press(viewer, keys, expected)
  list_on(screen(viewer))
}

pub fn open_comparison(viewer: HostProcess) -> ComparisonPage {
  press(viewer, "4", "All sound")
  comparison_on(screen(viewer))
}

pub fn refusal(message: Str) -> CommandResult {
  CommandResult { exit_code: 2, stderr: "trainnoise: {message}\n" }
}
