// These tests run the real main on a simulated machine.
import extra/tui
import server/scenarios { CommandResult, HostProcess, becomes_true, run_command, start_command }
import ./screens { rows_of }
import ./ticks

// A minute at 40 dB, with 85 dB from 20 to 30 seconds.
fn log_text() -> Text {
  lines = List.filled_by(600, tick => {
    "2027-01-04 {ticks.tenth_text(tick)},{if 200 <= tick < 300 { 85 } else { 40 }}\r\n"
  })

  lines.join("")
}

fn with_files(scene: fn()) {
  scenarios.run(main, autostart: false, () => {
    scenarios.write_file("log.csv", log_text())
    scenarios.write_file("bad.csv", "time,level\n2027-01-04 00:00,loud\n")
    scenarios.write_file("trains.csv", "time,train\n2027-01-04 00:00,ICE 5\n")
    scene()
  })
}

fn start_viewer(options: Str = "") -> HostProcess {
  viewer = start_command("log.csv trains.csv {options}", has_terminal: true)
  expect becomes_true(1s, () => screen(viewer).contains("Mon 4 Jan"))
  viewer
}

fn screen(viewer: HostProcess) -> Text {
  var pane = tui.Pane.new(80, 24, 0)
  _ = pane.push(viewer.terminal_output().bytes)
  pane.frame(0).text()
}

fn refusal(message: Str) -> CommandResult {
  CommandResult { exit_code: 2, stderr: "trainnoise: {message}\n" }
}

test "q quits, and Ctrl-C isn't a success" with scenarios {
  (key, code) = each(("q", 0), ("\x03", 130))
  with_files(() => {
    viewer = start_viewer()
    viewer.type_text(key)
    expect viewer.wait_for_exit(1s) == code
  })
}

test "the terminal is put back after SIGTERM" with scenarios {
  with_files(() => {
    viewer = start_viewer()
    viewer.signal(:term)
    expect viewer.wait_for_exit(1s) == 143 and not screen(viewer).contains("Mon 4 Jan")
  })
}

test "it says so if there's no terminal" with scenarios {
  with_files(() => {
    result = run_command("log.csv trains.csv")
    expect result.exit_code == 1 and result.stderr.contains("can't use the terminal")
  })
}

test "a file that can't be used is named, with its line" with scenarios {
  with_files(() => {
    expect run_command("nothing.csv trains.csv") == refusal("nothing.csv: no such file or folder")
    expect run_command("bad.csv trains.csv")
      == refusal("bad.csv: line 2: {meter_log.Problem.bad_level.message}")
    expect run_command("log.csv bad.csv")
      == refusal("bad.csv: line 1: the first line has to name the columns time and train")
    expect run_command(each("", "log.csv", "--demo log.csv trains.csv"))
      == refusal("give either LOG and TIMETABLE, or --demo")
  })
}

test "the options decide whether the train is matched" with scenarios {
  (options, expected) = each(
    ("", "━ ICE 5"),
    ("--window 20 --min-peak 85 --rise 45", "━ ICE 5"),
    ("--window 19", "✗ ICE 5"),
    ("--min-peak 86", "✗ ICE 5"),
    ("--rise 46", "✗ ICE 5"),
  )

  with_files(() => { expect screen(start_viewer(options)).contains(expected) })
}

test "a timetable with no offsets is refused if the clocks change during the log" with scenarios {
  with_files(() => {
    scenarios.write_file("log.csv", "2027-10-31T02:59:59.9+02:00,40\n2027-10-31T02:00+01:00,40\n")
    scenarios.write_file("trains.csv", "time,train\n2027-10-31 03:30,A\n")
    expect run_command("log.csv trains.csv") == refusal(
      "trains.csv: line 2: the log's UTC offset changes, so this time needs an offset too"
    )
  })
}

// Each row is the milliseconds after 06:00:00, and a level.
fn write_log(rows: [(Int, Int)]) {
  lines = rows.map(((ms, decibels)) => "2027-01-04 06:00:00.{ms.zero_pad(3)},{decibels}\n")
  scenarios.write_file("log.csv", lines.join(""))
}

test "of two readings in one tenth of a second, the louder counts" with scenarios {
  (third, fourth) = each((50, 60), (60, 50))
  with_files(() => {
    write_log([(0, 50), (100, 50), (200, third), (240, fourth), (340, 50)])
    viewer = start_viewer()
    viewer.type_text("4")
    expect becomes_true(1s, () => rows_of(screen(viewer)).has("All sound 55.1 dB"))
  })
}

test "a time that's no later than the row before is refused, with its line" with scenarios {
  fourth = each(200, 199)
  with_files(() => {
    write_log([(0, 50), (100, 50), (200, 50), (fourth, 60), (340, 50)])
    expect run_command("log.csv trains.csv")
      == refusal("log.csv: line 4: {meter_log.Problem.out_of_order.message}")
  })
}

test "a meter that runs at another rate is refused" with scenarios {
  step = each(50, 125)
  with_files(() => {
    write_log(List.filled_by(8, at => (at * step, 50)))
    expect run_command("log.csv trains.csv")
      == refusal("log.csv: the readings aren't a tenth of a second apart")
  })
}
