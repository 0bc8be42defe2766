// These tests run the real main on a simulated machine.
import random
import extra/tui
import server/scenarios { CommandResult, HostProcess, becomes_true, run_command, start_command }
import ./keys { ctrl_c, down, end, enter, home, up }
import ./record { Record }
import ./scenes { last_due, record_with, train_at, two_types_record, two_types_trains }
import ./screens { ComparisonPage, comparison_on, list_on, rows_of }
import ./ticks
import ./timetable { Train }

// A minute at 40 dB, with 85 dB from 20 to 30 seconds.
fn log_text() -> Text {
  lines = List.filled_by(600, tick => {
    "2027-01-04 {ticks.tenth_text(tick)},{if 200 <= tick < 300 { 85 } else { 40 }}\r\n"
  })

  lines.join("")
}

fn with_files(scene: fn()) {
  scenarios.run(main, autostart: false, () => {
    scenarios.write_file("log.csv", log_text())
    scenarios.write_file("bad.csv", "time,level\n2027-01-04 00:00,loud\n")
    scenarios.write_file("trains.csv", "time,train\n2027-01-04 00:00,ICE 5\n")
    scene()
  })
}

fn start_viewer(options: Str = "") -> HostProcess {
  viewer = start_command("log.csv trains.csv {options}", has_terminal: true)
  expect becomes_true(1s, () => screen(viewer).contains("Mon 4 Jan"))
  viewer
}

fn screen(viewer: HostProcess) -> Text {
  var pane = tui.Pane.new(80, 24, 0)
  _ = pane.push(viewer.terminal_output().bytes)
  pane.frame(0).text()
}

fn refusal(message: Str) -> CommandResult {
  CommandResult { exit_code: 2, stderr: "trainnoise: {message}\n" }
}

test "q quits, and Ctrl-C isn't a success" with scenarios {
  (key, code) = each(("q", 0), (ctrl_c, 130))
  with_files(() => {
    viewer = start_viewer()
    viewer.type_text(key)
    expect viewer.wait_for_exit(1s) == code
  })
}

test "the terminal is put back after SIGTERM" with scenarios {
  with_files(() => {
    viewer = start_viewer()
    viewer.signal(:term)
    expect viewer.wait_for_exit(1s) == 143 and not screen(viewer).contains("Mon 4 Jan")
  })
}

test "it says so if there's no terminal" with scenarios {
  with_files(() => {
    result = run_command("log.csv trains.csv")
    expect result.exit_code == 1 and result.stderr.contains("can't use the terminal")
  })
}

test "a file that can't be used is named, with its line" with scenarios {
  with_files(() => {
    expect run_command("nothing.csv trains.csv") == refusal("nothing.csv: no such file or folder")
    expect run_command("bad.csv trains.csv")
      == refusal("bad.csv: line 2: {meter_log.Problem.bad_level.message}")
    expect run_command("log.csv bad.csv")
      == refusal("bad.csv: line 1: the first line has to name the columns time and train")
    expect run_command(each("", "log.csv", "--demo log.csv trains.csv"))
      == refusal("give either LOG and TIMETABLE, or --demo")
  })
}

test "the options decide whether the train is matched" with scenarios {
  (options, expected) = each(
    ("", "━ ICE 5"),
    ("--window 20 --min-peak 85 --rise 45", "━ ICE 5"),
    ("--window 19", "✗ ICE 5"),
    ("--min-peak 86", "✗ ICE 5"),
    ("--rise 46", "✗ ICE 5"),
  )

  with_files(() => { expect screen(start_viewer(options)).contains(expected) })
}

test "a timetable with no offsets is refused if the clocks change during the log" with scenarios {
  with_files(() => {
    scenarios.write_file("log.csv", "2027-10-31T02:59:59.9+02:00,40\n2027-10-31T02:00+01:00,40\n")
    scenarios.write_file("trains.csv", "time,train\n2027-10-31 03:30,A\n")
    expect run_command("log.csv trains.csv") == refusal(
      "trains.csv: line 2: the log's UTC offset changes, so this time needs an offset too"
    )
  })
}

// Each row is the milliseconds after 06:00:00, and a level.
fn write_log(rows: [(Int, Int)]) {
  lines = rows.map(((ms, decibels)) => "2027-01-04 06:00:00.{ms.zero_pad(3)},{decibels}\n")
  scenarios.write_file("log.csv", lines.join(""))
}

test "of two readings in one tenth of a second, the louder counts" with scenarios {
  (third, fourth) = each((50, 60), (60, 50))
  with_files(() => {
    write_log([(0, 50), (100, 50), (200, third), (240, fourth), (340, 50)])
    viewer = start_viewer()
    viewer.type_text("4")
    expect becomes_true(1s, () => rows_of(screen(viewer)).has("All sound 55.1 dB"))
  })
}

test "a time that's no later than the row before is refused, with its line" with scenarios {
  fourth = each(200, 199)
  with_files(() => {
    write_log([(0, 50), (100, 50), (200, 50), (fourth, 60), (340, 50)])
    expect run_command("log.csv trains.csv")
      == refusal("log.csv: line 4: {meter_log.Problem.out_of_order.message}")
  })
}

test "a meter that runs at another rate is refused" with scenarios {
  step = each(50, 125)
  with_files(() => {
    write_log(List.filled_by(8, at => (at * step, 50)))
    expect run_command("log.csv trains.csv")
      == refusal("log.csv: the readings aren't a tenth of a second apart")
  })
}

// Types the keys, and waits for the screen to show the text.
fn press(viewer: HostProcess, keys: Str, expected: Str) {
  viewer.type_text(keys)
  expect becomes_true(5s, () => screen(viewer).contains(expected))
}

const keeping = "--corrections fixes.csv"
const header = "time,train,action,seconds\n"
const cancelled_row = "2027-01-04 00:00:00.0,ICE 5,cancelled,\n"
const left_out_row = "2027-01-04 00:00:00.0,ICE 5,left out,\n"

test "nothing is written without the option, or until a correction changes" with scenarios {
  (options, keys) = each(("", "2xceq"), (keeping, "2[}d0{enter}gq"))
  with_files(() => {
    viewer = start_viewer(options)
    viewer.type_text(keys)
    expect viewer.wait_for_exit(1s) == 0
    scenarios.main_host().edit_disk(disk => { expect disk.files.size == 3 })
  })
}

// Writes both files, with tick 0 at 06:00. Each of the log's times ends in `log_offset`.
fn write_scene(record: Record, timetabled: [Train], log_offset: Str = "") {
  stamp = ticks.Stamp.parse("2027-01-04 06:00") else panic("it's a time")
  (start, clock) = (stamp.ms / 100, ticks.MeterClock {})
  var log = "", trains = "time,train,type\n"
  for reading in record.readings {
    log.add(
      "{clock.stamp_text(clock.time_at(start + reading.tick))}{log_offset},{reading.level / 100}\n"
    )
  }

  for train in timetabled {
    trains.add("{clock.stamp_text(clock.time_at(start + train.due))},{train.name},{train.kind}\n")
  }

  scenarios.write_file("log.csv", log)
  scenarios.write_file("trains.csv", trains)
}

// Two hours from 06:00, in which E6 passes 240 s late.
fn write_morning() {
  trains = two_types_trains() + [train_at(last_due, "E6", "Express")]
  write_scene(two_types_record([(last_due + 240, 10, 9200)]), trains)
}

const morning_fixes = """
  time,train,action,seconds
  2027-01-04 06:10:00.0,,struck out,
  2027-01-04 06:20:00.0,E2,left out,
  2027-01-04 07:40:00.0,R5,cancelled,
  2027-01-04 07:50:00.0,E6,delay,240

  """

fn expect_morning_figures(viewer: HostProcess) {
  page = open_comparison(viewer)
  expect page.counts == "● 9 ◆ 0 ✗ 2 ? 2"
  expect page.all_trains.starts_with("All trains 11 8 ")
  expect page.trains_sound == "Trains, matched or shared 70.8 dB"
  expect page.other_sound == "Other noises and background 64.0 dB"
}

test "corrections are saved at once, and give the same figures the next time" with scenarios {
  set_time_limit(120s)
  with_files(() => {
    write_morning()
    viewer = start_viewer(keeping)
    viewer.type_text("2xtemTcmd240{enter}")
    expect_morning_figures(viewer)
    expect scenarios.read_file("fixes.csv") == morning_fixes
    viewer.signal(:kill)

    again = start_viewer(keeping)
    expect not screen(again).contains("corrections file")
    expect_morning_figures(again)
  })
}

test "a row that fits nothing is counted, and survives a save" with scenarios {
  set_time_limit(120s)
  with_files(() => {
    write_morning()
    fixes = "{morning_fixes}2027-01-04 07:50:00,X9,cancelled,\n"
    scenarios.write_file("fixes.csv", fixes)
    viewer = start_viewer(keeping)
    expect screen(viewer).contains("1 row fits nothing")
    expect_morning_figures(viewer)
    press(viewer, "2te", "Against the mean")
    expect scenarios.read_file("fixes.csv")
      == fixes.replace("2027-01-04 06:20:00.0,E2,left out,\n", "")
  })
}

test "a bad corrections file is refused, with its line, and is untouched" with scenarios {
  (row, message) = each(
    ("07:50:00,E6,delay,60", "an earlier row has the same action for this train or event"),
    ("06:30:00,E3,late,60", "the action has to be delay, cancelled, left out or struck out"),
  )

  with_files(() => {
    fixes = "{morning_fixes}2027-01-04 {row}\n"
    scenarios.write_file("fixes.csv", fixes)
    expect run_command("log.csv trains.csv {keeping}") == refusal("fixes.csv: line 6: {message}")
    expect scenarios.read_file("fixes.csv") == fixes
    expect run_command("log.csv trains.csv --corrections trains.csv")
      == refusal("trains.csv: line 1: the first line has to be time,train,action,seconds")
  })
}

test "corrections can be opened again if the clocks change during the log" with scenarios {
  with_files(() => {
    scenarios.write_file("log.csv", "2027-01-04T02:59:59.9+02:00,40\n2027-01-04T02:00+01:00,40\n")
    scenarios.write_file(
      "trains.csv",
      "time,train\n2027-01-04 02:30+02:00,A\n2027-01-04 02:30+01:00,A",
    )
    press(start_viewer(keeping), "2mc", "Cancelled")
    again = start_viewer(keeping)
    press(again, "2", "* Mon 4 Jan 03:30:00")
    expect screen(again).count("*") == 1
  })
}

fn set_disk_full(is_full: Bool) {
  scenarios.main_host().edit_disk(disk => {
    disk.free_bytes = if is_full { 0 } else { 1 << 20 }
  })
}

// It has saved that the train is left out, and has failed to save that it's cancelled.
fn start_unsaved_viewer() -> HostProcess {
  viewer = start_viewer(keeping)
  press(viewer, "2e", "left out by hand")
  set_disk_full(true)
  press(viewer, "c", "Not saved")
  expect screen(viewer).contains("Cancelled")
  expect scenarios.read_file("fixes.csv") == "{header}{left_out_row}"
  viewer
}

test "every page says that a change isn't saved, until a save succeeds" with scenarios {
  with_files(() => {
    viewer = start_unsaved_viewer()
    for (key, text) in [("1", "Press n"), ("3", "Heard"), ("4", "All sound"), ("?", "Keys")] {
      press(viewer, key, text)
      expect screen(viewer).contains("Not saved")
    }

    set_disk_full(false)
    viewer.type_text("2e")
    expect becomes_true(5s, () => not screen(viewer).contains("Not saved"))
    expect scenarios.read_file("fixes.csv") == "{header}{cancelled_row}"
  })
}

test "a failed save is tried once more at the end" with scenarios {
  (key, code) = each(("q", 0), (ctrl_c, 130), ("", 143))
  with_files(() => {
    viewer = start_unsaved_viewer()
    set_disk_full(false)
    if key.is_empty() { viewer.signal(:term) } else { viewer.type_text(key) }
    expect viewer.wait_for_exit(5s) == code
    expect scenarios.read_file("fixes.csv") == "{header}{left_out_row}{cancelled_row}"
  })
}

test "if the last try fails too, the program says so" with scenarios {
  (key, code) = each(("q", 2), (ctrl_c, 130))
  with_files(() => {
    viewer = start_unsaved_viewer()
    viewer.type_text(key)
    expect viewer.wait_for_exit(5s) == code
    expect viewer.terminal_output().contains("trainnoise: Not saved: fixes.csv: ")
    expect scenarios.read_file("fixes.csv") == "{header}{left_out_row}"
  })
}

// Two of the trains have one name, and two have one time.
const crowded_timetable = """
  time,train
  2027-01-04 00:00:25,"A, rear"
  2027-01-04 00:00:25,B
  2027-01-04 00:05:00.04,B
  """

fn pages_of(viewer: HostProcess) -> List<Text> {
  var pages = List<Text>()
  for (keys, heading) in [("4", "All sound"), ("3{home}", "Heard"), ("2{home}", "Status")] {
    press(viewer, keys, heading)
    pages.push(screen(viewer))
  }

  pages
}

test "after any corrections, the files open to the same pages" (choices: List<u8>) with scenarios {
  set_time_limit(120s)
  moves = ["c", "e", "x", "3x2", "d-280{enter}", "d7{enter}", "d{enter}", up, down, end]
  with_files(() => {
    scenarios.write_file("trains.csv", crowded_timetable)
    viewer = start_viewer(keeping)
    viewer.type_text("2")
    for choice in choices.first_items(20) { viewer.type_text(moves[choice % moves.size]) }
    expect pages_of(viewer) == pages_of(start_viewer(keeping))
  })
}

fn list_after(viewer: HostProcess, keys: Str, expected: Str) -> List<Text> {
  press(viewer, keys, expected)
  list_on(screen(viewer))
}

fn open_comparison(viewer: HostProcess) -> ComparisonPage {
  press(viewer, "4", "All sound")
  comparison_on(screen(viewer))
}

// Ten trains pass on time, but the meter's clock is two minutes fast.
fn write_fast_morning() {
  write_scene(two_types_record([], seconds_fast: 120), two_types_trains())
}

test "with no shift, a clock that's two minutes fast leaves every train missing" with scenarios {
  set_time_limit(120s)
  with_files(() => {
    write_fast_morning()
    for options in ["", "--shift 0"] {
      viewer = start_viewer(options)
      expect not screen(viewer).contains("Log shifted")
      page = open_comparison(viewer)
      expect page.counts == "● 0 ◆ 0 ✗ 10 ? 10"
      expect not screen(viewer).contains("Log shifted")
      expect page.all_sound == "All sound 70.9 dB"
      expect page.other_sound == "Other noises and background 70.9 dB"
    }
  })
}

test "--shift -120 mends a clock that's two minutes fast, and leaves the log alone" with scenarios {
  set_time_limit(120s)
  with_files(() => {
    write_fast_morning()
    log = scenarios.read_file("log.csv")
    viewer = start_viewer("--shift -120")
    expect screen(viewer).contains("Log shifted by -120 s")
    press(viewer, "{home}{"+".repeat(9)}", "Mon 4 Jan 05:58:00.0 +0.1 s")
    press(viewer, end, "Mon 4 Jan 07:57:59.9 +0.1 s")
    press(viewer, "2", "Peak 92.0 dB at 06:10:00.0  SEL 102.0 dB")
    expect rows_of(screen(viewer)).count(row => row.contains("● matched on time")) == 10

    page = open_comparison(viewer)
    expect page.heading.ends_with("Log shifted by -120 s")
    expect page.all_trains.starts_with("All trains 10 10 ")
    expect page.all_sound == "All sound 70.9 dB"
    expect page.other_sound == "Other noises and background 39.9 dB"
    viewer.type_text("q")
    expect viewer.wait_for_exit(1s) == 0 and scenarios.read_file("log.csv") == log
  })
}

test "the window and lateness go by the shifted times" with scenarios {
  set_time_limit(120s)
  with_files(() => {
    write_fast_morning()
    for (shift, status) in [
      (-29, "✗ missing"),
      (-30, "● matched 90 s late"),
      (-219, "● matched 99 s early"),
      (-220, "✗ missing"),
    ] {
      rows = list_after(start_viewer("--shift {shift}"), "2", "Status")
      expect rows.count(row => row.contains(status)) == 10
    }
  })
}

test "a shift lines a log in UTC up with a timetable in local time" with scenarios {
  set_time_limit(120s)
  with_files(() => {
    local = two_types_trains().map(train => Train { ..train, due: train.due + ticks.hour })
    write_scene(two_types_record([], seconds_fast: 120), local, log_offset: "+00:00")
    viewer = start_viewer("--shift 3480")
    expect screen(viewer).contains("Log shifted by +3480 s")
    rows = list_after(viewer, "2", "Peak 92.0 dB at 07:10:00.0")
    expect rows.count(row => row.contains("● matched on time")) == 10
  })
}

test "a shift of a day moves the noises, and not the trains" with scenarios {
  set_time_limit(120s)
  with_files(() => {
    write_fast_morning()
    for (shift, day) in [("-86400", "Sun 3 Jan"), ("+86400", "Tue 5 Jan")] {
      viewer = start_command("log.csv trains.csv --shift {shift}", has_terminal: true)
      expect becomes_true(1s, () => screen(viewer).contains("Log shifted by {shift} s"))
      rows = list_after(viewer, "2", "Status")
      expect rows.count(row => row.starts_with("Mon 4 Jan") and row.ends_with("✗ missing")) == 10
      expect list_after(viewer, "3", "Heard")[0].starts_with("{day} 06:12:00")
    }
  })
}

test "g delays a train to its event's shifted time" with scenarios {
  set_time_limit(120s)
  with_files(() => {
    trains = two_types_trains() + [train_at(last_due, "E6", "Express")]
    write_scene(two_types_record([(last_due + 240, 10, 9200)], seconds_fast: 120), trains)
    viewer = start_viewer("--shift -120 {keeping}")
    press(viewer, "2m", "✗ E6 (Express) missing")
    expect list_after(viewer, "g3", "Heard")[0].starts_with("Mon 4 Jan 07:54:00")
    expect list_after(viewer, "g2", "Corrected: delay 240 s")
      .has("* Mon 4 Jan 07:50:00 E6 Express ● matched 240 s late 92.0 102.0")
    expect scenarios.read_file("fixes.csv") == "{header}2027-01-04 07:50:00.0,E6,delay,240\n"
  })
}

test "a shift has to be whole seconds, and a day at most" with scenarios {
  shift = each("86401", "-86401", "1.5", "1e2", "2m", "-", "", "99999999999999999999")
  with_files(() => {
    result = run_command("log.csv trains.csv --shift {shift}")
    expect result.exit_code == 2 and result.stderr.contains("--shift")
  })
}

test "corrections stay on their own trains and events when the shift changes" with scenarios {
  set_time_limit(120s)
  with_files(() => {
    write_fast_morning()
    press(start_viewer("--shift -120 {keeping}"), "2xtd5{enter}", "Corrected: delay 5 s")
    delay_row = "2027-01-04 06:20:00.0,E2,delay,5\n"
    expect scenarios.read_file("fixes.csv")
      == "{header}2027-01-04 06:12:00.0,,struck out,\n{delay_row}"

    // At -600, the next event is shown at the row's time, and at -720 it's where this one was.
    for (shift, time) in [(-120, "06:10"), (0, "06:12"), (-600, "06:02"), (-720, "06:00")] {
      viewer = start_viewer("--shift {shift} {keeping}")
      expect not screen(viewer).contains("corrections file")
      expect list_after(viewer, "3", "Heard").filter(row => row.contains("struck out 10 s"))
        == ["Mon 4 Jan {time}:00 struck out 10 s 92.0 102.0"]
      press(viewer, "2{down}", "Corrected: delay 5 s (expected Mon 4 Jan 06:20:05)")
    }

    press(start_viewer("--shift 45 {keeping}"), "3x4", "All sound")
    expect scenarios.read_file("fixes.csv") == "{header}{delay_row}"
  })
}

test "a log can be shifted past the years that a file may have" with scenarios {
  // A day outside those years is shown as the nearest one inside them.
  (start, shift, shown) = each(
    ("0000-01-01", -86_400, "Sat 1 Jan 00:00:20"),
    ("9999-12-31", 86_400, "Fri 31 Dec 00:00:20"),
  )

  with_files(() => {
    scenarios.write_file("log.csv", log_text().replace("2027-01-04", start))
    viewer = start_command("log.csv trains.csv --shift {shift} {keeping}", has_terminal: true)
    expect becomes_true(1s, () => screen(viewer).contains("Log shifted"))
    expect list_after(viewer, "3x", "struck out")[0] == "{shown} struck out 10 s 85.0 95.0"
    expect scenarios.read_file("fixes.csv") == "{header}{start} 00:00:20.0,,struck out,\n"
  })
}

// RE1 is heard at 06:10, 07:10 and 08:10 UTC, by a meter whose clock is this far ahead of that.
fn write_hourly_log(hours_ahead: Int) {
  var record = record_with(9000, 4000, [(600, 10, 8300), (4200, 10, 8300), (7800, 10, 8300)])
  record.shift_by(hours_ahead * ticks.hour)
  write_scene(record, [], log_offset: "+0{hours_ahead}:00")
}

// Every train is called RE1. Their types, T0, T1 and so on, tell them apart on the screen.
fn write_namesakes(times: [Text]) {
  var text = "time,train,type\n"
  for at, time in times { text.add("2027-01-04 {time},RE1,T{at}\n") }
  scenarios.write_file("trains.csv", text)
}

fn corrected_types(viewer: HostProcess) -> List<Text> {
  flagged = list_after(viewer, "2", "Status").filter(row => row.starts_with("* Mon"))
  flagged.map(
    row => copy (row.words().first_where(word => word.starts_with("T")) else panic("it has a type"))
  )
}

fn press_and_quit(viewer: HostProcess, keys: Str) {
  viewer.type_text("{keys}q")
  expect viewer.wait_for_exit(5s) == 0
}

const plain_row = "2027-01-04 07:10:00.0,RE1,cancelled,\n"
const utc_row = "2027-01-04 07:10:00.0+00:00,RE1,cancelled,\n"

test "a correction stays on its train when offsets take the place of a shift" with scenarios {
  set_time_limit(120s)
  with_files(() => {
    write_hourly_log(0)
    write_namesakes(["07:10", "08:10", "09:10"])
    press_and_quit(start_viewer("--shift 3600 {keeping}"), "2c")

    for (hours_ahead, offset) in [(1, ""), (0, "+01:00")] {
      write_hourly_log(hours_ahead)
      write_namesakes(["07:10{offset}", "08:10{offset}", "09:10{offset}"])
      viewer = start_viewer(keeping)
      expect corrected_types(viewer) == ["T0"]
      expect open_comparison(viewer).all_trains.starts_with("All trains 3 2 ")
    }

    expect scenarios.read_file("fixes.csv") == "{header}{plain_row}"
  })
}

test "a row with an offset fits a train with none as it's written, with any log" with scenarios {
  set_time_limit(120s)
  with_files(() => {
    write_hourly_log(each(0, 1))
    write_namesakes(["07:10", "08:10", "09:10"])
    scenarios.write_file("fixes.csv", "{header}{utc_row}")
    viewer = start_viewer(keeping)
    expect corrected_types(viewer) == ["T0"]
    press_and_quit(viewer, "c")
    expect scenarios.read_file("fixes.csv") == header

    scenarios.write_file("fixes.csv", "{header}{utc_row}{plain_row}")
    expect run_command("log.csv trains.csv {keeping}")
      == refusal("fixes.csv: line 3: an earlier row has the same action for this train or event")
  })
}

test "a row that would fit two trains fits nothing, and is kept beside theirs" with scenarios {
  set_time_limit(120s)
  with_files(() => {
    write_hourly_log(0)
    write_namesakes(["07:10:00+01:00", "07:10:00+00:00"])
    scenarios.write_file("fixes.csv", "{header}{plain_row}")
    viewer = start_viewer(keeping)
    expect screen(viewer).contains("1 row fits nothing") and corrected_types(viewer).is_empty()
    press_and_quit(viewer, "c")
    fixes = "{header}{plain_row}2027-01-04 07:10:00.0+01:00,RE1,cancelled,\n"
    expect scenarios.read_file("fixes.csv") == fixes

    again = start_viewer(keeping)
    expect screen(again).contains("1 row fits nothing") and corrected_types(again) == ["T0"]
    press_and_quit(again, "{down}c")
    expect scenarios.read_file("fixes.csv") == "{fixes}{utc_row}"
  })
}

fn offset_text(hours: Int?) -> Text { hours.map(ahead => "+0{ahead}:00") else "" }

// Up to four times that are whole hours apart, and that a timetable may have with each of these
// logs.
fn random_times(edit rng: random.Rng, log_offsets: [Int?]) -> List<Text> {
  var times = List<Text>(), taken = Set<(Int?, Int)>()
  for _ in 0..4 {
    hour = rng.between(6, 8)
    offset = if log_offsets.has(none) or rng.chance(0.4) { none } else { some(rng.below(3)) }
    places = log_offsets.map(log => (log, hour + (offset.map(own => (log else 0) - own) else 0)))
    if places.any(place => taken.has(place)) { continue }
    taken.extend(places)
    times.push("0{hour}:10{offset_text(offset)}")
  }

  times
}

test "no log's offset, and no shift, moves or loses a correction" (seed: Int) with scenarios {
  set_time_limit(120s)
  with_files(() => {
    var rng = random.new(seed)
    logs = List.filled_by(3, _ => if rng.chance(0.1) { none } else { some(Int(rng.below(3))) })
    times = random_times(edit rng, logs)
    write_namesakes(times)

    // Each session corrects one train or takes that back, and the next has to find the same.
    var expected = List<Text>()
    for offset in logs {
      scenarios.write_file("log.csv", log_text().replace(",", "{offset_text(offset)},"))
      viewer = start_viewer("--shift {3600 * rng.below(3)} {keeping}")
      expect not screen(viewer).contains("corrections file")
      expect corrected_types(viewer).sorted() == expected

      press(viewer, "{down.repeat(rng.below(times.size))}c4", "All sound")
      corrected = corrected_types(viewer).sorted()
      expect (corrected.size - expected.size).abs() == 1
      expected = corrected
      press_and_quit(viewer, "")
    }
  })
}

test "in the train list, a second x puts the event back, though a lorry took its place"
    with scenarios {
  set_time_limit(120s)
  with_files(() => {
    write_scene(two_types_record([(640, 8, 8500)]), two_types_trains())
    viewer = start_viewer(keeping)
    press(viewer, "2x", "40 s late")
    press(viewer, "x", "● E1 (Express) matched, due Mon 4 Jan 06:10:00, on time")
    expect scenarios.read_file("fixes.csv") == header

    press(viewer, "2x{down}{up}x", "✗ E1 (Express) missing")
    expect scenarios.read_file("fixes.csv")
      == "{header}2027-01-04 06:10:00.0,,struck out,\n2027-01-04 06:10:40.0,,struck out,\n"
  })
}

test "files open with odd headers, repeated notes and blank rows on top" with scenarios {
  set_time_limit(120s)
  (log_header, blank_row) = each(("Time (UTC+1),LAeq", ",,,"), ("time_iso8601,level", "   "))
  with_files(() => {
    write_scene(two_types_record([]), two_types_trains())
    log = scenarios.read_file("log.csv") else panic("it was written")
    trains = scenarios.read_file("trains.csv") else panic("it was written")
    scenarios.write_file("log.csv", "{log_header}\n{log}")
    scenarios.write_file("trains.csv", trains.replace("\n", ",note,note\n"))
    scenarios.write_file("fixes.csv", "{blank_row}\n{header}")
    expect open_comparison(start_viewer(keeping)).all_trains.starts_with("All trains 10 10 ")
  })
}

test "a bad first time, a column that's named twice and no header are refused" with scenarios {
  (name, text, message) = each<(Str, Str, Str)>(
    ("log.csv", "2027-13-04 06:00:00.0,40.0\n", meter_log.Problem.bad_line.message),
    ("trains.csv", "time,train,time\n", "two columns have the same name"),
    ("trains.csv", "time,train,Time\n", "two columns have the same name"),
    ("fixes.csv", ",,,\n  \n\n", "the first line has to be time,train,action,seconds"),
  )

  with_files(() => {
    scenarios.write_file(name, text)
    expect run_command("log.csv trains.csv {keeping}") == refusal("{name}: line 1: {message}")
  })
}
