// Saving corrections, and opening them again.
import server/scenarios { HostProcess, run_command }
import ../keys { down, end, enter, home, up }
import ../scenes { cancelled, last_due, train_at, two_types_record, two_types_trains }
import ../screens { counts_on }
import ./machine {
  header, keeping, list_after, log_text, open_comparison, press, refusal, screen, start_viewer,
  with_files, write_scene, write_ten_trains,
}

// Two hours from 06:00, in which E6 passes 240 s late.
fn write_morning() {
  trains = two_types_trains() + [train_at(last_due, "E6", "Express")]
  write_scene(two_types_record([(last_due + 240, 10, 9200)]), trains)
}

const morning_fixes = """
  time,train,action,seconds
  2027-01-04 06:10:00.0,,struck out,
  2027-01-04 06:20:00.0,E2,left out,
  2027-01-04 07:40:00.0,R5,cancelled,
  2027-01-04 07:50:00.0,E6,delay,240

  """

fn expect_morning_figures(viewer: HostProcess) {
  page = open_comparison(viewer)
  expect page.counts == "● 9 ◆ 0 ✗ 2 ? 2"
  expect page.all_trains.starts_with("All trains 11 8 ")
  expect page.trains_sound == "Trains, matched or shared 70.8 dB"
  expect page.other_sound == "Other noises and background 64.0 dB"
}

// Two of the trains have one name, and two have one time.
const crowded_timetable = """
  time,train
  2027-01-04 00:00:25,"A, rear"
  2027-01-04 00:00:25,B
  2027-01-04 00:05:00.04,B
  """

fn pages_of(viewer: HostProcess) -> List<Text> {
  var pages = List<Text>()
  for (keys, heading) in [("4", "All sound"), ("3{home}", "Heard"), ("2{home}", "Status")] {
    press(viewer, keys, heading)
    pages.push(screen(viewer))
  }

  pages
}

test "nothing is written without the option, or until a correction changes" with scenarios {
  (options, keys) = each(("", "2xceq"), (keeping, "2[}d0{enter}gq"))
  with_files(() => {
    viewer = start_viewer(options)
    viewer.type_text(keys)
    expect viewer.wait_for_exit(1s) == 0
    scenarios.main_host().edit_disk(disk => { expect disk.files.size == 3 })
  })
}

test "corrections are saved at once, and give the same figures the next time" with scenarios {
  set_time_limit(120s)
  with_files(() => {
    write_morning()
    viewer = start_viewer(keeping)
    viewer.type_text("2xtemTcmd240{enter}")
    expect_morning_figures(viewer)
    expect scenarios.read_file("fixes.csv") == morning_fixes
    viewer.signal(:kill)

    again = start_viewer(keeping)
    expect not screen(again).contains("corrections file")
    expect_morning_figures(again)
  })
}

test "after any corrections, the files open to the same pages" (choices: List<u8>) with scenarios {
  set_time_limit(120s)
  moves = ["c", "e", "x", "3x2", "d-280{enter}", "d7{enter}", "d{enter}", up, down, end]
  with_files(() => {
    scenarios.write_file("trains.csv", crowded_timetable)
    viewer = start_viewer(keeping)
    viewer.type_text("2")
    for choice in choices.first_items(20) { viewer.type_text(moves[choice % moves.size]) }
    expect pages_of(viewer) == pages_of(start_viewer(keeping))
  })
}

test "a row that fits nothing is counted, and survives a save" with scenarios {
  set_time_limit(120s)
  with_files(() => {
    write_morning()
    fixes = "{morning_fixes}2027-01-04 07:50:00,X9,cancelled,\n"
    scenarios.write_file("fixes.csv", fixes)
    viewer = start_viewer(keeping)
    expect screen(viewer).contains("1 row fits nothing")
    expect_morning_figures(viewer)
    press(viewer, "2te", "Against the mean")
    expect scenarios.read_file("fixes.csv")
      == fixes.replace("2027-01-04 06:20:00.0,E2,left out,\n", "")
  })
}

test "rows that do nothing stay as they were written, until a change replaces one" with scenarios {
  set_time_limit(120s)
  no_delay = "2027-01-04T06:10,E1,delay,0\n"
  strays = "2027-01-04 07:50,X9,cancelled,\n2027-01-04 06:10:00.1,,struck out,\n"
  left_out = "2027-01-04 06:10:00.0,E1,left out,\n"
  with_files(() => {
    write_ten_trains()
    scenarios.write_file("fixes.csv", "{header}{no_delay}{strays}")
    viewer = start_viewer(keeping)
    expect screen(viewer).contains("2 rows fit nothing")
    expect counts_on(screen(viewer)) == "● 10 ◆ 0 ✗ 0 ? 0"
    expect not list_after(viewer, "2", "Status").any(row => row.starts_with("*"))

    press(viewer, "e", "Corrected: left out")
    expect scenarios.read_file("fixes.csv") == "{header}{no_delay}{strays}{left_out}"
    press(viewer, "d7{enter}", "Corrected: delay 7 s")
    expect scenarios.read_file("fixes.csv")
      == "{header}{strays}{left_out}2027-01-04 06:10:00.0,E1,delay,7\n"
  })
}

test "a bad corrections file is refused, with its line, and is untouched" with scenarios {
  (row, message) = each(
    ("07:50:00,E6,delay,60", "an earlier row has the same action for this train or event"),
    ("06:30:00,E3,late,60", "the action has to be delay, cancelled, left out or struck out"),
  )

  with_files(() => {
    fixes = "{morning_fixes}2027-01-04 {row}\n"
    scenarios.write_file("fixes.csv", fixes)
    expect run_command("log.csv trains.csv {keeping}") == refusal("fixes.csv: line 6: {message}")
    expect scenarios.read_file("fixes.csv") == fixes
    expect run_command("log.csv trains.csv --corrections trains.csv")
      == refusal("trains.csv: line 1: the first line has to be time,train,action,seconds")
  })
}

test "two struck-out rows for one instant are refused, though they fit nothing" with scenarios {
  rows = "2027-01-04 05:00,,struck out,\n2027-01-04 06:00+01:00,,struck out,\n"
  with_files(() => {
    scenarios.write_file("log.csv", log_text().replace(",", "Z,"))
    scenarios.write_file("fixes.csv", "{header}{rows}")
    expect run_command("log.csv trains.csv {keeping}")
      == refusal("fixes.csv: line 3: an earlier row has the same action for this train or event")
  })
}
