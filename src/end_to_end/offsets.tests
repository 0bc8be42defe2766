// Saved corrections stay where they are, whatever UTC offsets the files have.
import random
import server/scenarios { HostProcess, run_command }
import ../keys { down, end }
import ../scenes { cancelled, record_with, two_types_record, two_types_trains }
import ../ticks
import ./machine {
  header, keeping, list_after, log_text, open_comparison, press, press_and_quit, refusal, screen,
  start_viewer, text_of, with_files, write_scene,
}

const plain_row = "2027-01-04 07:10:00.0,RE1,cancelled,\n"
const utc_row = "2027-01-04 07:10:00.0+00:00,RE1,cancelled,\n"

// RE1 is heard at 06:10, 07:10 and 08:10 UTC, by a meter whose clock is this far ahead of that.
fn write_hourly_log(hours_ahead: Int) {
  var record = record_with(9000, 4000, [(600, 10, 8300), (4200, 10, 8300), (7800, 10, 8300)])
  record.shift_by(hours_ahead * ticks.hour)
  write_scene(record, [], log_offset: "+0{hours_ahead}:00")
}

// The ten trains are timetabled at +01:00. The log has that too, until it goes to +02:00 at 07:00.
fn write_clock_change() {
  write_scene(two_types_record([]), two_types_trains(), log_offset: "+01:00")
  lines = text_of("log.csv").lines().map(line => {
    if line.contains(" 07:") {
      line.replace(" 07:", " 08:").replace("+01", "+02")
    } else {
      copy line
    }
  })

  scenarios.write_file("log.csv", lines.join("\n"))
  scenarios.write_file("trains.csv", text_of("trains.csv").replace(".0,", ".0+01:00,"))
}

// Every train is called RE1. Their types, T0, T1 and so on, tell them apart on the screen.
fn write_namesakes(times: [Text]) {
  var text = "time,train,type\n"
  for at, time in times { text.add("2027-01-04 {time},RE1,T{at}\n") }
  scenarios.write_file("trains.csv", text)
}

fn corrected_types(viewer: HostProcess) -> List<Text> {
  flagged = list_after(viewer, "2", "Status").filter(row => row.starts_with("* Mon"))
  flagged.flat_map(row => row.words().filter(word => word.starts_with("T")).map(word => copy word))
}

fn offset_text(hours: Int?) -> Text { hours.map(ahead => "+0{ahead}:00") else "" }

// Up to four times that are whole hours apart, and that a timetable may have with each of these
// logs.
fn random_times(edit rng: random.Rng, log_offsets: [Int?]) -> List<Text> {
  var times = List<Text>(), taken = Set<(Int?, Int)>()
  for _ in 0..4 {
    hour = rng.between(6, 8)
    offset = if log_offsets.has(none) or rng.chance(0.4) { none } else { some(rng.below(3)) }
    places = log_offsets.map(log => (log, hour + (offset.map(own => (log else 0) - own) else 0)))
    if places.any(place => taken.has(place)) { continue }
    taken.extend(places)
    times.push("0{hour}:10{offset_text(offset)}")
  }

  times
}

test "corrections can be opened again if the clocks change during the log" with scenarios {
  with_files(() => {
    scenarios.write_file("log.csv", "2027-01-04T02:59:59.9+02:00,40\n2027-01-04T02:00+01:00,40\n")
    scenarios.write_file(
      "trains.csv",
      "time,train\n2027-01-04 02:30+02:00,A\n2027-01-04 02:30+01:00,A",
    )
    press(start_viewer(keeping), "2mc", "Cancelled")
    again = start_viewer(keeping)
    press(again, "2", "* Mon 4 Jan 03:30:00")
    expect screen(again).count("*") == 1
  })
}

test "after the clocks change, an event is saved unshifted, at the first offset" with scenarios {
  set_time_limit(120s)
  with_files(() => {
    write_clock_change()
    viewer = start_viewer("--shift 20 {keeping}")
    expect list_after(viewer, "2{end}x3", "Heard")
      == ["Mon 4 Jan 07:40:20 struck out 10 s 83.0 93.0"]
    expect scenarios.read_file("fixes.csv") == "{header}2027-01-04 07:40:00.0+01:00,,struck out,\n"
  })
}

test "after the clocks change, a struck-out row may have the new offset" with scenarios {
  set_time_limit(120s)
  with_files(() => {
    write_clock_change()
    scenarios.write_file("fixes.csv", "{header}2027-01-04 08:40+02:00,,struck out,\n")
    viewer = start_viewer(keeping)
    expect list_after(viewer, "2", "Status").last() == "Mon 4 Jan 07:40:00 R5 Regional ✗ missing"
    press_and_quit(viewer, "3x")
    expect scenarios.read_file("fixes.csv") == header
  })
}

test "if the clocks change, a row with no offset is refused" with scenarios {
  set_time_limit(120s)
  with_files(() => {
    write_clock_change()
    scenarios.write_file("fixes.csv", "{header}2027-01-04 06:10,E1,cancelled,\n")
    expect run_command("log.csv trains.csv {keeping}") == refusal(
      "fixes.csv: line 2: the log's UTC offset changes, so this time needs an offset too"
    )
  })
}

test "a correction stays on its train when offsets take the place of a shift" with scenarios {
  set_time_limit(120s)
  with_files(() => {
    write_hourly_log(0)
    write_namesakes(["07:10", "08:10", "09:10"])
    press_and_quit(start_viewer("--shift 3600 {keeping}"), "2c")

    for (hours_ahead, offset) in [(1, ""), (0, "+01:00")] {
      write_hourly_log(hours_ahead)
      write_namesakes(["07:10{offset}", "08:10{offset}", "09:10{offset}"])
      viewer = start_viewer(keeping)
      expect corrected_types(viewer) == ["T0"]
      expect open_comparison(viewer).all_trains.starts_with("All trains 3 2 ")
    }

    expect scenarios.read_file("fixes.csv") == "{header}{plain_row}"
  })
}

test "a row with an offset fits a train with none as it's written, with any log" with scenarios {
  set_time_limit(120s)
  with_files(() => {
    write_hourly_log(each(0, 1))
    write_namesakes(["07:10", "08:10", "09:10"])
    scenarios.write_file("fixes.csv", "{header}{utc_row}")
    viewer = start_viewer(keeping)
    expect corrected_types(viewer) == ["T0"]
    press_and_quit(viewer, "c")
    expect scenarios.read_file("fixes.csv") == header

    scenarios.write_file("fixes.csv", "{header}{utc_row}{plain_row}")
    expect run_command("log.csv trains.csv {keeping}")
      == refusal("fixes.csv: line 3: an earlier row has the same action for this train or event")
  })
}

test "a row that would fit two trains fits nothing, and is kept beside theirs" with scenarios {
  set_time_limit(120s)
  with_files(() => {
    write_hourly_log(0)
    write_namesakes(["07:10:00+01:00", "07:10:00+00:00"])
    scenarios.write_file("fixes.csv", "{header}{plain_row}")
    viewer = start_viewer(keeping)
    expect screen(viewer).contains("1 row fits nothing") and corrected_types(viewer).is_empty()
    press_and_quit(viewer, "c")
    fixes = "{header}{plain_row}2027-01-04 07:10:00.0+01:00,RE1,cancelled,\n"
    expect scenarios.read_file("fixes.csv") == fixes

    again = start_viewer(keeping)
    expect screen(again).contains("1 row fits nothing") and corrected_types(again) == ["T0"]
    press_and_quit(again, "{down}c")
    expect scenarios.read_file("fixes.csv") == "{fixes}{utc_row}"
  })
}

test "no log's offset, and no shift, moves or loses a correction" (seed: Int) with scenarios {
  set_time_limit(120s)
  with_files(() => {
    var rng = random.new(seed)
    logs = List.filled_by(3, _ => if rng.chance(0.1) { none } else { some(Int(rng.below(3))) })
    times = random_times(edit rng, logs)
    write_namesakes(times)

    // Each session corrects one train or takes that back, and the next has to find the same.
    var expected = List<Text>()
    for offset in logs {
      scenarios.write_file("log.csv", log_text().replace(",", "{offset_text(offset)},"))
      viewer = start_viewer("--shift {3600 * rng.below(3)} {keeping}")
      expect not screen(viewer).contains("corrections file")
      expect corrected_types(viewer).sorted() == expected

      press(viewer, "{down.repeat(rng.below(times.size))}c4", "All sound")
      corrected = corrected_types(viewer).sorted()
      expect (corrected.size - expected.size).abs() == 1
      expected = corrected
      press_and_quit(viewer, "")
    }
  })
}
