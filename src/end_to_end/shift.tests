// Allowing for a meter's clock with --shift.
import server/scenarios { becomes_true, run_command, start_command }
import ../keys { down, end, enter, home }
import ../scenes { last_due, train_at, two_types_record, two_types_trains }
import ../screens { rows_of }
import ../ticks
import ./machine {
  header, keeping, list_after, log_text, open_comparison, press, screen, start_viewer, with_files,
  write_scene,
}

// Ten trains pass on time, but the meter's clock is two minutes fast.
fn write_fast_morning() {
  write_scene(two_types_record([], seconds_fast: 120), two_types_trains())
}

test "with no shift, a clock that's two minutes fast leaves every train missing" with scenarios {
  set_time_limit(120s)
  with_files(() => {
    write_fast_morning()
    for options in ["", "--shift 0"] {
      viewer = start_viewer(options)
      expect not screen(viewer).contains("Log shifted")
      page = open_comparison(viewer)
      expect page.counts == "● 0 ◆ 0 ✗ 10 ? 10"
      expect not screen(viewer).contains("Log shifted")
      expect page.all_sound == "All sound 70.9 dB"
      expect page.other_sound == "Other noises and background 70.9 dB"
    }
  })
}

test "--shift -120 mends a clock that's two minutes fast, and leaves the log alone" with scenarios {
  set_time_limit(120s)
  with_files(() => {
    write_fast_morning()
    log = scenarios.read_file("log.csv")
    viewer = start_viewer("--shift -120")
    expect screen(viewer).contains("Log shifted by -120 s")
    press(viewer, "{home}{"+".repeat(9)}", "Mon 4 Jan 05:58:00.0 +0.1 s")
    press(viewer, end, "Mon 4 Jan 07:57:59.9 +0.1 s")
    press(viewer, "2", "Peak 92.0 dB at 06:10:00.0  SEL 102.0 dB")
    expect rows_of(screen(viewer)).count(row => row.contains("● matched on time")) == 10

    page = open_comparison(viewer)
    expect page.heading.ends_with("Log shifted by -120 s")
    expect page.all_trains.starts_with("All trains 10 10 ")
    expect page.all_sound == "All sound 70.9 dB"
    expect page.other_sound == "Other noises and background 39.9 dB"
    viewer.type_text("q")
    expect viewer.wait_for_exit(1s) == 0 and scenarios.read_file("log.csv") == log
  })
}

test "a shift has to be whole seconds, and a day at most" with scenarios {
  shift = each("86401", "-86401", "1.5", "1e2", "2m", "-", "", "99999999999999999999")
  with_files(() => {
    result = run_command("log.csv trains.csv --shift {shift}")
    expect result.exit_code == 2 and result.stderr.contains("--shift")
  })
}

test "the window and lateness go by the shifted times" with scenarios {
  set_time_limit(120s)
  with_files(() => {
    write_fast_morning()
    for (shift, status) in [
      (-29, "✗ missing"),
      (-30, "● matched 90 s late"),
      (-219, "● matched 99 s early"),
      (-220, "✗ missing"),
    ] {
      rows = list_after(start_viewer("--shift {shift}"), "2", "Status")
      expect rows.count(row => row.contains(status)) == 10
    }
  })
}

test "a shift lines a log in UTC up with a timetable in local time" with scenarios {
  set_time_limit(120s)
  with_files(() => {
    var local = two_types_trains()
    for edit train in local { train.due.tick += ticks.hour }
    write_scene(two_types_record([], seconds_fast: 120), local, log_offset: "+00:00")
    viewer = start_viewer("--shift 3480")
    expect screen(viewer).contains("Log shifted by +3480 s")
    rows = list_after(viewer, "2", "Peak 92.0 dB at 07:10:00.0")
    expect rows.count(row => row.contains("● matched on time")) == 10
  })
}

test "a shift of a day moves the noises, and not the trains" with scenarios {
  set_time_limit(120s)
  with_files(() => {
    write_fast_morning()
    for (shift, day) in [("-86400", "Sun 3 Jan"), ("+86400", "Tue 5 Jan")] {
      viewer = start_command("log.csv trains.csv --shift {shift}", has_terminal: true)
      expect becomes_true(1s, () => screen(viewer).contains("Log shifted by {shift} s"))
      rows = list_after(viewer, "2", "Status")
      expect rows.count(row => row.starts_with("Mon 4 Jan") and row.ends_with("✗ missing")) == 10
      expect list_after(viewer, "3", "Heard")[0].starts_with("{day} 06:12:00")
    }
  })
}

test "g delays a train to its event's shifted time" with scenarios {
  set_time_limit(120s)
  with_files(() => {
    trains = two_types_trains() + [train_at(last_due, "E6", "Express")]
    write_scene(two_types_record([(last_due + 240, 10, 9200)], seconds_fast: 120), trains)
    viewer = start_viewer("--shift -120 {keeping}")
    press(viewer, "2m", "✗ E6 (Express) missing")
    expect list_after(viewer, "g3", "Heard")[0].starts_with("Mon 4 Jan 07:54:00")
    expect list_after(viewer, "g2", "Corrected: delay 240 s")
      .has("* Mon 4 Jan 07:50:00 E6 Express ● matched 240 s late 92.0 102.0")
    expect scenarios.read_file("fixes.csv") == "{header}2027-01-04 07:50:00.0,E6,delay,240\n"
  })
}

test "corrections stay on their own trains and events when the shift changes" with scenarios {
  set_time_limit(120s)
  with_files(() => {
    write_fast_morning()
    press(start_viewer("--shift -120 {keeping}"), "2xtd5{enter}", "Corrected: delay 5 s")
    delay_row = "2027-01-04 06:20:00.0,E2,delay,5\n"
    expect scenarios.read_file("fixes.csv")
      == "{header}2027-01-04 06:12:00.0,,struck out,\n{delay_row}"

    // At -600, the next event is shown at the row's time, and at -720 it's where this one was.
    for (shift, time) in [(-120, "06:10"), (0, "06:12"), (-600, "06:02"), (-720, "06:00")] {
      viewer = start_viewer("--shift {shift} {keeping}")
      expect not screen(viewer).contains("corrections file")
      expect list_after(viewer, "3", "Heard").filter(row => row.contains("struck out 10 s"))
        == ["Mon 4 Jan {time}:00 struck out 10 s 92.0 102.0"]
      press(viewer, "2{down}", "Corrected: delay 5 s (expected Mon 4 Jan 06:20:05)")
    }

    press(start_viewer("--shift 45 {keeping}"), "3x4", "All sound")
    expect scenarios.read_file("fixes.csv") == "{header}{delay_row}"
  })
}

test "a log can be shifted past the years that a file may have" with scenarios {
  // A day outside those years is shown as the nearest one inside them.
  (start, shift, shown) = each(
    ("0000-01-01", -86_400, "Sat 1 Jan 00:00:20"),
    ("9999-12-31", 86_400, "Fri 31 Dec 00:00:20"),
  )

  with_files(() => {
    scenarios.write_file("log.csv", log_text().replace("2027-01-04", start))
    viewer = start_command("log.csv trains.csv --shift {shift} {keeping}", has_terminal: true)
    expect becomes_true(1s, () => screen(viewer).contains("Log shifted"))
    expect list_after(viewer, "3x", "struck out")[0] == "{shown} struck out 10 s 85.0 95.0"
    expect scenarios.read_file("fixes.csv") == "{header}{start} 00:00:20.0,,struck out,\n"
  })
}
