// Keys whose effect depends on those before them.
import server/scenarios { becomes_true }
import ../keys { down, escape, up }
import ../scenes { record_with, train_at, two_types_record, two_types_trains }
import ./machine {
  header, keeping, press, screen, start_viewer, with_files, write_scene, write_ten_trains,
}

test "in the train list, a second x puts the event back, though a lorry took its place"
    with scenarios {
  set_time_limit(120s)
  with_files(() => {
    write_scene(two_types_record([(640, 8, 8500)]), two_types_trains())
    viewer = start_viewer(keeping)
    press(viewer, "2x", "40 s late")
    press(viewer, "x", "● E1 (Express) matched, due Mon 4 Jan 06:10:00, on time")
    expect scenarios.read_file("fixes.csv") == header

    press(viewer, "2x{down}{up}x", "✗ E1 (Express) missing")
    expect scenarios.read_file("fixes.csv")
      == "{header}2027-01-04 06:10:00.0,,struck out,\n2027-01-04 06:10:40.0,,struck out,\n"
  })
}

test "a resize between two presses of x isn't a key" with scenarios {
  set_time_limit(120s)
  with_files(() => {
    write_ten_trains()
    viewer = start_viewer(keeping)
    press(viewer, "2x", "✗ E1 (Express) missing")
    viewer.resize(100, 30)
    expect becomes_true(5s, () => screen(viewer, (100, 30)).contains("─".repeat(100)))
    viewer.type_text("x")
    expect becomes_true(5s, () => screen(viewer, (100, 30)).contains("● E1 (Express) matched"))
    expect scenarios.read_file("fixes.csv") == header
  })
}

test "Esc closes the question, then puts the train down, and then opens the chart" with scenarios {
  set_time_limit(120s)
  with_files(() => {
    write_ten_trains()
    viewer = start_viewer(keeping)
    press(viewer, "2g{down}ed", "Delay of E2")
    viewer.type_text(escape)
    expect becomes_true(5s, () => not screen(viewer).contains("Delay of"))
    expect screen(viewer).contains("● E2 (Express) matched")
    expect screen(viewer).contains("Not compared: left out by hand")
    expect screen(viewer).contains("Picked up E1: g makes its delay 600 s")

    viewer.type_text(escape)
    expect becomes_true(5s, () => not screen(viewer).contains("Picked up"))
    expect screen(viewer).contains("Status")

    press(viewer, escape, "Press n for the next mark")
    expect scenarios.read_file("fixes.csv") == "{header}2027-01-04 06:20:00.0,E2,left out,\n"
  })
}

test "after a correction, the limits move as far as before, or as far as they can" with scenarios {
  set_time_limit(120s)
  with_files(() => {
    record = record_with(7200, 4000, [(600, 10, 9200), (3600, 10, 8300)])
    write_scene(record, [train_at(600, "E1", "Express"), train_at(3600, "R1", "Regional")])
    viewer = start_viewer(keeping)
    expect screen(viewer).contains("≥80.0 dB")
    press(viewer, "2{"\{".repeat(75)}", "≥5.0 dB")
    press(viewer, "c", "≥0.0 dB")
    press(viewer, "c", "≥5.0 dB")

    // A key moves them from where they stopped, and a correction goes by all the keys so far.
    press(viewer, "c}", "≥1.0 dB")
    press(viewer, "e", "≥0.0 dB")
    press(viewer, "c", "≥6.0 dB")
  })
}
