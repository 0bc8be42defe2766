// What the viewer says when a save fails, and when it tries again.
import server/scenarios { HostProcess, becomes_true }
import ../keys { ctrl_c }
import ../scenes { cancelled }
import ../screens { rows_of }
import ./machine { header, keeping, press, screen, start_viewer, with_files, write_ten_trains }

const cancelled_row = "2027-01-04 00:00:00.0,ICE 5,cancelled,\n"
const left_out_row = "2027-01-04 00:00:00.0,ICE 5,left out,\n"

fn set_disk_full(is_full: Bool) {
  scenarios.main_host().edit_disk(disk => {
    disk.free_bytes = if is_full { 0 } else { 1 << 20 }
  })
}

// It has saved that the train is left out, and has failed to save that it's cancelled.
fn start_unsaved_viewer() -> HostProcess {
  viewer = start_viewer(keeping)
  press(viewer, "2e", "left out by hand")
  set_disk_full(true)
  press(viewer, "c", "Not saved")
  expect screen(viewer).contains("Cancelled")
  expect scenarios.read_file("fixes.csv") == "{header}{left_out_row}"
  viewer
}

test "every page says that a change isn't saved, until a save succeeds" with scenarios {
  with_files(() => {
    viewer = start_unsaved_viewer()
    for (key, text) in [("1", "Press n"), ("3", "Heard"), ("4", "All sound"), ("?", "Keys")] {
      press(viewer, key, text)
      expect screen(viewer).contains("Not saved")
    }

    set_disk_full(false)
    viewer.type_text("2e")
    expect becomes_true(5s, () => not screen(viewer).contains("Not saved"))
    expect scenarios.read_file("fixes.csv") == "{header}{cancelled_row}"
  })
}

test "a failed save is tried once more at the end" with scenarios {
  (key, code) = each(("q", 0), (ctrl_c, 130), ("", 143))
  with_files(() => {
    viewer = start_unsaved_viewer()
    set_disk_full(false)
    if key.is_empty() { viewer.signal(:term) } else { viewer.type_text(key) }
    expect viewer.wait_for_exit(5s) == code
    expect scenarios.read_file("fixes.csv") == "{header}{left_out_row}{cancelled_row}"
  })
}

test "if the last try fails too, the program says so" with scenarios {
  (key, code) = each(("q", 2), (ctrl_c, 130))
  with_files(() => {
    viewer = start_unsaved_viewer()
    viewer.type_text(key)
    expect viewer.wait_for_exit(5s) == code
    expect viewer.terminal_output().contains("trainnoise: Not saved: fixes.csv: ")
    expect scenarios.read_file("fixes.csv") == "{header}{left_out_row}"
  })
}

test "a file that's spoiled after the viewer opens is reported, and untouched" with scenarios {
  set_time_limit(120s)
  spoiled = "{header}2027-01-04 06:20,E2,late,60\n"
  message = "Not saved: line 2 of the corrections: "
    + "the action has to be delay, cancelled, left out or struck out"
  with_files(() => {
    write_ten_trains()
    viewer = start_viewer(keeping)
    scenarios.write_file("fixes.csv", spoiled)
    press(viewer, "2c", "Not saved")
    expect rows_of(screen(viewer)).join(" ").contains(message)

    viewer.signal(:term)
    expect viewer.wait_for_exit(5s) == 143
    expect viewer.terminal_output().contains("trainnoise: {message}")
    expect scenarios.read_file("fixes.csv") == spoiled
  })
}
