// Keys whose effect depends on those before them.
import server/scenarios
import ../keys { down, up }
import ../scenes { two_types_record, two_types_trains }
import ./machine { header, keeping, press, start_viewer, with_files, write_scene }

test "in the train list, a second x puts the event back, though a lorry took its place"
    with scenarios {
  set_time_limit(120s)
  with_files(() => {
    write_scene(two_types_record([(640, 8, 8500)]), two_types_trains())
    viewer = start_viewer(keeping)
    press(viewer, "2x", "40 s late")
    press(viewer, "x", "● E1 (Express) matched, due Mon 4 Jan 06:10:00, on time")
    expect scenarios.read_file("fixes.csv") == header

    press(viewer, "2x{down}{up}x", "✗ E1 (Express) missing")
    expect scenarios.read_file("fixes.csv")
      == "{header}2027-01-04 06:10:00.0,,struck out,\n2027-01-04 06:10:40.0,,struck out,\n"
  })
}
