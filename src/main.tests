// How the program starts and stops. The other tests that run main are in end_to_end/.
import server/scenarios { run_command }
import ./end_to_end/machine { screen, start_viewer, with_files }
import ./keys { ctrl_c }

pub fn on_machine(scene: fn()) { scenarios.run(main, autostart: false, scene) }

test "q quits, and Ctrl-C isn't a success" with scenarios {
  (key, code) = each(("q", 0), (ctrl_c, 130))
  with_files(() => {
    viewer = start_viewer()
    viewer.type_text(key)
    expect viewer.wait_for_exit(1s) == code
  })
}

test "the terminal is put back after SIGTERM" with scenarios {
  with_files(() => {
    viewer = start_viewer()
    viewer.signal(:term)
    expect viewer.wait_for_exit(1s) == 143 and not screen(viewer).contains("Mon 4 Jan")
  })
}

test "it says so if there's no terminal" with scenarios {
  with_files(() => {
    result = run_command("log.csv trains.csv")
    expect result.exit_code == 1 and result.stderr.contains("can't use the terminal")
  })
}

test "the options decide whether the train is matched" with scenarios {
  (options, expected) = each(
    ("", "━ ICE 5"),
    ("--window 20 --min-peak 85 --rise 45", "━ ICE 5"),
    ("--window 19", "✗ ICE 5"),
    ("--min-peak 86", "✗ ICE 5"),
    ("--rise 46", "✗ ICE 5"),
  )

  with_files(() => { expect screen(start_viewer(options)).contains(expected) })
}
