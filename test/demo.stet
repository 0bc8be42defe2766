// Runs the built program on its made-up week, which takes too long to make in an ordinary test.
import io
import ./viewer { enter, home, program, run_viewer }

const readme: [u8] = embed "../README.md"

fn check_readme_example() {
  [_, passage, _, comparison, _] = readme.utf8_lossy()
      .split_text("```")
      .map(part => copy part.trim())
    else panic("README.md has two screens")
  run_viewer("env {program()} --demo", [
    ("", "Press n"),
    ("{home}t{enter}", passage),
    ("4", comparison),
  ])
}

fn check_shift() {
  run_viewer("env {program()} --demo --shift=45", [
    ("", "Log shifted by +45 s"),
    (home, "Mon 4 Jan 00:00:45.0"),
  ])
}

fn check_saved_correction() {
  run_viewer("env {program()} --demo --corrections c.csv", [("", "Press n"), ("2c", "Cancelled")])
  saved = io.read_text("c.csv")
  if saved != "time,train,action,seconds\n2027-01-04 06:04:00.0,EX 0604,cancelled,\n" {
    panic("it saved {saved}")
  }

  run_viewer("env {program()} --demo --corrections c.csv", [
    ("", "Press n"),
    ("2", "✗ EX 0604 (Express) missing"),
    ("", "Corrected: cancelled"),
  ])
}

fn main() {
  check_readme_example()
  check_shift()
  check_saved_correction()
}
