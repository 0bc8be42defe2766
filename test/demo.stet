// Runs the built program on its made-up week, which takes too long to make in an ordinary test.
import io
import ./viewer { home, program, run_viewer }

fn main() {
  run_viewer("env {program()} --demo --shift=45", [
    ("", "Log shifted by +45 s"),
    (home, "Mon 4 Jan 00:00:45.0"),
  ])

  run_viewer("env {program()} --demo --corrections c.csv", [("", "Press n"), ("2c", "Cancelled")])
  saved = io.read_text("c.csv")
  if saved != "time,train,action,seconds\n2027-01-04 06:04:00.0,EX 0604,cancelled,\n" {
    panic("it saved {saved}")
  }

  run_viewer("env {program()} --demo --corrections c.csv", [
    ("", "Press n"),
    ("2", "✗ EX 0604 (Express) missing"),
    ("", "Corrected: cancelled"),
  ])
}
