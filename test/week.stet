// Gives the built program, PROGRAM, a whole week of readings, types into it on a terminal of its
// own, and checks what it draws.
import io
import ./viewer { end, enter, home, program, run_viewer }

fn time_text(second: Int) -> Text {
  clock = [second / 3600 % 24, second / 60 % 60, second % 60].map(part => part.zero_pad(2))
  "2027-01-{(4 + second / 86_400).zero_pad(2)} {clock.join(":")}"
}

// Each hour has a slow train, an express that's heard coming, and two expresses together. When a
// fourth express is due there's only a truck, which is loud enough for a slow train.
fn level_at(second: Int) -> Int {
  if 120 <= second < 145 { return 75 }  // The week's first train crawls past.
  match second % 3600 {
    120..=129 => 75
    615..=619 => 65
    620..=629 => 90
    1800..=1809 => 93
    3000..=3007 => 65
    else => if 6 <= second / 3600 % 24 < 22 { 50 } else { 35 }
  }
}

fn write_week() {
  io.save_with(
    "log.csv",
    durable: false,
    add => for second in 0..7 * 86_400 {
      (time, level) = (time_text(second), level_at(second))
      for tenth in 0..10 { add("{time}.{tenth},{level}.0\n") }

      // Once an hour, a second reading falls in one of an express's tenths.
      if second % 3600 == 625 { add("{time}.940,70.0\n") }
    },
  )

  var trains = "time,train,type\n"
  for hour in 0..7 * 24 {
    for at, second in [600, 1800, 1805, 3000] {
      trains.add("{time_text(hour * 3600 + second)},T{hour}-{at},Express\n")
    }

    trains.add("{time_text(hour * 3600 + 120)},S{hour},Slow\n")
  }

  io.save("trains.csv", trains)
}

fn view_week(steps: [(Str, Str)], shift: Int = 0) {
  run_viewer("env {program()} log.csv trains.csv --corrections fixes.csv --shift={shift}", steps)
}

fn main() {
  write_week()
  view_week([
    ("", "● 336  ◆ 336  ✗ 168  ? 168"),
    ("{home}t", "Not compared: it lasts over twice as long as is usual for its type"),
    ("{end}T{enter}", "Peak 90.0 dB at 23:10:20.0  SEL 100.0 dB in 10 s"),
    ("s", "the figures are for T167-1 + T167-2"),
    ("+++h", "+0.1 s  Leq 35.0 dB"),
    ("l", "+0.1 s  Leq 93.0 dB"),
    ("4", "Trains, matched or shared     69.2 dB"),
    ("", "Trains' approach and fading   36.4 dB"),
    ("\{", "≥62.0 dB"),
    ("2m", "Its event would have to peak at 80.0 dB or more"),
    ("[[[[[[[[", "● 168  ◆ 336  ✗ 336  ? 336"),
  ])

  // The operator's records cancel one of each two expresses that are due together.
  var fixes = "time,train,action,seconds\n{time_text(0)},X9,cancelled,\n"
  for hour in 0..7 * 24 {
    fixes.add("{time_text(hour * 3600 + 1805)},T{hour}-2,cancelled,\n")
  }

  io.save_new("fixes.csv", fixes)
  view_week([
    ("", "● 504  ◆ 0  ✗ 336  ? 168"),
    ("2g3g", "Heard"),
    ("2", "Corrected: delay 2880 s"),
    ("td1200{enter}", "● 502  ◆ 2  ✗ 336  ? 169"),
  ])

  view_week([
    ("", "1 row fits nothing"),
    ("", "● 502  ◆ 2  ✗ 336  ? 169"),
    ("2{end}Tx", "● 501  ◆ 2  ✗ 337  ? 170"),
    ("x", "● 502  ◆ 2  ✗ 336  ? 169"),
  ])

  // The last day's trains are now after the log, and its first day's events are before the trains.
  view_week(
    [
      ("", "Log shifted by -86400 s"),
      ("", "● 430  ◆ 2  ✗ 408  ? 241"),
      ("3", "Sun 3 Jan 00:02:00"),
    ],
    shift: -86_400,
  )
}
