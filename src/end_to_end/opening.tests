// Which files open, and how the others are refused.
import server/scenarios { becomes_true, run_command }
import ../meter_log
import ../scenes { cancelled }
import ../screens { rows_of }
import ./machine {
  header, keeping, open_comparison, refusal, screen, start_viewer, text_of, with_files,
  write_ten_trains,
}

// Each row is the milliseconds after 06:00:00, and a level.
fn write_log(rows: [(Int, Int)]) {
  lines = rows.map(((ms, decibels)) => "2027-01-04 06:00:00.{ms.zero_pad(3)},{decibels}\n")
  scenarios.write_file("log.csv", lines.join(""))
}

test "a file that can't be used is named, with its line" with scenarios {
  with_files(() => {
    expect run_command("nothing.csv trains.csv") == refusal("nothing.csv: no such file or folder")
    expect run_command("bad.csv trains.csv")
      == refusal("bad.csv: line 2: {meter_log.Problem.bad_level.message}")
    expect run_command("log.csv bad.csv")
      == refusal("bad.csv: line 1: the first line has to name the columns time and train")
    expect run_command(each("", "log.csv", "--demo log.csv trains.csv"))
      == refusal("give either LOG and TIMETABLE, or --demo")
  })
}

test "files open with odd headers, repeated notes and blank rows on top" with scenarios {
  set_time_limit(120s)
  (log_header, blank_row) = each(("Time (UTC+1),LAeq", ",,,"), ("time_iso8601,level", "   "))
  with_files(() => {
    write_ten_trains()
    (log, trains) = (text_of("log.csv"), text_of("trains.csv"))
    scenarios.write_file("log.csv", "{log_header}\n{log}")
    scenarios.write_file("trains.csv", trains.replace("\n", ",note,note\n"))
    scenarios.write_file("fixes.csv", "{blank_row}\n{header}")
    expect open_comparison(start_viewer(keeping)).all_trains.starts_with("All trains 10 10 ")
  })
}

test "a bad first time, a column that's named twice and no header are refused" with scenarios {
  (name, text, message) = each<(Str, Str, Str)>(
    ("log.csv", "2027-13-04 06:00:00.0,40.0\n", meter_log.Problem.bad_line.message),
    ("trains.csv", "time,train,time\n", "two columns have the same name"),
    ("trains.csv", "time,train,Time\n", "two columns have the same name"),
    ("fixes.csv", ",,,\n  \n\n", "the first line has to be time,train,action,seconds"),
  )

  with_files(() => {
    scenarios.write_file(name, text)
    expect run_command("log.csv trains.csv {keeping}") == refusal("{name}: line 1: {message}")
  })
}

test "of two readings in one tenth of a second, the louder counts" with scenarios {
  (third, fourth) = each((50, 60), (60, 50))
  with_files(() => {
    write_log([(0, 50), (100, 50), (200, third), (240, fourth), (340, 50)])
    viewer = start_viewer()
    viewer.type_text("4")
    expect becomes_true(1s, () => rows_of(screen(viewer)).has("All sound 55.1 dB"))
  })
}

test "a time that's no later than the row before is refused, with its line" with scenarios {
  fourth = each(200, 199)
  with_files(() => {
    write_log([(0, 50), (100, 50), (200, 50), (fourth, 60), (340, 50)])
    expect run_command("log.csv trains.csv")
      == refusal("log.csv: line 4: {meter_log.Problem.out_of_order.message}")
  })
}

test "a meter that runs at another rate is refused" with scenarios {
  step = each(50, 125)
  with_files(() => {
    write_log(List.filled_by(8, at => (at * step, 50)))
    expect run_command("log.csv trains.csv")
      == refusal("log.csv: the readings aren't a tenth of a second apart")
  })
}

test "a timetable with no offsets is refused if the clocks change during the log" with scenarios {
  with_files(() => {
    scenarios.write_file("log.csv", "2027-10-31T02:59:59.9+02:00,40\n2027-10-31T02:00+01:00,40\n")
    scenarios.write_file("trains.csv", "time,train\n2027-10-31 03:30,A\n")
    expect run_command("log.csv trains.csv") == refusal(
      "trains.csv: line 2: the log's UTC offset changes, so this time needs an offset too"
    )
  })
}

test "a time with an offset is refused in any file, if the log's first has none" with scenarios {
  set_time_limit(120s)
  (name, time, line, reason) = each(
    ("fixes.csv", "06:10", 2, "the log's times have none"),
    ("trains.csv", "06:10:00.0", 2, "the log's times have none"),
    ("log.csv", "06:00:00.1", 3, "the log's first time has none"),
  )

  with_files(() => {
    write_ten_trains()
    scenarios.write_file("log.csv", "time,level\n{text_of("log.csv")}")
    scenarios.write_file("fixes.csv", "{header}2027-01-04 06:10,E1,cancelled,\n")
    scenarios.write_file(name, text_of(name).replace(time, "{time}Z"))
    expect run_command("log.csv trains.csv {keeping}")
      == refusal("{name}: line {line}: this time has a UTC offset, but {reason}")
  })
}
