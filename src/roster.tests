import ./meter_clock { MeterClock }
import ./scenes { event_at }

fn roster_of(times: [Text], log_offset: Int) -> Roster {
  clock = MeterClock { utc_offset: log_offset }
  rows = times.map(time => "2027-01-04 {time},RE1\n")
  Roster(timetable.parse("time,train\n{rows.join("")}", clock), [], 0, clock)
}

// The position in the timetable of the train that a row fits.
fn Roster.fitted(self, time: Str, name: Str = "RE1") -> Int? {
  due = try @due_for(@clock.parse("2027-01-04 {time}"), name)
  @trains.find_where(train => train.due.tick == due)
}

fn Roster.new_rows(self) -> List<Text> {
  @trains.map(train => {
    entry = Entry { at: train.due.tick, train: train.name, action: :cancelled }
    @clock.write(@time_of(entry)).replace("2027-01-04 ", "")
  })
}

test "a row fits at the same instant if both have offsets, and otherwise as it's written" {
  roster = roster_of(["07:10", "09:20+01:00", "11:30+01:00", "11:30+02:00"], each(0, 60, -330))
  (time, expected) = each<(Str, Int?)>(
    ("07:10", 0),
    ("07:10:00.04-03:00", 0),
    ("07:10:00.1", none),
    ("06:10Z", none),
    ("09:20", 1),
    ("08:20Z", 1),
    ("08:20", none),
    ("09:20Z", none),
    ("11:30", none),
    ("11:30+02:00", 3),
  )

  expect roster.fitted(time) == expected and roster.fitted(time, "RE2") is none
}

test "a new row has the train's time as the timetable gives it" {
  roster = roster_of(["07:10", "09:20:05.26+01:00", "23:30-03:30", "00:05Z"], each(0, 60, -330))
  expect roster.new_rows()
    == ["07:10:00.0", "09:20:05.3+01:00", "23:30:00.0-03:30", "00:05:00.0+00:00"]
}

test "where that would fit two trains, it's on the log's clock, and fits one with any log" {
  times: List<Text> = ["07:10", "07:10+01:00"]
  rows = roster_of(times, 0).new_rows()
  expect rows == ["07:10:00.0+00:00", "06:10:00.0+00:00"]

  reopened = roster_of(times, each(0, 120))
  for at in 0..2 {
    expect reopened.fitted(times[at]) is none and reopened.fitted(rows[at]) == at
  }
}

test "a struck-out row fits an event by its unshifted peak, and is otherwise a stray" {
  clock = MeterClock { utc_offset: 60 }
  roster = Roster([], [event_at(100, 10, 90)], 200, clock)
  entry = Entry { at: 800, train: "", action: :struck_out }
  expect roster.time_of(entry) == MeterTime { tick: 800, written_offset: 60 }
  expect roster.key_of(roster.time_of(entry), "", :struck_out) == :entry(entry)
  expect roster.key_of(clock.time_at(each(799, 801, 1000)), "", :struck_out) is :stray(_, _)
}
