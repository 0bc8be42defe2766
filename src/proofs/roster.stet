// What it means for a row to fit a train, and why the log's clock makes no difference to that.
part of roster

spec fn is_filed(
  at: Int,
  train: Train,
  positions: Map<Int, List<Size>>,
  clock: MeterClock,
) -> Bool {
  every tick: Int {
    if tick == train.due.tick or tick == written_tick(train.due, clock) {
      (positions.get(tick) else []).any(filed => filed == at)
    }
  }
}

// A minute of offset is 600 ticks.
spec fn written_tick(time: MeterTime, clock: MeterClock) -> Int {
  if time.written_offset is some(own) and clock.utc_offset is some(log) {
    time.tick + 600 * (own - log)
  } else {
    time.tick
  }
}

spec fn would_fit(time: MeterTime, name: Str, train: Train, clock: MeterClock) -> Bool {
  train.name == name
    and if time.written_offset is none or train.due.written_offset is none {
      written_tick(time, clock) == written_tick(train.due, clock)
    } else {
      time.tick == train.due.tick
    }
}

spec fn Roster.fits_only(self, time: MeterTime, name: Str, due: Int) -> Bool {
  @trains.any(train => would_fit(time, name, train, @clock))
    and @trains.all(train => train.due.tick == due or not would_fit(time, name, train, @clock))
}

// A timetable that has the same train twice at one time is refused.
spec fn are_distinct(trains: [Train]) -> Bool {
  every a in trains {
    every b in trains { a == b or a.due.tick != b.due.tick or a.name != b.name }
  }
}

// Two logs' clocks have read these from the same text.
spec fn is_same_text(
  time: MeterTime,
  clock: MeterClock,
  other: MeterTime,
  other_clock: MeterClock,
) -> Bool {
  time.written_offset == other.written_offset
    and (time.written_offset is none
      or (clock.utc_offset is not none and other_clock.utc_offset is not none))
    and written_tick(time, clock) == written_tick(other, other_clock)
}

// The harm: a train's row is never lost or moved when the timetable is opened with another log.
pub proof fn another_log_moves_no_row(
  saved: Roster,
  row: MeterTime,
  reopened: Roster,
  reread: MeterTime,
  corrected: Size,
) {
  require are_distinct(saved.trains)
  require corrected < saved.trains.size and reopened.trains.size == saved.trains.size
  require every at, train in saved.trains {
    train.name == reopened.trains[at].name
      and is_same_text(train.due, saved.clock, reopened.trains[at].due, reopened.clock)
  }

  require is_same_text(row, saved.clock, reread, reopened.clock)
  require saved.fits_only(row, saved.trains[corrected].name, saved.trains[corrected].due.tick)
  claim reopened.fits_only(
    reread,
    reopened.trains[corrected].name,
    reopened.trains[corrected].due.tick,
  )
}
