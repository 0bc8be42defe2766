// Decides which train a row of the corrections file is for, and what time a train's new row has.
// With the same timetable, the log's clock makes no difference to which train a row fits.
part proofs/roster

import ./meter_clock { MeterClock, MeterTime }
import ./timetable { Train }

pub type Roster {
  pub readonly clock: MeterClock,
  trains: List<Train>,
  // Each train's position, under its tick on the log's clock and its tick as it's written.
  positions: Map<Int, List<Size>>,
}
  claim every at, train in @trains { is_filed(at, train, @positions, @clock) }

pub fn Roster.new(take trains: List<Train>, clock: MeterClock) -> Roster {
  var positions = Map<Int, List<Size>>()
  for at, train in trains {
    positions.get_or_insert(train.due.tick, []).push(at)
    written = clock.as_written(train.due)
    if written != train.due.tick { positions.get_or_insert(written, []).push(at) }
  }

  Roster { clock, trains, positions }
}

fn fits(time: MeterTime, name: Str, train: Train, clock: MeterClock) -> Bool {
  if train.name != name { return false }
  if time.written_offset is not none and train.due.written_offset is not none {
    return time.tick == train.due.tick
  }

  clock.as_written(time) == clock.as_written(train.due)
}

// When the train that a row fits is due, or none if it fits no train, or would fit two.
pub fn Roster.due_for(self, time: MeterTime, name: Str) -> Int? {
  claim every tick: Int { (result == tick) == @fits_only(time, name, tick) }

  near = @trains_at(time.tick) + @trains_at(@clock.as_written(time))
  fitted = near.filter(train => fits(time, name, train, @clock))
  due = (try fitted.first()).due.tick
  if fitted.all(train => train.due.tick == due) { due } else { none }
}

fn Roster.trains_at(self, tick: Int) -> List<Train> {
  claim every train in result { @trains.has(train) }
  claim every train in @trains {
    if tick == train.due.tick or tick == written_tick(train.due, @clock) { result.has(train) }
  }

  (@positions.get(tick) else []).map(at => @trains[at])
}

// The time for a train's new row, which is as the timetable gives it. But if only one of two
// namesakes has an offset, that may fit both, and the correction would be lost. The time on the
// log's clock never does, since no two namesakes are due at one tick.
pub fn Roster.row_time(self, due: Int, name: Str) -> MeterTime {
  claim if are_distinct(@trains)
      and @trains.any(train => train.due.tick == due and train.name == name) {
    @fits_only(result, name, due)
  }

  for train in @trains_at(due) {
    if train.due.tick == due and train.name == name and @due_for(train.due, name) == due {
      return train.due
    }
  }

  @clock.time_at(due)
}
