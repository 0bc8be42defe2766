// Maps the rows of the corrections file to the trains and events that they fit, and back again.
// With the same timetable, the log's clock makes no difference to which train a row fits. But if
// the timetable's own offsets change, a row can move to another train of the same name.
part proofs/roster

import ./entries { Action, Entry }
import ./events { Event }
import ./meter_clock { MeterClock, MeterTime }
import ./timetable { Train }

// What a row is for, however its time is written, so two rows with one key repeat each other. A
// stray fits no train or event, and goes by its own time. A train's time with no offset isn't an
// instant, so it differs from one with an offset even if both are one tick on this log's clock.
pub type RowKey = entry(Entry) | stray(Entry, is_instant: Bool)

pub type Roster {
  pub readonly clock: MeterClock,
  trains: List<Train>,
  // Each train's position, under its tick on the log's clock and its tick as it's written.
  positions: Map<Int, List<Size>>,
  // The time of each event's entry. Each save looks every row up, and a Set was slower.
  peak_times: List<Int>,
}
  claim every at in 1..@peak_times.size { @peak_times[at - 1] <= @peak_times[at] }
  claim every at, train in @trains { is_filed(at, train, @positions, @clock) }

// `shift` is the ticks that have been added to the events' times.
pub fn Roster.new(
  take trains: List<Train>,
  events: [Event],
  shift: Int,
  clock: MeterClock,
) -> Roster {
  claim every tick: Int {
    result.peak_times.has(tick) == events.any(event => event.peak_at == tick + shift)
  }

  var positions = Map<Int, List<Size>>()
  for at, train in trains {
    positions.get_or_insert(train.due.tick, []).push(at)
    written = clock.as_written(train.due)
    if written != train.due.tick { positions.get_or_insert(written, []).push(at) }
  }

  peak_times = events.map(event => entries.for_event(event, shift).at).sorted()
  Roster { clock, trains, positions, peak_times }
}

// The key of the row that has these cells.
pub fn Roster.key_of(self, time: MeterTime, train: Str, action: Action) -> RowKey {
  own = Entry { at: time.tick, train, action }
  if action is :struck_out {
    return if @has_peak_at(time.tick) { :entry(own) } else { :stray(own, true) }
  }

  due = @due_for(time, train) else return :stray(own, time.written_offset is not none)
  :entry(Entry { ..own, at: due })
}

// The time for an entry's new row. That's its time in the timetable, if it has one that fits it
// alone. An event has none, and if only one of two namesakes has an offset, either's may fit both.
// The time on the log's clock never does, since no two namesakes are due at one tick.
pub fn Roster.time_of(self, entry: Entry) -> MeterTime {
  spec is_for_train = are_distinct(@trains)
    and @trains.any(train => train.due.tick == entry.at and train.name == entry.train)
  claim if is_for_train { @fits_only(result, entry.train, entry.at) }

  // The harm: a new row is never a stray, or another train's or event's.
  spec is_known = if entry.action is :struck_out { @peak_times.has(entry.at) } else { is_for_train }
  claim if @key_of(result, entry.train, entry.action) returns key {
    if is_known { key == :entry(entry) }
  }

  (due, name) = (entry.at, entry.train)
  for train in @trains_at(due) {
    if train.due.tick == due and train.name == name and @due_for(train.due, name) == due {
      return train.due
    }
  }

  @clock.time_at(due)
}

fn Roster.has_peak_at(self, tick: Int) -> Bool {
  claim result == @peak_times.has(tick)

  @peak_times.get(@peak_times.partition_point(time => time < tick)) == tick
}

fn fits(time: MeterTime, name: Str, train: Train, clock: MeterClock) -> Bool {
  if train.name != name { return false }
  if time.written_offset is not none and train.due.written_offset is not none {
    return time.tick == train.due.tick
  }

  clock.as_written(time) == clock.as_written(train.due)
}

// When the train that a row fits is due, or none if it fits no train, or would fit two.
pub fn Roster.due_for(self, time: MeterTime, name: Str) -> Int? {
  claim every tick: Int { (result == tick) == @fits_only(time, name, tick) }

  near = @trains_at(time.tick) + @trains_at(@clock.as_written(time))
  fitted = near.filter(train => fits(time, name, train, @clock))
  due = (try fitted.first()).due.tick
  if fitted.all(train => train.due.tick == due) { due } else { none }
}

fn Roster.trains_at(self, tick: Int) -> List<Train> {
  claim every train in result { @trains.has(train) }
  claim every train in @trains {
    if tick == train.due.tick or tick == written_tick(train.due, @clock) { result.has(train) }
  }

  (@positions.get(tick) else []).map(at => @trains[at])
}
