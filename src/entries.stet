// Corrections and struck-out events in the form that's kept. They go by times and names and not by
// positions, so other trains and events can come and go around them. Their times are ticks on this
// log's clock, and roster.stet says which of the file's rows each one is.
//
// Here `shift` is the ticks that have been added to the events' times. It's taken off again, so
// that an entry fits the same event at every shift.
import ./correction { Correction, Delay }
import ./events { Event, is_shifted }
import ./survey { Survey }
import ./timetable { Train }

pub table Action | text: Str {
  delay          | "delay"
  cancelled      | "cancelled"
  left_out       | "left out"
  struck_out     | "struck out"
}

// `at` is a train's timetabled time, or an event's peak in the log. For an event, `train` is empty.
pub data Entry { at: Int, train: Text, action: Action }

// The seconds of each entry, which are 0 unless it's a delay.
pub type Entries = Map<Entry, Delay>

fn for_train(train: Train, action: Action) -> Entry {
  Entry { at: train.due.tick, train: train.name, action }
}

pub fn for_event(event: Event, shift: Int) -> Entry {
  Entry { at: event.peak_at - shift, train: "", action: :struck_out }
}

// The entry names this train, and is one of its corrections.
spec fn is_true_of(entry: Entry, seconds: Delay, train: Train) -> Bool {
  entry.at == train.due.tick and entry.train == train.name and match entry.action {
    :delay => seconds == train.correction.delay and seconds != 0
    :cancelled => train.correction.is_cancelled
    :left_out => train.correction.is_left_out
    :struck_out => false
  }
}

spec fn seconds_for(train: Train, action: Action, entries: Entries) -> Delay? {
  entries.get(Entry { at: train.due.tick, train: train.name, action })
}

spec fn has_each_correction(entries: Entries, train: Train) -> Bool {
  (if train.correction.delay != 0 { seconds_for(train, :delay, entries) is not none })
    and (if train.correction.is_cancelled { seconds_for(train, :cancelled, entries) is not none })
    and (if train.correction.is_left_out { seconds_for(train, :left_out, entries) is not none })
}

spec fn strikes_out(entry: Entry, event: Event, shift: Int) -> Bool {
  entry.at + shift == event.peak_at and entry.train == "" and entry.action is :struck_out
}

spec fn is_struck_out(event: Event, shift: Int, entries: Entries) -> Bool {
  any entry, _ in entries { strikes_out(entry, event, shift) }
}

pub fn of(survey: Survey, shift: Int) -> Entries {
  // Nothing is left out.
  claim every train in survey.trains { has_each_correction(result, train) }
  claim every at, event in survey.events {
    if survey.criteria.struck_out.has(at) { is_struck_out(event, shift, result) }
  }

  // Nothing is made up, or put on another train or event.
  claim every entry, seconds in result {
    survey.trains.any(train => is_true_of(entry, seconds, train))
      or any at, event in survey.events {
        survey.criteria.struck_out.has(at) and strikes_out(entry, event, shift)
      }
  }

  var entries = Map<Entry, Delay>()
  for train in survey.trains {
    correction = train.correction
    if correction.delay != 0 { entries[for_train(train, :delay)] = correction.delay }
    if correction.is_cancelled { entries[for_train(train, :cancelled)] = 0 }
    if correction.is_left_out { entries[for_train(train, :left_out)] = 0 }
  }

  for at, event in survey.events {
    if survey.criteria.struck_out.has(at) { entries[for_event(event, shift)] = 0 }
  }

  entries
}

pub fn corrected(trains: [Train], entries: Entries) -> List<Train> {
  claim result.size == trains.size
  claim every at, train in result {
    train == Train { ..trains[at], correction: train.correction }
      and train.correction.delay == (seconds_for(train, :delay, entries) else 0)
      and train.correction.is_cancelled == (seconds_for(train, :cancelled, entries) is not none)
      and train.correction.is_left_out == (seconds_for(train, :left_out, entries) is not none)
  }

  trains.map(train => Train {
    ..train,
    correction: Correction {
      delay: entries.get(for_train(train, :delay)) else 0,
      is_cancelled: entries.has(for_train(train, :cancelled)),
      is_left_out: entries.has(for_train(train, :left_out)),
    },
  })
}

pub fn struck_out(events: [Event], shift: Int, entries: Entries) -> Set<Size> {
  claim every at, event in events { result.has(at) == is_struck_out(event, shift, entries) }

  var positions = Set<Size>()
  for at, event in events {
    if entries.has(for_event(event, shift)) { _ = positions.add(at) }
  }

  positions
}

// The harm: no correction is lost or moved when the same timetable and log are opened again.
pub proof fn reopening_changes_nothing(survey: Survey, shift: Int) {
  require every a in survey.trains {
    every b in survey.trains { a == b or a.due.tick != b.due.tick or a.name != b.name }
  }

  require every event in survey.events { event.span.start <= event.peak_at < event.span.end }
  claim corrected(survey.trains, of(survey, shift)) == survey.trains
  claim every at in 0..survey.events.size {
    struck_out(survey.events, shift, of(survey, shift)).has(at)
      == survey.criteria.struck_out.has(at)
  }
}

// Nor is one lost or moved when the log is opened again with another shift.
pub proof fn another_shift_strikes_out_the_same(
  survey: Survey,
  shift: Int,
  reopened: [Event],
  new_shift: Int,
) {
  require every event in survey.events { event.span.start <= event.peak_at < event.span.end }
  require reopened.size == survey.events.size
  require every at, event in reopened { is_shifted(event, survey.events[at], new_shift - shift) }
  claim every at in 0..reopened.size {
    struck_out(reopened, new_shift, of(survey, shift)).has(at) == survey.criteria.struck_out.has(at)
  }
}
