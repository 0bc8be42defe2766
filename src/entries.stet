// Corrections and struck-out events in the form that's kept. They go by times and names and not by
// positions, so that none can move to another train or event when the files or the options change.
import ./correction { Correction, Delay }
import ./events { Event }
import ./survey { Survey }
import ./timetable { Train }

pub table Action | text: Str {
  delay          | "delay"
  cancelled      | "cancelled"
  left_out       | "left out"
  struck_out     | "struck out"
}

// `at` is a train's timetabled time, or an event's peak. For an event, `train` is empty.
pub data Entry { at: Int, train: Text, action: Action }

// The seconds of each entry, which are 0 unless it's a delay.
pub type Entries = Map<Entry, Delay>

fn for_train(train: Train, action: Action) -> Entry {
  Entry { at: train.due, train: train.name, action }
}

fn for_event(event: Event) -> Entry { Entry { at: event.peak_at, train: "", action: :struck_out } }

pub fn of(survey: Survey) -> Entries {
  var entries = Map<Entry, Delay>()
  for train in survey.trains {
    correction = train.correction
    if correction.delay != 0 { entries[for_train(train, :delay)] = correction.delay }
    if correction.is_cancelled { entries[for_train(train, :cancelled)] = 0 }
    if correction.is_left_out { entries[for_train(train, :left_out)] = 0 }
  }

  for at, event in survey.events {
    if survey.criteria.struck_out.has(at) { entries[for_event(event)] = 0 }
  }

  entries
}

pub fn corrected(trains: [Train], entries: Entries) -> List<Train> {
  trains.map(train => Train {
    ..train,
    correction: Correction {
      delay: entries.get(for_train(train, :delay)) else 0,
      is_cancelled: entries.has(for_train(train, :cancelled)),
      is_left_out: entries.has(for_train(train, :left_out)),
    },
  })
}

pub fn struck_out(events: [Event], entries: Entries) -> Set<Size> {
  var positions = Set<Size>()
  for at, event in events {
    if entries.has(for_event(event)) { _ = positions.add(at) }
  }

  positions
}

// How many of the entries fit no train or event.
pub fn count_strays(entries: Entries, survey: Survey) -> Int {
  subjects = Set.of(
    survey.trains.map(train => (train.due, train.name))
      + survey.events.map(event => (event.peak_at, Text()))
  )

  entries.count((entry, _) => not subjects.has((entry.at, entry.train)))
}
