// Makes records, events and trains for tests.
import ./events { Event }
import ./level { Level }
import ./record { Reading, Record }
import ./ticks { Span }
import ./timetable { Train }

// Each step is a length in seconds and a level in dB, where 0 means that the meter is off. The
// record starts at tick 0.
pub fn record_of(steps: [(Int, Int)]) -> Record {
  var readings = List<Reading>(), start = 0
  for (seconds, decibels) in steps {
    for tick in start..start + seconds * 10 {
      if decibels > 0 { readings.push(Reading { tick, level: decibels * 100 }) }
    }

    start += seconds * 10
  }

  Record(readings)
}

// A record of this many seconds at `background`, apart from its sounds. Each of those is a start
// and a length in seconds, and a level.
pub fn record_with(length: Int, background: Level, sounds: [(Int, Int, Level)]) -> Record {
  var readings = List.filled_by(length * 10, tick => Reading { tick, level: background })
  for (start, seconds, loudness) in sounds {
    for tick in start * 10..(start + seconds) * 10 { readings[tick].level = loudness }
  }

  Record(readings)
}

// A steady sound, with its times in seconds and its level in dB.
pub fn event_at(start: Int, seconds: Int, decibels: Int) -> Event {
  span = Span { start: start * 10, end: (start + seconds) * 10 }
  Event {
    span,
    extent: span,
    peak: decibels * 100,
    peak_at: start * 10,
    background: 4000,
    energy: level.energy(decibels * 100) * seconds * 10,
    is_incomplete: false,
    is_mixed: false,
  }
}

pub fn train_at(seconds: Int, name: Str = "T", kind: Str = "") -> Train {
  Train { due: seconds * 10, name, kind }
}
