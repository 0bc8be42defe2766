// Makes records, events and trains for tests.
import ./correction { Correction, Delay }
import ./events { Event }
import ./level { Level }
import ./meter_clock { MeterTime }
import ./record { Reading, Record }
import ./ticks { Span }
import ./timetable { Train }

// Each step is a length in seconds and a level in dB, where 0 means that the meter is off. The
// record starts at tick 0.
pub fn record_of(steps: [(Int, Int)]) -> Record {
  var readings = List<Reading>(), start = 0
  for (seconds, decibels) in steps {
    for tick in start..start + seconds * 10 {
      if decibels > 0 { readings.push(Reading { tick, level: decibels * 100 }) }
    }

    start += seconds * 10
  }

  Record(readings)
}

// A record of this many seconds at `background`, apart from its sounds. Each of those is a start
// and a length in seconds, and a level.
pub fn record_with(length: Int, background: Level, sounds: [(Int, Int, Level)]) -> Record {
  var readings = List.filled_by(length * 10, tick => Reading { tick, level: background })
  for (start, seconds, loudness) in sounds {
    for tick in start * 10..(start + seconds) * 10 { readings[tick].level = loudness }
  }

  Record(readings)
}

// A steady sound, with its times in seconds and its level in dB.
pub fn event_at(start: Int, seconds: Int, decibels: Int) -> Event {
  span = Span { start: start * 10, end: (start + seconds) * 10 }
  Event {
    span,
    extent: span,
    peak: decibels * 100,
    peak_at: start * 10,
    background: 4000,
    energy: level.energy(decibels * 100) * seconds * 10,
    is_incomplete: false,
    is_mixed: false,
  }
}

pub fn train_at(seconds: Int, name: Str = "T", kind: Str = "") -> Train {
  train_at_tick(seconds * 10, name, kind)
}

pub fn train_at_tick(tick: Int, name: Str = "T", kind: Str = "") -> Train {
  Train { due: MeterTime { tick }, name, kind }
}

pub fn delayed(train: Train, delay: Delay) -> Train {
  Train { ..train, correction: Correction { delay } }
}

pub fn cancelled(train: Train) -> Train {
  Train { ..train, correction: Correction { is_cancelled: true } }
}

// E1 to E5 are due every ten minutes from 10 min, and R1 to R5 from 1 h.
pub fn two_types_trains() -> List<Train> {
  List.filled_by(5, at => train_at(600 + at * 600, "E{at + 1}", "Express"))
    + List.filled_by(5, at => train_at(3600 + at * 600, "R{at + 1}", "Regional"))
}

// This is 1 h 50 min into the record, and ten minutes after the last of those trains.
pub const last_due = 6600

// Two hours at 40 dB, in which those trains pass on time for 10 s, an express at 92 dB and a
// regional at 83 dB. These sounds come after them. A fast clock logs them all that much later.
pub fn two_types_record(last_sounds: [(Int, Int, Level)], seconds_fast: Int = 0) -> Record {
  var sounds = List<(Int, Int, Level)>()
  for train in two_types_trains() {
    sounds.push((train.due.tick / 10, 10, if train.kind == "Express" { 9200 } else { 8300 }))
  }

  sounds.extend(last_sounds)
  for edit sound in sounds { sound.0 += seconds_fast }
  record_with(7200, 4000, sounds)
}
