// A record, with all that's worked out from it alone.
part proofs/recording

import ./background
import ./events { Event, are_apart, are_inside, is_shifted, is_true_to }
import ./level { Level, energy }
import ./record { Reading, Record, are_shifted }
import ./ticks { Span }

pub type Recording {
  pub readonly record: Record,
  pub readonly events: List<Event>,
  pub readonly lowest_background: Level,
  backgrounds: List<Level>,
  // The ticks that have been added to the log's own times, in both the record and the events.
  pub readonly shift: Int = 0,
}
  claim every event in @events { is_true_to(event, @record.readings) }
  claim are_apart(@events) and are_inside(@events, @record.readings)

// `rise` is how far above the background an event's peak has to be.
pub fn Recording.new(take record: Record, rise: Level) -> Recording {
  claim result.record.readings == record.readings

  backgrounds = background.estimate(record.readings)
  found = events.find(record, backgrounds, rise)
  lowest_background = backgrounds.min() else panic("a record has readings")
  Recording { record, events: found, lowest_background, backgrounds }
}

// Allows for a meter whose clock is out. The events move with the readings and aren't looked for
// again, so no shift can change what's found.
pub fn Recording.shift_by(edit self, shift: Int) {
  spec before = old self
  claim are_shifted(@record.readings, before.record.readings, shift)
  claim @shift == before.shift + shift
  claim if shift == 0 { identical(self, before) }

  // The harm: no event comes or goes, or has other figures, and "All sound" stays as it was.
  claim @events.size == before.events.size
  claim every at, event in @events { is_shifted(event, before.events[at], shift) }
  claim energy_of(@record.readings) == energy_of(before.record.readings)

  @record.shift_by(shift)
  @events = @events.map(event => event.shifted(shift))
  @shift += shift

  prove every at in 0..@events.size { is_true_to(@events[at], @record.readings) } by {
    event_stays_true(
      @events[at],
      before.events[at],
      @record.readings,
      before.record.readings,
      shift,
    )
  }
}

// The background at the middle one of the span's readings, or none if it has none.
pub fn Recording.background_in(self, span: Span) -> Level? {
  (from, to) = (@record.position(span.start), @record.position(span.end))
  if from < to { @backgrounds[(from + to) / 2] } else { none }
}
