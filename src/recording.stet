// A record, with all that's worked out from it alone.
import ./background
import ./events { Event, are_apart, are_inside, is_true_to }
import ./level { Level }
import ./record { Record }
import ./ticks { Span }

pub type Recording {
  pub readonly record: Record,
  pub readonly events: List<Event>,
  pub readonly lowest_background: Level,
  backgrounds: List<Level>,
  // The ticks that have been added to the log's own times, in both the record and the events.
  pub readonly shift: Int = 0,
}
  claim every event in @events { is_true_to(event, @record.readings) }
  claim are_apart(@events) and are_inside(@events, @record.readings)

// `rise` is how far above the background an event's peak has to be.
pub fn Recording.new(take record: Record, rise: Level) -> Recording {
  claim result.record.readings == record.readings

  backgrounds = background.estimate(record.readings)
  found = events.find(record, backgrounds, rise)
  lowest_background = backgrounds.min() else panic("a record has readings")
  Recording { record, events: found, lowest_background, backgrounds }
}

// Allows for a meter whose clock is out. The events move with the readings and aren't looked for
// again, so no shift can change what's found.
pub fn Recording.shift_by(edit self, shift: Int) {
  @record.shift_by(shift)
  @events = @events.map(event => event.shifted(shift))
  @shift += shift
}

// The background at the middle one of the span's readings, or none if it has none.
pub fn Recording.background_in(self, span: Span) -> Level? {
  (from, to) = (@record.position(span.start), @record.position(span.end))
  if from < to { @backgrounds[(from + to) / 2] } else { none }
}
