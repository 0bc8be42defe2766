// How long each type of train is usually heard for.
import ./events { Event }
import ./outcomes { Outcome }
import ./timetable { Train }

// The rule in NOTES.md. Its numbers are written out, so that a slip in a constant breaks the proof.
pub spec fn is_too_long(length: Int, kind: Text, matched: [Int]) -> Bool {
  kind != "" and matched.size >= 5 and is_over_twice_median(length, matched)
}

// That's so if it's over twice as long as most of them. Exactly half isn't enough, since the median
// is the longer of two middle lengths.
spec fn is_over_twice_median(length: Int, lengths: [Int]) -> Bool {
  2 * lengths.count(other => length > 2 * other) > lengths.size
}

pub spec fn matched_lengths(
  kind: Text,
  trains: [Train],
  outcomes: [Outcome],
  events: [Event],
) -> [Int] {
  outcome = outcomes.last() else return []
  last = outcomes.size - 1
  earlier = matched_lengths(kind, trains, outcomes[..last], events)
  if trains.get(last)?.kind == kind and outcome is :matched(at) and events.get(at) is some(event) {
    earlier + [event.span.end - event.span.start]
  } else {
    earlier
  }
}
