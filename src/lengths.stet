// How long each type of train is usually heard for.
import ./events { Event }
import ./outcomes { Outcome }
import ./timetable { Train }

// A type of train has a usual length once this many of its trains are matched.
const enough_trains = 5

// The median length of each type's matched events, in ticks, for the types that have one.
pub type UsualLengths { by_kind: Map<Text, Int> }

pub fn UsualLengths.new(trains: [Train], outcomes: [Outcome], events: [Event]) -> UsualLengths {
  claim result.are_from(trains, outcomes, events)

  var by_kind = Map<Text, Int>()
  for kind, lengths in lengths_by_kind(trains, outcomes, events) {
    if kind != "" and lengths.size >= enough_trains { by_kind[kind] = median(lengths) }
  }

  UsualLengths { by_kind }
}

pub fn UsualLengths.allow(self, kind: Text, length: Int) -> Bool {
  usual = @by_kind.get(kind) else return true
  length <= 2 * usual
}

fn lengths_by_kind(trains: [Train], outcomes: [Outcome], events: [Event]) -> Map<Text, List<Int>> {
  claim every kind: Text {
    (result.get(kind) else []) == matched_lengths(kind, trains, outcomes, events)
  }

  var by_kind = Map<Text, List<Int>>()
  for train, outcome in outcomes {
    :matched(event) = outcome else continue
    by_kind.get_or_insert(trains[train].kind, []).push(events[event].span.length())
  }

  by_kind
}

fn median(lengths: [Int]) -> Int {
  require lengths.size > 0
  claim every length: Int {
    (length > 2 * result) == is_over_twice_median(length, lengths)
  }

  sorted = lengths.sorted()
  middle = lengths.size / 2
  prove every length: Int {
    (length > 2 * sorted[middle]) == is_over_twice_median(length, sorted)
  } by {
    middle_is_median(length, sorted, middle)
  }

  sorted[middle]
}

pub spec fn UsualLengths.are_from(
  self,
  trains: [Train],
  outcomes: [Outcome],
  events: [Event],
) -> Bool {
  every kind: Text {
    every length: Int {
      (@by_kind.get(kind) is some(usual) and length > 2 * usual)
        == is_too_long(length, kind, matched_lengths(kind, trains, outcomes, events))
    }
  }
}

// The numbers are written out, so that a slip in a constant breaks the proof.
pub spec fn is_too_long(length: Int, kind: Text, matched: [Int]) -> Bool {
  kind != "" and matched.size >= 5 and is_over_twice_median(length, matched)
}

// That's so if it's over twice as long as most of them. Exactly half isn't enough, since the median
// is the longer of two middle lengths.
spec fn is_over_twice_median(length: Int, lengths: [Int]) -> Bool {
  2 * lengths.count(other => length > 2 * other) > lengths.size
}

pub spec fn matched_lengths(
  kind: Text,
  trains: [Train],
  outcomes: [Outcome],
  events: [Event],
) -> [Int] {
  outcome = outcomes.last() else return []
  last = outcomes.size - 1
  earlier = matched_lengths(kind, trains, outcomes[..last], events)
  if trains.get(last)?.kind == kind and outcome is :matched(at) and events.get(at) is some(event) {
    earlier + [event.span.end - event.span.start]
  } else {
    earlier
  }
}

proof fn middle_is_median(length: Int, sorted: [Int], middle: Int) {
  require sorted.size > 0 and middle == sorted.size / 2
  require every at in 1..sorted.size { sorted[at - 1] <= sorted[at] }
  claim (length > 2 * sorted[middle]) == is_over_twice_median(length, sorted)

  if length > 2 * sorted[middle] {
    prove sorted[..middle + 1].count(other => length > 2 * other) == middle + 1
  } else {
    prove sorted[middle..].count(other => length > 2 * other) == 0
  }
}
