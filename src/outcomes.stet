// Decides whether each train was matched, shared an event or is missing.
import ./pairing { Expected, Pair, Sound, are_sorted, is_allowed, is_pairing }
import ./ticks

// The number is the position of the train's event.
pub type Outcome = matched(Size) | shared(Size) | missing

pub fn Outcome.event(self) -> Size? {
  match self {
    :matched(event) | :shared(event) => event
    :missing => none
  }
}

// A train that has no event of its own shares a neighbor's only if it was expected this near to
// the event or to the neighbor.
const sharing_reach = 30 * ticks.second

// Returns one outcome for each train.
pub fn decide(trains: [Expected], sounds: [Sound], window: Int) -> List<Outcome> {
  proved require are_sorted(trains, sounds)
  claim result.size == trains.size
  claim are_near(result, trains, sounds, window) and are_in_order(result)
  claim are_told_apart(result)
  claim every other: List<Pair> {
    if is_pairing(other, trains, sounds, window) {
      other.size <= result.count(outcome => outcome is not :missing)
    }
  }

  events = assign(trains, sounds, window)
  trains_in = count_trains(events, sounds.size)
  events.map(event => outcome_of(event, trains_in))
}

pub spec fn are_near(
  outcomes: [Outcome],
  trains: [Expected],
  sounds: [Sound],
  window: Int,
) -> Bool {
  every train, outcome in outcomes {
    if outcome.event() is some(sound) { is_allowed(Pair { train, sound }, trains, sounds, window) }
  }
}

pub spec fn are_in_order(outcomes: [Outcome]) -> Bool {
  every later in 0..outcomes.size {
    every earlier in 0..later {
      if outcomes[earlier].event() is some(a) and outcomes[later].event() is some(b) { a <= b }
    }
  }
}

// A matched train is alone in its event, and a shared one isn't.
pub spec fn are_told_apart(outcomes: [Outcome]) -> Bool {
  every outcome in outcomes {
    match outcome {
      :matched(event) => outcomes.count(other => other.event() == event) == 1
      :shared(event) => outcomes.count(other => other.event() == event) >= 2
      :missing => true
    }
  }
}

fn outcome_of(assigned: Size?, trains_in: [Int]) -> Outcome {
  event = assigned else return :missing
  if trains_in[event] == 1 { :matched(event) } else { :shared(event) }
}

fn count_trains(events: [Size?], event_count: Size) -> List<Int> {
  claim result.size == event_count
  claim every event, count in result { count == events.count(other => other == event) }

  var counts = List.filled(event_count, 0)
  for assigned in events {
    if assigned is some(event) { counts[event] += 1 }
  }

  counts
}

// Gives each paired train its event, and each other train the nearer of its neighbors' events, if
// it could have been in one.
fn assign(trains: [Expected], sounds: [Sound], window: Int) -> List<Size?> {
  proved require are_sorted(trains, sounds)
  claim result.size == trains.size
  claim every train, event in result {
    if event is some(sound) { is_allowed(Pair { train, sound }, trains, sounds, window) }
  }

  claim every j in 0..result.size {
    every i in 0..j {
      if result[i] is some(a) and result[j] is some(b) { a <= b }
    }
  }

  claim every other: List<Pair> {
    if is_pairing(other, trains, sounds, window) {
      other.size <= result.count(event => event is not none)
    }
  }

  pairs = pairing.pair_up(trains, sounds, window)
  var events = List<Size?>(), next = 0, earlier: Pair? = none
  for train, expected in trains {
    invariant next <= events.count(event => event is not none)
    invariant if next < pairs.size { train <= pairs[next].train }
    invariant if earlier is some(pair) { next > 0 and pair == pairs[next - 1] }
    invariant every event in events {
      if event is some(sound) {
        (if earlier is some(pair) { sound <= pair.sound })
          and (if next < pairs.size { sound <= pairs[next].sound })
      }
    }

    later = pairs.get(next)
    if later is some(own) and own.train == train {
      events.push(own.sound)
      earlier = own
      next += 1
      continue
    }

    back = distance_to_share(expected, earlier, trains, sounds, window)
    ahead = distance_to_share(expected, later, trains, sounds, window)
    if ahead is some(distance) and distance < (back else Int.max_value()) {
      events.push(later?.sound)
      earlier = none  // To share its event now would put the trains out of order.
    } else {
      events.push(if back is none { none } else { earlier?.sound })
    }
  }

  events
}

// How far the neighbor's event is from the train's time, or none if the train can't share it.
fn distance_to_share(
  train: Expected,
  neighbor: Pair?,
  trains: [Expected],
  sounds: [Sound],
  window: Int,
) -> Int? {
  pair = try neighbor
  sound = sounds[pair.sound]
  distance = sound.span.distance_to(train.at)
  is_close = min(distance, (train.at - trains[pair.train].at).abs()) <= sharing_reach
  if is_close and sound.suits(train, window) { distance } else { none }
}
