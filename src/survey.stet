// Sets the timetable against the events, and keeps what can't be a train away from the trains.
import ./events { Event, are_apart }
import ./lengths { UsualLengths }
import ./level { Level }
import ./min_peaks { MinPeaks, are_usual }
import ./outcomes { Outcome, are_told_apart }
import ./pairing { Expected, Pair, Sound, is_within }
import ./running_order { is_ahead, is_running_order }
import ./ticks
import ./timetable { Train, expected_time }

const shortest_passage = 3 * ticks.second
const longest_passage = 2 * ticks.minute

// Where the quietest peaks come from.
pub type PeakSetting =
  | usual            // the trains, each time that they're paired
  | fixed(MinPeaks)  // one limit that she set for all types
  | moved(MovedPeaks)

// The usual limits at this window, which she has moved by this much in all. After a correction,
// `limits` may have stopped short of that, since each has to be a level.
pub data MovedPeaks { limits: MinPeaks, window: Int, decibels: Int }

// What the engineer can change.
pub data Criteria {
  // How early or late a train may be, in ticks.
  window: Int = 90 * ticks.second,
  peak_setting: PeakSetting = :usual,
  // The events that she has said aren't trains.
  struck_out: Set<Size> = Set(),
}

pub table Objection | text: Str {
  struck_out        | "struck out"
  too_short         | "too short for a train"
  too_long          | "too long for a train"
  too_quiet         | "too quiet for a train"
}

// The trains are in order of their timetabled times, and `outcomes` has one entry for each.
pub type Survey {
  pub readonly trains: List<Train>,
  // The positions of the trains that aren't cancelled, in the order in which they're expected.
  pub readonly running: List<Size>,
  pub readonly events: List<Event>,
  pub readonly criteria: Criteria,
  pub readonly min_peaks: MinPeaks,
  pub readonly outcomes: List<Outcome>,
  pub readonly usual_lengths: UsualLengths,
}
  claim is_in_order(@trains) and are_apart(@events)
  claim is_running_order(@running, @trains)
  claim if @criteria.peak_setting is :fixed(limits) { identical(@min_peaks, limits) }
  claim if @criteria.peak_setting is :moved(moved) { identical(@min_peaks, moved.limits) }
  claim @outcomes.size == @trains.size
  claim are_heard_in_order(@trains, @outcomes) and are_told_apart(@outcomes)
  claim @usual_lengths.are_from(@trains, @outcomes, @events)
  claim every train, outcome in @outcomes {
    if outcome.event() is some(event) {
      can_have(@trains[train], event, @events, @criteria, @min_peaks)
    }
  }
  // A cancelled train never has an event.
  claim every at, train in @trains {
    if train.correction.is_cancelled { @outcomes[at] is :missing }
  }

// A train that's expected later never has an earlier event.
spec fn are_heard_in_order(trains: [Train], decided: [Outcome]) -> Bool {
  every first, earlier in decided {
    every second, later in decided {
      if is_ahead(trains, first, second)
          and earlier.event() is some(a)
          and later.event() is some(b) {
        a <= b
      }
    }
  }
}

// The train ran, and the event is near its time and one that a train of its type could have made.
spec fn can_have(
  train: Train,
  at: Size,
  events: [Event],
  criteria: Criteria,
  limits: MinPeaks,
) -> Bool {
  at < events.size
    and not train.correction.is_cancelled
    and is_within(events[at].span, expected_time(train), criteria.window)
    and has_train_length(events[at])
    and events[at].peak >= limits.of(train.kind)
    and not criteria.struck_out.has(at)
}

// The pairs are in running order, and each train can have its event.
spec fn could_pair(
  pairs: [Pair],
  trains: [Train],
  events: [Event],
  criteria: Criteria,
  limits: MinPeaks,
) -> Bool {
  is_rising = every at in 1..pairs.size {
    is_ahead(trains, pairs[at - 1].train, pairs[at].train) and pairs[at - 1].sound < pairs[at].sound
  }

  is_rising and every pair in pairs {
    pair.train < trains.size and can_have(trains[pair.train], pair.sound, events, criteria, limits)
  }
}

spec fn is_in_order(trains: [Train]) -> Bool {
  every at in 1..trains.size { trains[at - 1].due.tick <= trains[at].due.tick }
}

pub fn Survey.new(timetable: [Train], take events: List<Event>, take criteria: Criteria) -> Survey {
  proved require are_apart(events)
  claim result.events == events and identical(result.criteria, criteria)
  claim if criteria.peak_setting is :usual {
    are_usual(result.min_peaks, peaks_by_kind(result.trains, events, criteria.window))
  }

  // No train is lost or listed twice.
  claim is_permutation(result.trains, timetable)
  claim if is_in_order(timetable) { result.trains == timetable }

  // No way to pair them in order would leave fewer trains missing.
  claim every pairs: List<Pair> {
    if could_pair(pairs, result.trains, events, criteria, result.min_peaks) {
      pairs.size <= result.outcomes.count(outcome => outcome is not :missing)
    }
  }

  trains = timetable.sorted_by(train => train.due.tick)
  min_peaks = match criteria.peak_setting {
    :usual => usual_min_peaks(trains, events, criteria.window)
    :fixed(limits) => limits
    :moved(moved) => moved.limits
  }

  running = running_order.of(trains)
  decided = decide(trains, running, events, criteria, min_peaks)
  usual_lengths = UsualLengths(trains, decided, events)
  Survey { trains, running, events, criteria, min_peaks, outcomes: decided, usual_lengths }
}

// Pairs the trains in their running order, and returns their outcomes in the list's.
fn decide(
  trains: [Train],
  running: [Size],
  events: [Event],
  criteria: Criteria,
  min_peaks: MinPeaks,
) -> List<Outcome> {
  proved require is_running_order(running, trains) and are_apart(events)
  claim result.size == trains.size
  claim are_heard_in_order(trains, result)
  claim are_told_apart(result)
  claim every train, outcome in result {
    if outcome.event() is some(event) {
      can_have(trains[train], event, events, criteria, min_peaks)
    }
  }

  claim every pairs: List<Pair> {
    if could_pair(pairs, trains, events, criteria, min_peaks) {
      pairs.size <= result.count(outcome => outcome is not :missing)
    }
  }

  expected = running.map(at => Expected {
    at: trains[at].expected(),
    min_peak: min_peaks.of(trains[at].kind),
  })

  sounds = List.filled_by(events.size, at => Sound {
    span: events[at].span,
    peak: events[at].peak,
    could_be_train: objection_to(events[at], min_peaks.lowest, criteria.struck_out.has(at)) is none,
  })

  by_turn = outcomes.decide(expected, sounds, criteria.window)

  // Any other pairing of the trains is also one of their turns.
  prove every pairs: List<Pair> {
    if could_pair(pairs, trains, events, criteria, min_peaks) {
      pairs.size <= by_turn.count(outcome => outcome is not :missing)
    }
  } by {
    turns = pairs.map(pair => Pair { train: running.find(pair.train) else 0, sound: pair.sound })
    prove every at, pair in pairs {
      turns[at].train < running.size and running[turns[at].train] == pair.train
    }

    prove pairing.are_rising(turns)
    prove pairing.is_pairing(turns, expected, sounds, criteria.window)
  }

  running_order.in_list_order(by_turn, running, trains)
}

fn objection_to(event: Event, min_peak: Level, is_struck_out: Bool) -> Objection? {
  if is_struck_out { return :struck_out }
  if event.span.length() < shortest_passage { return :too_short }
  if event.span.length() > longest_passage { return :too_long }
  if event.peak < min_peak { return :too_quiet }
  none
}

// Why the event can't be a train of any type, or none if it could be one.
pub fn Survey.objection(self, event: Size) -> Objection? {
  objection_to(@events[event], @min_peaks.lowest, @criteria.struck_out.has(event))
}

pub fn usual_min_peaks(trains: [Train], events: [Event], window: Int) -> MinPeaks {
  proved require are_apart(events)
  claim are_usual(result, peaks_by_kind(trains, events, window))

  MinPeaks.usual(peaks_by_kind(trains, events, window))
}

// The loudest sound near a train's time is nearly always the train, so that's taken as its peak.
fn peaks_by_kind(trains: [Train], events: [Event], window: Int) -> Map<Text, List<Level>> {
  proved require are_apart(events)
  claim every kind: Text {
    (result.get(kind) else []) == peaks_of(kind, trains, events, window)
  }

  var by_kind = Map<Text, List<Level>>()
  for at, train in trains {
    invariant every kind: Text {
      (by_kind.get(kind) else []) == peaks_of(kind, trains[..at], events, window)
    }

    if train.correction.is_cancelled { continue }
    peak = loudest_passage_near(train.expected(), events, window) else continue
    by_kind.get_or_insert(train.kind, []).push(peak)
  }

  by_kind
}

spec fn peaks_of(kind: Text, trains: [Train], events: [Event], window: Int) -> [Level] {
  trains
    .filter(train => train.kind == kind and not train.correction.is_cancelled)
    .filter_map(train => peak_near(expected_time(train), events, window))
}

spec fn peak_near(expected: Int, events: [Event], window: Int) -> Level? {
  claim is_loudest_near(result, expected, events, window)

  last = try events.last()
  earlier = peak_near(expected, events[..events.size - 1], window)
  if is_passage_near(last, expected, window) { max(last.peak, earlier else 0) } else { earlier }
}

spec fn is_loudest_near(loudest: Level?, expected: Int, events: [Event], window: Int) -> Bool {
  peak = loudest else return not events.any(event => is_passage_near(event, expected, window))
  events.any(event => is_passage_near(event, expected, window) and event.peak == peak)
    and not events.any(event => is_passage_near(event, expected, window) and event.peak > peak)
}

spec fn is_passage_near(event: Event, expected: Int, window: Int) -> Bool {
  is_within(event.span, expected, window) and has_train_length(event)
}

spec fn has_train_length(event: Event) -> Bool {
  3 * ticks.second <= event.span.end - event.span.start <= 2 * ticks.minute
}

fn loudest_passage_near(expected: Int, events: [Event], window: Int) -> Level? {
  proved require are_apart(events)
  claim is_loudest_near(result, expected, events, window)
  claim result == peak_near(expected, events, window)

  (earliest, latest) = (expected - window, expected + window)
  from = events.partition_point(event => event.span.end <= earliest)
  to = events.partition_point(event => event.span.start <= latest)

  // The events are in order, so the two searches find just those in the window.
  prove every at, event in events { (from <= at < to) == is_within(event.span, expected, window) }
  passages = events[from..to].filter(event => objection_to(event, 0, false) is none)
  passages.map(event => event.peak).max()
}

pub spec fn Survey.has_train_in(self, event: Int) -> Bool {
  @outcomes.any(outcome => outcome.event() is some(at) and at == event)
}

// The events that have a train in them, in order. A shared event is there once.
pub fn Survey.passages(self) -> List<Event> {
  claim every at, event in @events { result.has(event) == @has_train_in(at) }
  claim every passage in result { @events.has(passage) }
  claim are_apart(result)

  // The harm: no part of an other noise is taken for a train, or for its approach or fading.
  claim every at, noise in @events {
    @has_train_in(at) or result.all(passage => not passage.extent.overlaps(noise.extent))
  }

  var heard = @outcomes.filter_map(outcome => outcome.event()).sorted()
  prove every at in 0..@events.size { heard.has(at) == @has_train_in(at) }
  prove every j in 0..heard.size {
    every i in 0..j { heard[i] <= heard[j] }
  }

  heard.dedup()
  heard.map(at => @events[at])
}

pub spec fn Survey.noise_count(self) -> Int {
  range_list(0, @events.size).count(event => not @has_train_in(event))
}

// The positions of the events that no train has.
pub fn Survey.noises(self) -> List<Size> {
  claim every at in 0..@events.size {
    result.count(noise => noise == at) == if @has_train_in(at) { 0 } else { 1 }
  }

  claim result.size == @noise_count() and result.all(noise => noise < @events.size)

  taken = Set.of(@outcomes.filter_map(outcome => outcome.event()))
  var noises = List<Size>()
  for at in 0..@events.size {
    if not taken.has(at) { noises.push(at) }
  }

  noises
}
