// Sets the timetable against the events, and keeps what can't be a train away from the trains.
import ./events { Event }
import ./level { Level }
import ./outcomes { Outcome, are_in_order, are_told_apart }
import ./pairing { Sound, is_within }
import ./ticks
import ./timetable { Train }

const shortest_passage = 3 * ticks.second
const longest_passage = 2 * ticks.minute

// How far below the usual peak a train can be. That allows for the far track and half the speed.
const peak_allowance = 1200

// A type of train has a usual peak of its own once it has this many peaks.
const enough_peaks = 5

// What the engineer can change.
pub data Criteria {
  // How early or late a train may be, in ticks.
  window: Int = 90 * ticks.second,
  // The quietest peak that a train may have. If it's none, it's worked out from the trains.
  min_peak: Level? = none,
  // The events that she has said aren't trains.
  struck_out: Set<Size> = Set(),
}

pub table Objection | text: Str {
  struck_out        | "struck out"
  too_short         | "too short for a train"
  too_long          | "too long for a train"
  too_quiet         | "too quiet for a train"
}

// The trains are in order of time, and `outcomes` has one entry for each.
pub type Survey {
  pub readonly trains: List<Train>,
  pub readonly events: List<Event>,
  pub readonly criteria: Criteria,
  pub readonly min_peak: Level,
  pub readonly outcomes: List<Outcome>,
}
  claim @outcomes.size == @trains.size
  claim are_in_order(@outcomes) and are_told_apart(@outcomes)
  // A train's event is near its time, and is one that a train could have made.
  claim every train, outcome in @outcomes {
    if outcome.event() is some(at) {
      at < @events.size
        and is_within(@events[at].span, @trains[train].due, @criteria.window)
        and shortest_passage <= @events[at].span.end - @events[at].span.start <= longest_passage
        and @events[at].peak >= @min_peak
        and not @criteria.struck_out.has(at)
    }
  }

// The events have to be in order of time.
pub fn Survey.new(timetable: [Train], take events: List<Event>, take criteria: Criteria) -> Survey {
  // No train is lost or listed twice.
  claim is_permutation(result.trains, timetable)
  claim every at in 1..result.trains.size { result.trains[at - 1].due <= result.trains[at].due }

  trains = timetable.sorted_by(train => train.due)
  min_peak = criteria.min_peak else usual_min_peak(trains, events, criteria.window)
  sounds = List.filled_by(events.size, at => Sound {
    span: events[at].span,
    could_be_train: objection_to(events[at], min_peak, criteria.struck_out.has(at)) is none,
  })

  decided = outcomes.decide(trains.map(train => train.due), sounds, criteria.window)
  Survey { trains, events, criteria, min_peak, outcomes: decided }
}

fn objection_to(event: Event, min_peak: Level, is_struck_out: Bool) -> Objection? {
  if is_struck_out { return :struck_out }
  if event.span.length() < shortest_passage { return :too_short }
  if event.span.length() > longest_passage { return :too_long }
  if event.peak < min_peak { return :too_quiet }
  none
}

// Why the event can't be a train, or none if it could be.
pub fn Survey.objection(self, event: Size) -> Objection? {
  objection_to(@events[event], @min_peak, @criteria.struck_out.has(event))
}

// The loudest sound near a train's time is nearly always the train, so the median of those is the
// usual peak. The quietest type of train sets the limit, or a slow service would never be heard.
fn usual_min_peak(trains: [Train], events: [Event], window: Int) -> Level {
  var peaks = List<Level>(), by_kind = Map<Text, List<Level>>()
  for train in trains {
    peak = loudest_near(train.due, events, window) else continue
    peaks.push(peak)
    by_kind.get_or_insert(train.kind, []).push(peak)
  }

  if peaks.is_empty() { return 0 }

  var usual = median(peaks)
  for _, own_peaks in by_kind {
    if own_peaks.size >= enough_peaks { usual = min(usual, median(own_peaks)) }
  }

  max(usual - peak_allowance, 0)
}

fn loudest_near(due: Int, events: [Event], window: Int) -> Level? {
  from = events.partition_point(event => event.span.end + window <= due)
  to = events.partition_point(event => event.span.start - window <= due)
  passages = events[from..to].filter(event => objection_to(event, 0, false) is none)
  passages.map(event => event.peak).max()
}

fn median(levels: [Level]) -> Level { levels.sorted()[levels.size / 2] }

// The positions of the events that no train has.
pub fn Survey.noises(self) -> List<Size> {
  claim every at in 0..@events.size {
    result.has(at) == not @outcomes.any(outcome => outcome.event() == at)
  }

  taken = Set.of(@outcomes.filter_map(outcome => outcome.event()))
  var noises = List<Size>()
  for at in 0..@events.size {
    if not taken.has(at) { noises.push(at) }
  }

  noises
}
