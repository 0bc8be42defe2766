// Compares the trains that passed alone and were heard clearly.
import ./events { Event }
import ./lengths { is_too_long, matched_lengths }
import ./level
import ./pairing { is_within }
import ./running_order
import ./survey { Survey }
import ./ticks
import ./timetable { Train, expected_time }

pub table Exclusion | text: Str {
  unheard           | "it wasn't heard"
  shared            | "its event holds more than one train"
  in_doubt          | "a nearby train with no event of its own may be in it"
  incomplete        | "readings are missing"
  mixed             | "another noise is mixed in"
  expected_together | "another train was due within 30 s"
  too_long          | "it lasts over twice as long as is usual for its type"
  left_out          | "left out by hand"
}

// Trains that are expected this near to each other may pass together, or in either order.
const together_reach = 30 * ticks.second

// Why the train is left out of the comparisons, or none if it's in them.
pub fn exclusion(survey: Survey, train: Size) -> Exclusion? {
  require train < survey.trains.size
  claim (result is none) == is_clear(survey, train)

  outcome = survey.outcomes[train]
  event = survey.events[outcome.event() else return :unheard]
  if outcome is :shared(_) { return :shared }

  reach = event.span.widened(survey.criteria.window)
  for at, other_outcome in survey.outcomes {
    if other_outcome is :matched(_) { continue }
    other = survey.trains[at]
    if reach.has(other.expected()) and not other.correction.is_cancelled { return :in_doubt }
  }

  if event.is_incomplete { return :incomplete }
  if event.is_mixed { return :mixed }
  if is_expected_with_another(survey, train) { return :expected_together }
  kind = survey.trains[train].kind
  if not survey.usual_lengths.allow(kind, event.span.length()) { return :too_long }
  if survey.trains[train].correction.is_left_out { return :left_out }
  none
}

fn is_expected_with_another(survey: Survey, train: Size) -> Bool {
  require train < survey.trains.size and not survey.trains[train].correction.is_cancelled
  claim result == not is_expected_alone(survey.trains, train)

  // The nearest train has the turn just before or after this one's.
  trains = survey.trains
  running = survey.running
  turn = running_order.turn_of(train, running, trains)
  expected = trains[train].expected()
  (turn > 0 and expected - trains[running[turn - 1]].expected() <= together_reach)
    or (turn + 1 < running.size
      and trains[running[turn + 1]].expected() - expected <= together_reach)
}

spec fn is_clear(survey: Survey, train: Size) -> Bool {
  :matched(at) = survey.outcomes[train] else return false
  event = survey.events[at]
  if survey.trains[train].correction.is_left_out { return false }
  if not is_expected_alone(survey.trains, train) or not fits_type(survey, train, event) {
    return false
  }

  not event.is_incomplete and not event.is_mixed and every other in 0..survey.trains.size {
    if is_within(event.span, expected_time(survey.trains[other]), survey.criteria.window) {
      survey.outcomes[other] is :matched(_) or survey.trains[other].correction.is_cancelled
    }
  }
}

// The number is written out, so that a slip in a constant breaks the proof.
spec fn is_expected_alone(trains: [Train], train: Size) -> Bool {
  every other in 0..trains.size {
    other == train
      or trains[other].correction.is_cancelled
      or (expected_time(trains[other]) - expected_time(trains[train])).abs() > 30 * ticks.second
  }
}

spec fn fits_type(survey: Survey, train: Size, event: Event) -> Bool {
  kind = survey.trains[train].kind
  matched = matched_lengths(kind, survey.trains, survey.outcomes, survey.events)
  not is_too_long(event.span.end - event.span.start, kind, matched)
}

// A train's position in the survey, and its event.
data Passage { train: Size, event: Event }

fn clear_passages(survey: Survey) -> List<Passage> {
  claim every passage in result {
    passage.train < survey.trains.size and is_clear(survey, passage.train)
  }

  // The harm: no event that's compared is one that another train was in.
  claim every passage in result {
    survey.outcomes[passage.train].event() is some(at)
      and passage.event == survey.events[at]
      and survey.outcomes.count(outcome => outcome.event() == at) == 1
  }

  // Nor is a train compared if one that was expected with it could have passed with it, or in its
  // place.
  claim every passage in result { is_expected_alone(survey.trains, passage.train) }

  // Nor is an event that goes on for much longer than a train of its type does.
  claim every passage in result { fits_type(survey, passage.train, passage.event) }

  claim every train in 0..survey.trains.size {
    result.count(passage => passage.train == train) == if is_clear(survey, train) { 1 } else { 0 }
  }

  claim result == clear_before(survey, survey.trains.size)

  var passages = List<Passage>()
  for train, outcome in survey.outcomes {
    // The prover doesn't always find this one by itself.
    invariant every other in 0..survey.trains.size {
      passages.count(passage => passage.train == other)
        == Int(other < train and is_clear(survey, other))
    }

    if outcome is :matched(at) and exclusion(survey, train) is none {
      passages.push(Passage { train, event: survey.events[at] })
    }
  }

  passages
}

// The clear passages of the trains before this position.
spec fn clear_before(survey: Survey, end: Int) -> [Passage] {
  if not 0 < end <= survey.trains.size { return [] }

  train = end - 1
  earlier = clear_before(survey, train)
  if survey.outcomes[train] is :matched(at) and is_clear(survey, train) {
    earlier + [Passage { train, event: survey.events[at] }]
  } else {
    earlier
  }
}

// Levels are in dB, and their means are energy means. `mean_length` is in ticks.
pub data Figures { count: Int, mean_peak: F64, top_peak: F64, mean_exposure: F64, mean_length: Int }

// `figures` is none if none of the group's trains could be compared.
pub data Group { timetabled: Int, figures: Figures? }

// `by_kind` is in order of name.
pub data Comparison { all: Group, by_kind: Map<Text, Group> }

pub fn compare(survey: Survey) -> Comparison {
  claim is_comparison_of(result, survey)

  passages = clear_passages(survey)
  kinds = Set.of(survey.trains.map(train => train.kind)).keys().sorted()
  prove every train in survey.trains { kinds.has(train.kind) }
  var by_kind = Map<Text, Group>()
  for at, kind in kinds {
    invariant every done in kinds[..at] { by_kind.has(done) }
    invariant every done, group in by_kind { is_group_of(group, done, survey) }

    by_kind[kind] = Group {
      timetabled: survey.trains.count(train => train.kind == kind),
      figures: figures_of(passages.filter(passage => survey.trains[passage.train].kind == kind)),
    }
  }

  Comparison {
    all: Group { timetabled: survey.trains.size, figures: figures_of(passages) },
    by_kind,
  }
}

// Each type in the timetable has a group, whose figures come from its own clear passages alone.
pub spec fn is_comparison_of(comparison: Comparison, survey: Survey) -> Bool {
  comparison.all.timetabled == survey.trains.size
    and are_figures_of(comparison.all.figures, clear_before(survey, survey.trains.size))
    and survey.trains.all(train => comparison.by_kind.has(train.kind))
    and every kind, group in comparison.by_kind { is_group_of(group, kind, survey) }
}

spec fn is_group_of(group: Group, kind: Text, survey: Survey) -> Bool {
  own = clear_before(survey, survey.trains.size)
    .filter(passage => survey.trains.get(passage.train)?.kind == kind)
  group.timetabled == survey.trains.count(train => train.kind == kind)
    and are_figures_of(group.figures, own)
}

spec fn are_figures_of(given: Figures?, passages: [Passage]) -> Bool {
  figures = given else return passages.is_empty()
  count = passages.size
  if count == 0 or figures.count != count { return false }

  peak_energy = passages.sum(passage => level.energy(passage.event.peak))
  mean_energy = passages.sum(passage => passage.event.energy) / count
  is_energy(peak_energy)
    and identical(figures.mean_peak, level.mean_decibels(peak_energy, figures.count))
    and is_energy(mean_energy)
    and identical(figures.mean_exposure, level.exposure_decibels(mean_energy))
    and figures.mean_length
      == passages.sum(passage => passage.event.span.end - passage.event.span.start) / count
    and any top in passages {
      identical(figures.top_peak, level.decibels(top.event.peak))
        and passages.all(passage => passage.event.peak <= top.event.peak)
    }
}

// Whether the total can be turned into decibels.
spec fn is_energy(total: Int) -> Bool { 0 < total < (1 << 127) }

fn figures_of(passages: [Passage]) -> Figures? {
  claim are_figures_of(result, passages)

  top_peak = try passages.map(passage => passage.event.peak).max()
  count = passages.size
  Figures {
    count,
    mean_peak: level.mean_decibels(
      passages.sum(passage => level.energy(passage.event.peak)),
      count,
    ),
    top_peak: level.decibels(top_peak),
    mean_exposure: level.exposure_decibels(passages.sum(passage => passage.event.energy) / count),
    mean_length: passages.sum(passage => passage.event.span.length()) / count,
  }
}
