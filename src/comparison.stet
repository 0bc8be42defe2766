// Compares the trains that passed alone and were heard clearly.
import ./events { Event }
import ./level
import ./pairing { is_within }
import ./survey { Survey }

pub table Exclusion | text: Str {
  unheard           | "it wasn't heard"
  shared            | "its event holds more than one train"
  in_doubt          | "a nearby train with no event of its own may be in it"
  incomplete        | "readings are missing"
  mixed             | "another noise is mixed in"
}

// Why the train is left out of the comparisons, or none if it's in them.
pub fn exclusion(survey: Survey, train: Size) -> Exclusion? {
  require train < survey.trains.size
  claim (result is none) == is_clear(survey, train)

  outcome = survey.outcomes[train]
  event = survey.events[outcome.event() else return :unheard]
  if outcome is :shared(_) { return :shared }

  reach = event.span.widened(survey.criteria.window)
  for other, other_outcome in survey.outcomes {
    if other_outcome is not :matched(_) and reach.has(survey.trains[other].due) { return :in_doubt }
  }

  if event.is_incomplete { return :incomplete }
  if event.is_mixed { return :mixed }
  none
}

spec fn is_clear(survey: Survey, train: Size) -> Bool {
  :matched(at) = survey.outcomes[train] else return false
  event = survey.events[at]
  not event.is_incomplete and not event.is_mixed and every other in 0..survey.trains.size {
    if is_within(event.span, survey.trains[other].due, survey.criteria.window) {
      survey.outcomes[other] is :matched(_)
    }
  }
}

// A train's position in the survey, and its event.
data Passage { train: Size, event: Event }

fn clear_passages(survey: Survey) -> List<Passage> {
  claim every passage in result {
    passage.train < survey.trains.size and is_clear(survey, passage.train)
  }

  // The harm: no event that's compared is one that another train was in.
  claim every passage in result {
    survey.outcomes[passage.train].event() is some(at)
      and passage.event == survey.events[at]
      and survey.outcomes.count(outcome => outcome.event() == at) == 1
  }

  claim every train in 0..survey.trains.size {
    result.count(passage => passage.train == train) == if is_clear(survey, train) { 1 } else { 0 }
  }

  var passages = List<Passage>()
  for train, outcome in survey.outcomes {
    if outcome is :matched(at) and exclusion(survey, train) is none {
      passages.push(Passage { train, event: survey.events[at] })
    }
  }

  passages
}

// Levels are in dB, and their means are energy means. `mean_length` is in ticks.
pub data Figures { count: Int, mean_peak: F64, top_peak: F64, mean_exposure: F64, mean_length: Int }

// `figures` is none if none of the group's trains could be compared.
pub data Group { timetabled: Int, figures: Figures? }

// `by_kind` is in order of name.
pub data Comparison { all: Group, by_kind: Map<Text, Group> }

pub fn compare(survey: Survey) -> Comparison {
  passages = clear_passages(survey)
  var by_kind = Map<Text, Group>()
  for kind in Set.of(survey.trains.map(train => train.kind)).keys().sorted() {
    by_kind[kind] = Group {
      timetabled: survey.trains.count(train => train.kind == kind),
      figures: figures_of(passages.filter(passage => survey.trains[passage.train].kind == kind)),
    }
  }

  Comparison {
    all: Group { timetabled: survey.trains.size, figures: figures_of(passages) },
    by_kind,
  }
}

fn figures_of(passages: [Passage]) -> Figures? {
  top_peak = try passages.map(passage => passage.event.peak).max()
  count = passages.size
  Figures {
    count,
    mean_peak: level.mean_decibels(
      passages.sum(passage => level.energy(passage.event.peak)),
      count,
    ),
    top_peak: level.decibels(top_peak),
    mean_exposure: level.exposure_decibels(passages.sum(passage => passage.event.energy) / count),
    mean_length: passages.sum(passage => passage.event.span.length()) / count,
  }
}
