import random
import ./comparison { exclusion }
import ./correction { Correction }
import ./scenes { cancelled, event_at, train_at }

// Three trains of 90 dB on time, and a fourth that's due at 3000 s, with these events after them.
fn survey_with(later_events: [Event], criteria: Criteria = Criteria {}) -> Survey {
  usual = [0, 1000, 2000].map(start => event_at(start, 10, 90))
  Survey([3000, 0, 2000, 1000].map(due => train_at(due)), usual + later_events, criteria)
}

test "an unsorted timetable is put in order" {
  expect survey_with([]).trains.map(train => train.due.tick) == [0, 10_000, 20_000, 30_000]
  expect survey_with([]).outcomes == [:matched(0), :matched(1), :matched(2), :missing]
}

test "a noise doesn't stand in for a train that never came" {
  (noise, objection) = each(
    (event_at(3000, 2, 95), Objection.too_short),
    (event_at(3000, 121, 90), Objection.too_long),
    (event_at(3000, 10, 77), Objection.too_quiet),
  )

  survey = survey_with([noise])
  expect survey.outcomes[3] == :missing and survey.noises() == [3]
  expect survey.objection(3) == objection
}

test "a train may be at any of the limits" {
  event = each(event_at(3000, 3, 90), event_at(3000, 120, 90), event_at(3090, 10, 78))
  expect survey_with([event]).outcomes[3] == :matched(3)
}

test "a truck that's on time doesn't take a late train's place" {
  survey = survey_with([event_at(3000, 10, 70), event_at(3060, 10, 90)])
  expect survey.outcomes[3] == :matched(4) and survey.noises() == [3]
}

test "the engineer can strike out an event, or set the quietest peak" {
  planes = [event_at(3000, 30, 85), event_at(3060, 10, 90)]
  expect survey_with(planes).outcomes[3] == :matched(3)
  expect survey_with(planes, Criteria { struck_out: Set.of([3]) }).outcomes[3] == :matched(4)
  expect survey_with(planes, Criteria { peak_setting: :fixed(MinPeaks.for_all(8600)) }).outcomes[3]
    == :matched(4)
}

test "a regular service that's much quieter than the rest is still heard" {
  trains = List.filled_by(20, at => train_at(at * 600, kind: if at < 5 { "slow" } else { "fast" }))
  heard = List.filled_by(20, at => event_at(at * 600, 10, if at < 5 { 70 } else { 92 }))
  expect Survey(trains, heard, Criteria {}).outcomes.all(outcome => outcome is :matched(_))
}

test "with no timetable, every event is a noise" {
  expect Survey([], [event_at(0, 10, 90)], Criteria {}).noises() == [0]
}

// The trains that are due at one time, and the peaks of the sounds that are heard around it.
data Slot { kinds: List<Text>, peaks: List<Level> }

// Each type has a usual peak, and a sound may be far under it, or a hundredth either side of 12 dB.
fn random_slots(seed: Int) -> List<Slot> {
  var rng = random.new(seed), slots = List<Slot>()
  kinds: List<Text> = ["", "Express", "Regional"]
  usual = kinds.map(_ => 100 * rng.between(65, 95))
  drops = [0, 0, 0, 0, 0, 0, 0, 0, 100, 900, 1199, 1200, 1201, 2000]
  for _ in 0..rng.below(40) {
    picks = List.filled_by(if rng.chance(0.2) { 2 } else { 1 }, _ => rng.below(kinds.size))
    slots.push(Slot {
      kinds: picks.map(at => kinds[at]),
      peaks: List.filled_by(
        rng.below(3),
        _ => Level(usual[picks[0]] - drops[rng.below(drops.size)]),
      ),
    })
  }

  slots
}

fn survey_of(slots: [Slot]) -> Survey {
  var trains = List<Train>(), heard = List<Event>()
  for at, slot in slots {
    for turn, kind in slot.kinds { trains.push(train_at(at * 1000 + turn * 5, kind: kind)) }
    for turn, peak in slot.peaks {
      heard.push(Event { ..event_at(at * 1000 + turn * 20, 10, 0), peak })
    }
  }

  Survey(trains, heard, Criteria {})
}

// The quietest peak of a type, worked out slowly from the rules in README.md and NOTES.md.
fn expected_limit(slots: [Slot], kind: Str) -> Int {
  var peaks = List<(Text, Level)>()
  for slot in slots {
    loudest = slot.peaks.max() else continue
    for other in slot.kinds { peaks.push((other, loudest)) }
  }

  all = peaks.map(peak => peak.1).sorted()
  var lowest = all.get(all.size / 2) else return 0
  for (other, _) in peaks {
    own = peaks.filter(peak => peak.0 == other).map(peak => peak.1).sorted()
    if own.size < 5 { continue }
    if other == kind { return own[own.size / 2] - 1200 }
    lowest = min(lowest, own[own.size / 2])
  }

  lowest - 1200
}

test "each train is held to its own type's quietest peak, and to no other" (seed: Int) {
  slots = random_slots(seed)
  survey = survey_of(slots)
  for at, train in survey.trains {
    limit = expected_limit(slots, train.kind)
    if survey.outcomes[at].event() is some(event) {
      expect survey.events[event].peak >= limit
    } else {
      from = survey.outcomes[..at].filter_map(outcome => outcome.event()).max() else 0
      to = survey.outcomes[at..].filter_map(outcome => outcome.event()).min()
      for position, event in survey.events {
        is_in_order = from <= position <= (to else position)
        if is_in_order and event.span.widened(900).has(train.due.tick) { expect event.peak < limit }
      }
    }

    expect survey.min_peaks.of(train.kind) == limit
  }

  lowest = survey.trains.map(train => expected_limit(slots, train.kind)).min() else 0
  expect survey.min_peaks.lowest == lowest
  for at, event in survey.events {
    expect (survey.objection(at) == :too_quiet) == (event.peak < lowest)
  }
}

test "a train is missing if the only event that's loud enough would put it out of order" {
  usual = List.filled_by(10, at => if at < 5 {
    Slot { kinds: ["Express"], peaks: [9200] }
  } else {
    Slot { kinds: ["Regional"], peaks: [8300] }
  })

  survey = survey_of(usual + [Slot { kinds: ["Express", "Regional"], peaks: [7500, 9200] }])
  expect survey.outcomes[10..] == [:missing, :matched(10)] and survey.noises() == [11]
}

test "trains that are due at the same time are taken in the order of their rows" {
  (first, second) = each(("A", "B"), ("B", "A"))
  heard = [event_at(0, 10, 83), event_at(40, 10, 92)]
  survey = Survey([train_at(900, "C"), train_at(0, first), train_at(0, second)], heard, Criteria {})
  expect survey.trains.map(train => train.name) == [first, second, "C"]
  expect survey.outcomes == [:matched(0), :matched(1), :missing]
}

test "a cancelled train is missing, though there's an event for it" {
  survey = Survey([cancelled(train_at(0))], [event_at(0, 10, 90)], Criteria {})
  expect survey.outcomes == [:missing] and survey.noises() == [0]
}

// The times are whole tens of seconds, so that many of them tie.
fn crowded_survey(seed: Int) -> Survey {
  var rng = random.new(seed), heard = List<Event>()
  for slot in 0..60 {
    if rng.chance(0.7) {
      heard.push(event_at(slot * 50, [2, 5, 5, 5, 11][rng.below(5)], rng.between(70, 95)))
    }
  }

  trains = List.filled_by(rng.below(40), at => Train {
    ..train_at(10 * rng.below(300), "N{at}", ["a", "b"][rng.below(2)]),
    correction: Correction {
      delay: if rng.chance(0.5) { 10 * rng.between(-60, 60) } else { 0 },
      is_cancelled: rng.chance(0.2),
      is_left_out: rng.chance(0.2),
    },
  })

  Survey(trains, heard, Criteria { window: [0, 300, 900][rng.below(3)] })
}

test "corrections give the answers of a timetable that was rewritten to match" (seed: Int) {
  corrected = crowded_survey(seed)
  timetable = corrected.trains
    .filter(train => not train.correction.is_cancelled)
    .map(train => train_at(train.due.tick / 10 + train.correction.delay, train.name, train.kind))
  rewritten = Survey(timetable, corrected.events, corrected.criteria)
  expect corrected.min_peaks == rewritten.min_peaks and corrected.passages() == rewritten.passages()

  for at, train in corrected.trains {
    twin = rewritten.trains.find_where(other => other.name == train.name) else {
      expect corrected.outcomes[at] == :missing
      continue
    }

    by_hand = if train.correction.is_left_out { some(comparison.Exclusion.left_out) } else { none }
    expect corrected.outcomes[at] == rewritten.outcomes[twin]
    expect exclusion(corrected, at) == (exclusion(rewritten, twin) else by_hand)
  }
}
