import ./scenes { event_at, train_at }
import ./survey { Criteria }

test "each type's figures are energy means of its own trains" {
  trains = [train_at(0, kind: "b"), train_at(1000, kind: "b"), train_at(2000, kind: "a")]
  heard = [event_at(0, 10, 80), event_at(1000, 20, 90), event_at(2000, 10, 85)]
  comparison = compare(Survey(trains, heard, Criteria {}))
  expect comparison.by_kind.keys() == ["a", "b"] and comparison.all.figures?.count == 3

  b = comparison.by_kind.get("b")?.figures else panic("type b has figures")
  expect b.count == 2 and b.top_peak == 90.0 and b.mean_length == 150
  expect b.mean_peak.to_fixed(2) == "87.40" and b.mean_exposure.to_fixed(2) == "100.21"
}

test "shared events and other noises change no figure" {
  alone = Survey([train_at(0)], [event_at(0, 10, 85)], Criteria {})
  busy = Survey(
    [train_at(0), train_at(1000), train_at(1005)],
    [event_at(0, 10, 85), event_at(500, 10, 110), event_at(1000, 10, 93)],
    Criteria {},
  )

  expect compare(busy).all == Group { timetabled: 3, figures: compare(alone).all.figures }
  expect exclusion(busy, 0) is none and exclusion(busy, each(1, 2)) == :shared
  expect busy.passages() == [busy.events[0], busy.events[2]]
}

test "an event is in doubt if a missing train could have been in it" {
  survey = Survey([train_at(0), train_at(80)], [event_at(0, 10, 85)], Criteria {})
  expect exclusion(survey, 0) == :in_doubt and exclusion(survey, 1) == :unheard
  expect compare(survey).all.figures is none
}

test "an incomplete or mixed event is matched, but not compared" {
  (event, reason) = each(
    (Event { ..event_at(0, 10, 85), is_incomplete: true }, Exclusion.incomplete),
    (Event { ..event_at(0, 10, 85), is_mixed: true }, Exclusion.mixed),
  )

  survey = Survey([train_at(0)], [event], Criteria {})
  expect survey.outcomes == [:matched(0)] and exclusion(survey, 0) == reason
  expect compare(survey).all.figures is none
}
