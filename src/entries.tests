import ./meter_clock { MeterClock, MeterTime }
import ./roster { Roster }
import ./scenes { cancelled, event_at, train_at, train_at_tick }
import ./survey { Criteria }

// How many of the entries fit nothing, when their rows are opened with this survey.
fn count_strays(kept: Entries, survey: Survey, shift: Int) -> Int {
  roster = Roster(survey.trains, survey.events, shift, MeterClock {})
  kept.count((entry, _) => {
    roster.key_of(MeterTime { tick: entry.at }, entry.train, entry.action) is :stray(_, _)
  })
}

test "a survey's entries give the same survey again" (
  corrections: List<Correction>,
  struck: List<u8>,
) {
  // Each time has three names, and each name has many times.
  plain = List.filled_by(corrections.size, at => train_at(at / 3 * 100, "N{at % 3}"))
  trains = List.filled_by(plain.size, at => Train { ..plain[at], correction: corrections[at] })
  heard = List.filled_by(16, at => event_at(at * 100, 10, 90))
  survey = Survey(trains, heard, Criteria { struck_out: Set.of(struck.map(at => Size(at % 16))) })

  kept = of(survey, 0)
  criteria = Criteria { struck_out: struck_out(heard, 0, kept) }
  expect Survey(corrected(plain, kept), heard, criteria) == survey
  expect count_strays(kept, survey, 0) == 0
}

test "an entry fits only its own train or event, to the tenth of a second" {
  (train, event) = (train_at(100, "A"), event_at(100, 10, 90))
  kept = of(Survey([cancelled(train)], [event], Criteria { struck_out: Set.of([0]) }), 0)

  others: List<Train> = [train_at(100, "a"), train_at_tick(1001, "A"), train_at(86_500, "A")]
  expect corrected(others + [train], kept) == others + [cancelled(train)]
  expect struck_out([event_at(0, 10, 90), event], 0, kept) == Set.of([1])

  moved = [Event { ..event, peak_at: 1001 }]
  expect struck_out(moved, 0, kept).is_empty()
  expect count_strays(kept, Survey(others, moved, Criteria {}), 0) == 2
}

// The events are 100 s apart, so a shift of 1000 ticks puts each where the next one was.
fn shifted_survey(shift: Int, criteria: Criteria = Criteria {}) -> Survey {
  Survey([], List.filled_by(4, at => event_at(at * 100, 10, 90).shifted(shift)), criteria)
}

test "what's struck out at one shift is struck out at any other" {
  (first, second) = (each(0, 1000, -864_000), each(0, 10, 1000, -1000, 864_000))
  kept = of(shifted_survey(first, Criteria { struck_out: Set.of([1]) }), first)
  expect kept.keys() == [Entry { at: 1000, train: "", action: :struck_out }]

  reopened = shifted_survey(second)
  expect struck_out(reopened.events, second, kept) == Set.of([1])
  expect count_strays(kept, reopened, second) == 0
}
