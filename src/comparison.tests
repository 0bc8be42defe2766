import random
import ./min_peaks { MinPeaks }
import ./outcomes { Outcome }
import ./record { Record }
import ./scenes { event_at, last_due, train_at, train_at_tick, two_types_record, two_types_trains }
import ./screens { app_with, comparison_of, last_trains_on, screen_of, two_types_app }
import ./survey { Criteria }

test "each type's figures are energy means of its own trains" {
  trains = [train_at(0, kind: "b"), train_at(1000, kind: "b"), train_at(2000, kind: "a")]
  heard = [event_at(0, 10, 80), event_at(1000, 20, 90), event_at(2000, 10, 85)]
  comparison = compare(Survey(trains, heard, Criteria {}))
  expect comparison.by_kind.keys() == ["a", "b"] and comparison.all.figures?.count == 3

  b = comparison.by_kind.get("b")?.figures else panic("type b has figures")
  expect b.count == 2 and b.top_peak == 90.0 and b.mean_length == 150
  expect b.mean_peak.to_fixed(2) == "87.40" and b.mean_exposure.to_fixed(2) == "100.21"
}

test "shared events and other noises change no figure" {
  alone = Survey([train_at(0)], [event_at(0, 10, 85)], Criteria {})
  busy = Survey(
    [train_at(0), train_at(1000), train_at(1005)],
    [event_at(0, 10, 85), event_at(500, 10, 110), event_at(1000, 10, 93)],
    Criteria {},
  )

  expect compare(busy).all == Group { timetabled: 3, figures: compare(alone).all.figures }
  expect exclusion(busy, 0) is none and exclusion(busy, each(1, 2)) == :shared
  expect busy.passages() == [busy.events[0], busy.events[2]]
}

test "an event is in doubt if a missing train could have been in it" {
  survey = Survey([train_at(0), train_at(80)], [event_at(0, 10, 85)], Criteria {})
  expect exclusion(survey, 0) == :in_doubt and exclusion(survey, 1) == :unheard
  expect compare(survey).all.figures is none
}

test "an incomplete or mixed event is matched, but not compared" {
  (event, reason) = each(
    (Event { ..event_at(0, 10, 85), is_incomplete: true }, Exclusion.incomplete),
    (Event { ..event_at(0, 10, 85), is_mixed: true }, Exclusion.mixed),
  )

  survey = Survey([train_at(0)], [event], Criteria {})
  expect survey.outcomes == [:matched(0)] and exclusion(survey, 0) == reason
  expect compare(survey).all.figures is none
}

// The keys that open the list of trains at the first one after E1 to E5 and R1 to R5.
const to_eleventh = "2{"t".repeat(10)}"

test "two trains that pass together aren't compared, though one is matched to a lorry" {
  app = two_types_app(
    [(last_due, 10, 9300), (last_due + 60, 8, 7500)],
    [train_at(last_due, "E6", "Express"), train_at(last_due + 5, "R6", "Regional")],
  )

  expect comparison_of(app).types
    == ["Express 6 5 92.0 dB 92.0 dB 102.0 dB 10 s", "Regional 6 5 83.0 dB 83.0 dB 93.0 dB 10 s"]

  for (keys, title, reason) in [
    ("", "● E6 (Express) matched", "another train was due within 30 s"),
    ("t", "● R6 (Regional) matched", "another train was due within 30 s"),
    ("tx", "◆ R6 (Regional) shared", "the figures are for E6 + R6"),
    ("txS", "◆ E6 (Express) shared", "the figures are for E6 + R6"),
  ] {
    screen = screen_of(app, "{to_eleventh}{keys}")
    expect screen.contains(title) and screen.contains("Not compared: {reason}")
  }
}

test "a regional that's due with an express isn't compared with the express's figures" {
  app = two_types_app(
    [(last_due, 10, 9200), (last_due + 40, 10, 8300)],
    [train_at(last_due, "R6", "Regional"), train_at(last_due, "E6", "Express")],
  )

  expect last_trains_on(screen_of(app, "2")) == [
    "Thu 1 Jan 01:50:00 R6 Regional ● matched on time 92.0 102.0",
    "Thu 1 Jan 01:50:00 E6 Express ● matched 40 s late 83.0 93.0",
  ]

  expect comparison_of(app).types
    == ["Express 6 5 92.0 dB 92.0 dB 102.0 dB 10 s", "Regional 6 5 83.0 dB 83.0 dB 93.0 dB 10 s"]
}

test "trains that are due 30 s apart aren't compared, and those 31 s apart are" {
  (apart, compared) = each((30, 10), (31, 12))
  app = two_types_app(
    [(last_due, 10, 8300), (last_due + 30, 10, 9200)],
    [train_at(last_due, "R6", "Regional"), train_at(last_due + apart, "E6", "Express")],
  )

  page = comparison_of(app)
  expect page.counts == "● 12 ◆ 0 ✗ 0 ? 0"
  expect page.all_trains.starts_with("All trains 12 {compared} ")
}

test "however trains that are due together pass, only the lone ones are compared" (seed: Int) {
  var rng = random.new(seed), trains = List<Train>(), heard = List<Event>()
  for slot in 0..8 {
    (start, count) = (slot * 1000, rng.between(1, 3))
    for _ in 0..count {
      due = start + [0, 5, 29, 30][rng.below(4)]
      trains.push(train_at(due, if count == 1 { "lone" } else { "T" }, ["", "a"][rng.below(2)]))
    }

    // Several trains make any number of events, and any of those may really be a lorry.
    for turn in 0..(if count == 1 { 1 } else { rng.below(4) }) {
      heard.push(event_at(start + turn * 40, 31, rng.between(75, 95)))
    }
  }

  rng.shuffle(edit trains)
  window = [0, 100, 900][rng.below(3)]
  survey = Survey(trains, heard, Criteria { window, peak_setting: :fixed(MinPeaks.for_all(7000)) })
  for at, train in survey.trains {
    expect (exclusion(survey, at) is none) == (train.name == "lone")
  }
}

test "a train that was due within 30 s counts whatever became of it, even with no window" {
  (others, outcome) = each((1, Outcome.matched(1)), (2, Outcome.shared(1)), (1, Outcome.missing))
  (apart, reason) = each((300, some(Exclusion.expected_together)), (301, none))
  trains = [train_at(0)] + List.filled(others, train_at_tick(apart, "other"))
  heard = [event_at(0, 10, 85), event_at(if outcome is :missing { 500 } else { 30 }, 10, 85)]
  survey = Survey(trains, heard, Criteria { window: 0 })
  expect survey.outcomes[..2] == [:matched(0), outcome] and exclusion(survey, 0) == reason
}

const too_long = "Not compared: it lasts over twice as long as is usual for its type"

test "a regional that's heard with an aircraft keeps its figures, but isn't compared" {
  app = two_types_app(
    [(last_due - 15, 15, 7800), (last_due, 10, 8300), (last_due + 10, 15, 7800)],
    [train_at(last_due, "R6", "Regional")],
  )

  screen = screen_of(app, to_eleventh)
  expect screen.contains("● R6 (Regional) matched")
  expect screen.contains("Peak 83.0 dB at 01:50:00.0  SEL 95.9 dB in 40 s")

  page = comparison_of(app)
  expect page.trains_sound == "Trains, matched or shared 71.1 dB"
  expect page.of_type("Regional") == "Regional 6 5 83.0 dB 83.0 dB 93.0 dB 10 s"
  expect screen.contains(too_long)
}

test "a train may last exactly twice the usual length, or any length if its type has none" {
  // The first `locals` of R1 to R5 have another type.
  (length, locals, has_types, is_compared) = each(
    (200, 0, true, true),
    (201, 0, true, false),
    (201, 1, true, false),
    (201, 2, true, true),
    (201, 0, false, true),
  )

  var readings = copy two_types_record([]).readings
  for at in 0..length { readings[last_due * 10 + at].level = 8300 }

  var trains = two_types_trains() + [train_at(last_due, "R6", "Regional")]
  for edit train in trains[5..5 + locals] { train.kind = "Local" }
  if not has_types { trains = trains.map(train => Train { ..train, kind: "" }) }

  screen = screen_of(app_with(Record(readings), trains), to_eleventh)
  expect screen.contains("● R6 ")
  expect screen.contains(if is_compared { "Against the mean of" } else { too_long })
}

// This counts, where the code sorts.
fn is_over_twice_most(survey: Survey, kind: Str, length: Int) -> Bool {
  var matched = 0, under_half = 0
  for at, train in survey.trains {
    if train.kind == kind and survey.outcomes[at] is :matched(event) {
      matched += 1
      if 2 * survey.events[event].span.length() < length { under_half += 1 }
    }
  }

  kind != "" and matched >= 5 and 2 * under_half > matched
}

test "a train isn't compared if it lasts over twice as long as most of its type" (seed: Int) {
  var rng = random.new(seed)
  var trains = List<Train>()
  var heard = List<Event>()
  var struck_out = Set<Size>()
  for slot in 0..rng.below(50) {
    for _ in 0..[0, 1, 1, 1, 1, 2][rng.below(6)] {
      trains.push(train_at(slot * 1000, kind: ["", "a", "b"][rng.below(3)]))
    }

    seconds = [4, 5, 10, 10, 10, 11, 20, 21, 45][rng.below(9)]
    heard.push(Event { ..event_at(slot * 1000, seconds, 85), is_mixed: rng.chance(0.2) })
    if rng.chance(0.1) { _ = struck_out.add(slot) }
  }

  survey = Survey(trains, heard, Criteria { struck_out })
  for at, train in survey.trains {
    :matched(position) = survey.outcomes[at] else continue
    event = heard[position]
    is_left_out = event.is_mixed or is_over_twice_most(survey, train.kind, event.span.length())
    expect (exclusion(survey, at) is not none) == is_left_out
  }
}

test "the usual length is the longer middle one, of the trains that are matched now" {
  trains = List.filled_by(6, at => train_at(at * 1000, kind: "a"))
  heard = List.filled_by(6, at => event_at(at * 1000, [10, 10, 10, 15, 30, 31][at], 85))
  survey = Survey(trains, heard, Criteria {})
  expect exclusion(survey, 4) is none and exclusion(survey, 5) == :too_long
  expect exclusion(Survey(trains, heard, Criteria { struck_out: Set.of([3]) }), 4) == :too_long
  expect exclusion(Survey(trains, heard, Criteria { struck_out: Set.of([3, 4]) }), 5) is none
}

test "where several reasons apply, the first is given" {
  reasons: List<Exclusion> = [
    :in_doubt,
    :incomplete,
    :mixed,
    :expected_together,
    :too_long,
    :left_out,
  ]
  applying = reasons[each(0..reasons.size)..]
  var trains = List.filled_by(5, at => train_at(at * 1000, kind: "a"))
  var heard = List.filled_by(4, at => event_at(at * 1000, 10, 85))
  heard.push(Event {
    ..event_at(4000, if applying.has(:too_long) { 21 } else { 20 }, 85),
    is_incomplete: applying.has(:incomplete),
    is_mixed: applying.has(:mixed),
  })

  heard.push(event_at(4030, 10, 85))
  trains[4].correction.is_left_out = true
  if applying.has(:expected_together) { trains.push(train_at(4030)) }
  if applying.has(:in_doubt) { trains.push(train_at(4100)) }
  expect exclusion(Survey(trains, heard, Criteria {}), 4) == applying[0]
}
