import random
import ./app { App }
import ./recording { Recording }
import ./scenes { record_of, train_at }
import ./screens { app_of, comparison_of, rows_of, screen_of }
import ./timetable { Train }

// Twenty minutes at 35 dB, with 10 s at 70 dB, 10 s at 92 dB from 600 s, and then 70 dB again.
fn fading_app(fading_seconds: Int = 10, trains: [Train] = [train_at(600)]) -> App {
  app_of([(590, 35), (10, 70), (10, 92), (fading_seconds, 70), (590 - fading_seconds, 35)], trains)
}

type Source = train | end | other

// A steady sound, and the line under "All sound" that it belongs in.
data Step { seconds: Int, decibels: Int, source: Source }

// The sound just before or after a passage. If it's long and loud enough, it's a noise of its own.
fn random_end(edit rng: random.Rng, has_train: Bool) -> Step {
  seconds = [0, 3, 20, 59, 60, 70][rng.below(6)]
  decibels = [40, 44, 45, 60, 70][rng.below(5)]
  is_event = seconds >= 60 and decibels >= 45
  Step { seconds, decibels, source: if has_train and not is_event { :end } else { :other } }
}

test "each reading is in one line, whichever events are trains" (
  steps: List<(u8, u8)>,
  choices: u16,
) {
  lengths = [1, 2, 3, 7, 65]
  record = record_of(
    [(1, 40)] + steps.first_items(12).map(step => (lengths[step.0 % 5], Int(step.1) % 11 * 11))
  )

  var passages = List<Event>()
  for at, event in Recording(record, 1000).events {
    if (choices >> (at % 16)) % 2 == 0 { passages.push(event) }
  }

  var expected = Totals {}
  for reading in record.readings {
    edit line = if passages.any(event => event.span.has(reading.tick)) {
      expected.trains
    } else if passages.any(event => event.extent.has(reading.tick)) {
      expected.ends
    } else {
      expected.other
    }

    line = line.plus(Summary { count: 1, energy: energy(reading.level), peak: reading.level })
  }

  expect split(record, passages) == expected
  expect expected.trains.energy == passages.sum(event => event.energy)
}

test "each sound counts in the line of what made it" (seed: Int) {
  set_time_limit(120s)
  quiet = Step { seconds: 400, decibels: 35, source: :other }
  var rng = random.new(seed), steps: List<Step> = [quiet], trains = List<Train>()
  for _ in 0..rng.between(1, 3) {
    train_count = rng.below(3)
    steps.push(random_end(edit rng, train_count > 0))
    for _ in 0..train_count { trains.push(train_at(steps.sum(step => step.seconds))) }
    source = if train_count > 0 { Source.train } else { :other }
    steps.push(Step { seconds: rng.between(3, 30), decibels: rng.between(91, 95), source })
    steps += [random_end(edit rng, train_count > 0), quiet]
  }

  rows = rows_of(screen_of(app_of(steps.map(step => (step.seconds, step.decibels)), trains), "4"))
  for (source, title) in [
    (Source.other, "Other noises and background"),
    (Source.end, "Trains' approach and fading"),
    (Source.train, "Trains, matched or shared"),
  ] {
    var power = 0.0
    for step in steps {
      if step.source == source {
        power += F64(step.seconds) * F64(10).pow(F64(step.decibels) / 10.0)
      }
    }

    mean = 10.0 * (power / F64(steps.sum(step => step.seconds))).log10()
    expected = if power == 0.0 { "{title} none" } else { "{title} {mean.to_fixed(1)} dB" }
    expect rows.first_where(row => row.starts_with(title)) == expected
  }
}

test "a train's approach and fading aren't counted as background" {
  app = fading_app(trains: [train_at(600), train_at(605)].first_items(each(1, 2)))
  expect comparison_of(app).totals() == [
    "All sound 71.3 dB",
    "Trains, matched or shared 71.2 dB",
    "Trains' approach and fading 52.2 dB",
    "Other noises and background 34.9 dB",
  ]

  expect screen_of(app, "2").contains("Peak 92.0 dB at 00:10:00.0  SEL 102.0 dB in 10 s")
  expect app.navigator.analysis.findings.noises.is_empty()
}

test "an event that's struck out takes its ends with it" {
  expect comparison_of(fading_app(), "2x").totals() == [
    "All sound 71.3 dB",
    "Trains, matched or shared none",
    "Trains' approach and fading none",
    "Other noises and background 71.3 dB",
  ]
}

test "an end that's a noise of its own isn't fading" {
  expect comparison_of(fading_app(70)).totals() == [
    "All sound 71.4 dB",
    "Trains, matched or shared 71.2 dB",
    "Trains' approach and fading 49.2 dB",
    "Other noises and background 57.7 dB",
  ]
}
