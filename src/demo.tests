// The demo knows when each train really passed, so it can judge the whole analysis.
import ./background
import ./comparison
import ./events { Event }
import ./min_peaks { MinPeaks }
import ./recording { Recording }
import ./scenes { train_at_tick }
import ./survey { Criteria, Survey }

test "the trains of a made-up day are found where they really passed" {
  set_time_limit(120s)
  demo = make(1, seed: each(1, 2, 3))
  found = events.find(demo.record, background.estimate(demo.record.readings), 1000)
  survey = Survey(demo.trains, found, Criteria {})
  passages = demo.passed_at.filter_map(tick => tick)

  var compared = 0
  for at, train in survey.trains {
    passed = demo.passed_at[demo.trains.find(train) else panic("it's in the timetable")]
    if comparison.exclusion(survey, at) is none {
      // What's compared holds one train, and no more.
      event = found[survey.outcomes[at].event() else panic("it was heard")]
      expect passages.count(tick => event.span.has(tick)) == 1
      compared += 1
    }

    // Trains that are due a minute apart can change places, which sound alone can't show.
    if survey.trains.count(other => (other.due.tick - train.due.tick).abs() <= minute) > 1 {
      continue
    }

    match survey.outcomes[at] {
      :matched(event) => expect passed is some(tick) and found[event].span.has(tick)
      :missing => expect passed is none
      :shared(_) => panic("{train.name} had the line to itself")
    }
  }

  expect survey.outcomes.any(outcome => outcome is :shared(_))

  // Two of each hour's eight trains are due together, and so are never compared.
  due_alone = survey.trains.size * 6 / 8
  expect compared <= due_alone and compared * 10 >= due_alone * 9
}

// A sound as it was made: when it passed, and its own peak and SEL in dB. `train` is its position
// in the timetable, or none for a lorry or an aircraft.
data Source { train: Int?, at: Int, peak: F64, exposure: F64 }

data HardDay { trains: List<Train>, sources: List<Source>, events: List<Event> }

// The `seconds` and `distance` of `add_passage`.
const lorry = (1.0, 2.0)
const aircraft = (8.0, 9.0)

fn add_source(
  edit powers: [F64],
  train: Int?,
  at: Int,
  peak: F64,
  shape: (F64, F64),
  edit rng: random.Rng,
) -> Source {
  before = powers[at - minute..at + minute].sum()
  add_passage(edit powers, at, peak, shape.0, shape.1, edit rng)
  added = powers[at - minute..at + minute].sum() - before
  Source { train, at, peak, exposure: 10.0 * (added / F64(second)).log10() }
}

// The demo's services, for this many hours. One train in ten is canceled, and one in seven is later
// than the window. Around a third of them there's a lorry or an aircraft that's loud enough for a
// regional, but not for the other types.
fn hard_day(seed: Int, length: Int = 17) -> HardDay {
  var rng = random.new(seed), runs = List<(Int, Service)>()
  for hours in 0..length {
    for service in Service.all {
      for minutes in service.minutes { runs.push((hours * hour + minutes * minute, service)) }
    }
  }

  var powers = background_powers((length + 1) * hour, edit rng)
  var trains = List<Train>(), sources = List<Source>()
  for train, (due, service) in runs.sorted_by(run => run.0) {
    trains.push(train_at_tick(due, "{service.code} {train}", service.kind))
    if rng.chance(0.33) {
      shape = if rng.chance(0.5) { lorry } else { aircraft }
      (at, peak) = (due + rng.between(-2 * minute, 2 * minute), 72.0 + 4.0 * rng.float())
      sources.push(add_source(edit powers, none, at, peak, shape, edit rng))
    }

    if rng.chance(0.1) { continue }
    delay = if rng.chance(0.15) {
      rng.between(2 * minute, 5 * minute)
    } else {
      rng.between(-10 * second, 80 * second)
    }

    peak = service.decibels + 1.2 * rng.normal()
    sources.push(
      add_source(edit powers, train, due + delay, peak, (service.seconds, 0.6), edit rng)
    )
  }

  HardDay { trains, sources, events: events_in(powers) }
}

fn events_in(powers: [F64]) -> List<Event> {
  readings = List.filled_by(powers.size, tick => Reading {
    tick,
    level: level.from_decibels(10.0 * powers[tick].log10()) else panic("it's from 25 to 110 dB"),
  })

  Recording(Record(readings), 1000).events
}

fn HardDay.trains_in(self, event: Event) -> List<Source> {
  @sources.filter(source => source.train is not none and event.span.has(source.at))
}

// The window and a whole aircraft fit in this time.
fn is_near(a: Int, b: Int) -> Bool { (a - b).abs() <= 3 * minute }

test "on a hard day, a train is matched to its own passage, or is missing if it's too late" {
  set_time_limit(120s)
  made = hard_day(each(1..=5))

  // Until the noises are struck out, a regional may take one (README.md).
  strikes_out = each(false, true)
  var struck_out = Set<Size>()
  for at, event in made.events {
    if strikes_out and made.trains_in(event).is_empty() { _ = struck_out.add(at) }
  }

  survey = Survey(made.trains, made.events, Criteria { struck_out })
  var too_late = 0, beside_noise = 0
  for at, train in survey.trains {
    others =
      made.sources.filter(source => source.train != at and is_near(source.at, train.due.tick))
    may_take_noise = train.kind == "Regional" and not strikes_out
    if others.any(other => other.train is not none or may_take_noise) { continue }
    if survey.trains.count(other => is_near(other.due.tick, train.due.tick)) > 1 { continue }

    beside_noise += others.size
    own = made.sources.first_where(source => source.train == at) else {
      expect survey.outcomes[at] == :missing
      continue
    }

    event = made.events.find_where(event => event.span.has(own.at)) else panic("it was heard")
    if own.at - train.due.tick <= 90 * second {
      expect survey.outcomes[at] == :matched(event)
    } else if others.is_empty()
        and survey.trains.all(other => other == train or not is_near(other.due.tick, own.at)) {
      expect survey.outcomes[at] == :missing and survey.noises().has(event)
      too_late += 1
    }
  }

  expect too_late >= 3 and beside_noise >= 10
}

test "on a hard day, what's compared is one train, with that train's own figures" {
  set_time_limit(120s)
  made = hard_day(each(1..=5))
  survey = Survey(made.trains, made.events, Criteria {})
  var alone = 0
  for at, train in survey.trains {
    if comparison.exclusion(survey, at) is not none { continue }

    event = made.events[survey.outcomes[at].event() else panic("it was heard")]
    inside = made.trains_in(event)
    expect inside.size == 1 or (inside.is_empty() and train.kind == "Regional")

    own = inside.first() else continue
    excess = event.exposure() - own.exposure
    others =
      made.sources.filter(source => source != own and event.span.widened(minute).has(source.at))
    if others.is_empty() {
      // A made-up passage flutters by 0.45 dB.
      expect excess.abs() < 0.1 and (level.decibels(event.peak) - own.peak).abs() < 0.5
      alone += 1
    } else if others.all(other => other.peak < own.peak - 12.0) {
      // An event isn't mixed until a quarter of it is in its tails, and that's 1.25 dB. A louder
      // noise isn't in the tails at all, as the next test shows.
      expect -0.1 < excess < 1.25
    }
  }

  expect alone * 3 >= survey.trains.size
}

// In the last case, only its length can keep the event out of the comparison.
test "an aircraft over a train is noticed only if it's a quarter of the event, and 10 dB quieter" {
  (peak, is_mixed, excess) = each((71.0, false, "1.0"), (73.0, true, "1.6"), (75.0, false, "2.3"))
  var rng = random.new(1), powers = List.filled(hour, power_of(40.0))
  train = add_source(edit powers, 0, 30 * minute, 83.0, (Service.regional.seconds, 0.6), edit rng)
  _ = add_source(edit powers, none, 30 * minute + 20 * second, peak, aircraft, edit rng)
  [event] = events_in(powers) else panic("they make one event")
  expect (event.is_mixed, (event.exposure() - train.exposure).to_fixed(1)) == (is_mixed, excess)
}

test "a faint hum doesn't turn the approach of two trains into an event for one of them" {
  var rng = random.new(1), powers = List.filled(hour, power_of(40.0))
  due = 30 * minute
  for tick in due - 100 * second..due { powers[tick] += power_of(46.0) }
  _ = add_source(edit powers, 0, due, 83.0, (Service.regional.seconds, 0.6), edit rng)
  _ = add_source(edit powers, 1, due + second, 92.0, (Service.express.seconds, 0.6), edit rng)

  trains = [train_at_tick(due, "RE"), train_at_tick(due + second, "EX")]
  survey =
    Survey(trains, events_in(powers), Criteria { peak_setting: :fixed(MinPeaks.for_all(7100)) })
  expect survey.outcomes == [:shared(0), :shared(0)] and survey.events.size == 1
}
