import random
import ./background
import ./scenes { record_of, record_with }

fn events_in(steps: [(Int, Int)]) -> List<Event> {
  record = record_of(steps)
  find(record, background.estimate(record.readings), 1000)
}

// The start and end of each event, in seconds.
fn spans_in(steps: [(Int, Int)]) -> List<(Int, Int)> {
  events_in(steps).map(event => (event.span.start / 10, event.span.end / 10))
}

test "an event has its peak and its total energy" {
  [event] = events_in([(100, 40), (9, 80), (1, 90), (1, 80), (100, 40)]) else panic("one event")
  expect event.span == Span { start: 1000, end: 1110 } and event.background == 4000
  expect event.peak == 9000 and event.peak_at == 1090
  expect event.exposure().to_fixed(2) == "93.01"
  expect not event.is_incomplete and not event.is_mixed
}

test "an event has to rise 10 dB above the background of its time" {
  expect spans_in([(100, 40), (5, 49), (100, 40), (5, 50), (100, 40)]) == [(205, 210)]
  expect spans_in([(400, 35), (5, 52), (400, 35), (400, 55), (5, 60), (400, 55)]) == [(400, 405)]
}

test "a short pause doesn't end an event, and a longer one does" {
  expect spans_in([(100, 40), (5, 80), (2, 40), (5, 80), (100, 40)]) == [(100, 112)]
  expect spans_in([(100, 40), (5, 80), (3, 40), (5, 80), (100, 40)]) == [(100, 105), (108, 113)]
}

test "a noise just after a train is its own event, if there's a valley between them" {
  expect spans_in([(100, 40), (5, 90), (4, 60), (5, 75), (100, 40)]) == [(100, 105), (106, 114)]
  expect spans_in([(100, 40), (5, 90), (4, 66), (5, 75), (100, 40)]) == [(100, 114)]
}

test "a long noise around a train is cut off it" {
  expect spans_in([(400, 40), (70, 62), (5, 90), (70, 62), (400, 40)])
    == [(400, 470), (470, 475), (475, 545)]
  expect spans_in([(400, 40), (20, 62), (5, 90), (20, 62), (400, 40)]) == [(420, 425)]
}

test "an event's extent takes in each end that has no event in it" {
  steps = [(400, 40), (20, 62), (5, 90), (70, 68), (10, 46), (400, 40)]
  expect events_in(steps).map(event => (event.extent.start / 10, event.extent.end / 10))
    == [(400, 425), (425, 505)]
}

test "a noise that's too loud to cut off makes the event mixed" {
  expect events_in([(400, 40), (80, 76), (5, 90), (400, 40)]).map(e => e.is_mixed) == [true]
}

test "an event that meets a gap or an end of the log is incomplete" {
  steps = [(5, 80), (100, 40), (5, 80), (1, 0), (5, 80), (100, 40), (5, 80), (60, 0), (100, 40)]
  expect events_in(steps).map(event => event.is_incomplete) == [true, true, true]
}

test "events are in order, apart, and true to the readings" (steps: List<(u8, u8)>) {
  lengths = [1, 2, 3, 7, 65]
  record = record_of(
    [(1, 40)] + steps.first_items(12).map(step => (lengths[step.0 % 5], Int(step.1) % 11 * 11))
  )

  backgrounds = background.estimate(record.readings)
  var free_from = 0
  for event in find(record, backgrounds, 1000) {
    expect free_from <= event.extent.start <= event.span.start and event.span.has(event.peak_at)
    expect event.span.end <= event.extent.end <= record.span().end
    free_from = event.extent.end
    inside = record.readings.filter(reading => event.span.has(reading.tick))
    expect event.peak == inside.map(reading => reading.level).max()
    expect event.energy == inside.sum(reading => level.energy(reading.level))
    expect event.peak >= event.background + 1000
  }
}

// The start and end of each event, in seconds, if these sounds are heard over 40 dB.
fn spans_of(sounds: [(Int, Int, Level)]) -> List<(Int, Int)> {
  record = record_with(300, 4000, sounds)
  found = find(record, background.estimate(record.readings), 1000)
  found.map(event => (event.span.start / 10, event.span.end / 10))
}

test "each limit on an event's level holds to a hundredth of a decibel" {
  // The rise, and then half of it.
  expect spans_of([(100, 5, 5000)]) == [(100, 105)] and spans_of([(100, 5, 4999)]).is_empty()
  expect spans_of([(95, 5, 4499), (100, 5, 6000), (105, 5, 4500)]) == [(100, 110)]

  // The ends are cut off 20 dB down.
  expect spans_of([(95, 5, 6999), (100, 5, 9000), (105, 5, 7000)]) == [(100, 110)]
  expect spans_of([(95, 5, 7000), (100, 5, 9000), (105, 5, 6999)]) == [(95, 105)]

  // A valley is 10 dB deep.
  expect spans_of([(100, 5, 9000), (105, 5, 7500), (110, 5, 8500)]).size == 2
  expect spans_of([(100, 5, 9000), (105, 5, 7501), (110, 5, 8500)]).size == 1
}

test "a gap of 2 s doesn't end an event, and one of 2.1 s does" {
  (gap, count) = each((20, 1), (21, 2))
  whole = record_with(300, 4000, [(100, 10, 8000)])
  record = Record(whole.readings.filter(reading => not 1040 <= reading.tick < 1040 + gap))
  expect find(record, background.estimate(record.readings), 1000).size == count
}

test "an event's background is the one at its peak" {
  record = record_of([(100, 40), (5, 80), (1, 90), (100, 40)])
  rising = List.filled_by(record.readings.size, at => Level(4000 + at))
  expect find(record, rising, 1000).map(event => event.background) == [5050]
}

// A train that's steady for 5 s, and comes and goes by `slope` dB in each second.
data Passage { at: Int, decibels: F64, slope: F64 }

fn Passage.decibels_at(self, tick: Int) -> F64 {
  @decibels - @slope * F64(max((tick - @at).abs() - 25, 0)) / 10.0
}

// Twenty minutes with these trains, and a steady noise that has a span and a level in dB. Each
// reading flutters by up to half a decibel.
fn events_among(
  passages: [Passage],
  noise: (Span, F64),
  background_decibels: F64,
  edit rng: random.Rng,
) -> List<Event> {
  var readings = List<Reading>()
  for tick in 0..20 * ticks.minute {
    var sources = passages.map(passage => passage.decibels_at(tick)) + [background_decibels]
    if noise.0.has(tick) { sources.push(noise.1) }
    power = sources.sum(decibels => F64(10).pow(decibels / 10.0))
    heard = level.from_decibels(10.0 * power.log10() + rng.float() - 0.5)
    readings.push(Reading { tick, level: heard else panic("it's from 24 to 100 dB") })
  }

  find(Record(readings), background.estimate(readings), 1000)
}

test "every event has a source of its own, however slowly the trains come and go" (seed: Int) {
  set_time_limit(120s)
  var rng = random.new(seed)
  quiet = F64(rng.between(25, 45))
  slope = [0.3, 0.4, 0.6, 1.0, 3.0][rng.below(5)]
  first = Passage { at: 8 * ticks.minute, decibels: F64(rng.between(88, 95)), slope }
  second = Passage { ..first, at: first.at + rng.between(150, 300) * ticks.second }
  passages = [first, second].first_items(rng.between(1, 2))

  // It ends or starts as the first train passes, and is from unheard to 25 dB under that.
  length = rng.between(0, 140) * ticks.second
  start = if rng.chance(0.5) { first.at - length } else { first.at }
  noise = (Span { start, end: start + length }, F64(rng.between(20, 63)))

  found = events_among(passages, noise, quiet, edit rng)
  for passage in passages { expect found.any(event => event.span.has(passage.at)) }
  for event in found {
    if passages.any(passage => event.span.has(passage.at)) { continue }

    // A train's fading may add to the noise's peak, but it can't be the most of it.
    expect event.span.overlaps(noise.0) and level.decibels(event.peak) < noise.1 + 4.0
  }

  // A noise that stands clear of the background and outlasts the fading is still found.
  if passages.size == 1
      and slope >= 1.0
      and length >= 100 * ticks.second
      and noise.1 >= quiet + 12.0 {
    expect found.any(event => not event.span.has(first.at))
  }
}

test "an end holds another event only from where it goes 20 s without falling 1 dB" {
  // After the train, the sound falls by a step from 62 dB every so often, for 2 min.
  (seconds, fall, count) = each((18, 100, 1), (20, 100, 2), (18, 99, 2))
  steps =
    List.filled_by(120 / seconds, at => (110 + at * seconds, seconds, Level(6200 - at * fall)))
  record = record_with(900, 4000, [(100, 10, 9000)] + steps)
  expect find(record, background.estimate(record.readings), 1000).size == count
}
