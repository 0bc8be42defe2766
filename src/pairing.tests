fn sounds_at(starts: [Int]) -> List<Sound> {
  starts.map(start => Sound {
    span: Span { start, end: start + 10 },
    peak: 9000,
    could_be_train: true,
  })
}

fn paired(times: [Int], starts: [Int]) -> List<(Int, Int)> {
  trains = times.map(time => Expected { at: time, min_peak: 8000 })
  pair_up(trains, sounds_at(starts), 90).map(pair => (Int(pair.train), Int(pair.sound)))
}

test "a late train keeps its sound, though that's nearer to the next train's time" {
  expect paired([0, 70], [60, 140]) == [(0, 0), (1, 1)]
}

test "a train that didn't run doesn't shift the others" {
  expect paired([0, 80, 160], [0, 160]) == [(0, 0), (2, 1)]
}

test "the window reaches both ways from the ends of a sound" {
  expect [9, 10, 199, 200].map(time => paired([time], [100]).size) == [0, 1, 1, 0]
}

test "there may be no trains, or no sounds" {
  expect paired([], [0]).is_empty() and paired([0], []).is_empty()
}

fn gap_between(time: Int, span: Span) -> Int {
  max(max(span.start - time, time - (span.end - 1)), 0)
}

// Tries every way to pair in order. Returns the most pairs, and minus their least total distance.
fn best_score(trains: [Expected], sounds: [Sound], window: Int) -> (Int, Int) {
  train = trains.first() else return (0, 0)
  var best = best_score(trains[1..], sounds, window)
  for at, sound in sounds {
    gap = gap_between(train.at, sound.span)
    if not sound.could_be_train or sound.peak < train.min_peak or gap > window { continue }
    (count, closeness) = best_score(trains[1..], sounds[at + 1..], window)
    if (count + 1, closeness - gap) > best { best = (count + 1, closeness - gap) }
  }

  best
}

test "no other pairing is better" (
  runs: List<(u8, u8)>,
  shapes: List<(u8, u8, u8, Bool)>,
  width: u8,
) {
  var trains = List<Expected>(), sounds = List<Sound>()
  for (wait, limit) in runs.first_items(6) {
    trains.push(Expected { at: (trains.last()?.at else 0) + wait % 16, min_peak: limit % 3 })
  }

  for (wait, length, loudness, is_noise) in shapes.first_items(7) {
    start = (sounds.last()?.span.end else 0) + wait % 12
    sounds.push(Sound {
      span: Span { start, end: start + 1 + length % 4 },
      peak: 2 - loudness % 3,
      could_be_train: not is_noise,
    })
  }

  window = Int(width) % 20
  pairs = pair_up(trains, sounds, window)
  distance = pairs.sum(pair => gap_between(trains[pair.train].at, sounds[pair.sound].span))
  expect (pairs.size, -distance) == best_score(trains, sounds, window)
}
