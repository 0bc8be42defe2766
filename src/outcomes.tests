import ./ticks { Span }

// All times are in seconds. Each event lasts ten, and the window is ninety.
fn outcomes_of(times: [Int], starts: [Int]) -> List<Outcome> {
  spans = starts.map(start => Span { start: start * 10, end: start * 10 + 100 })
  trains = times.map(time => Expected { at: time * 10, min_peak: 8000 })
  decide(trains, spans.map(span => Sound { span, peak: 9000, could_be_train: true }), 900)
}

test "two or three trains that are due in one event share it" {
  expect outcomes_of([100, 105, 400], [100, 400]) == [:shared(0), :shared(0), :matched(1)]
  expect outcomes_of([95, 100, 100], [100]) == [:shared(0), :shared(0), :shared(0)]
}

test "two trains that are due together and both late share their event" {
  expect outcomes_of([100, 110], [170]) == [:shared(0), :shared(0)]
}

test "two trains that are due together but heard apart are both matched" {
  expect outcomes_of([100, 100], [100, 140]) == [:matched(0), :matched(1)]
}

test "a train that's due over half a minute from its neighbor and its event is missing" {
  expect outcomes_of([69, 100], [100]) == [:missing, :matched(0)]
  expect outcomes_of([70, 100], [100]) == [:shared(0), :shared(0)]
}

test "a train that's itself left over isn't a neighbor" {
  expect outcomes_of([605, 638, 643], [600]) == [:shared(0), :shared(0), :missing]
  expect outcomes_of([638, 643], [600]) == [:shared(0), :shared(0)]
}

test "a train between two events shares the nearer" {
  expect outcomes_of([100, 115, 140], [100, 140]) == [:shared(0), :shared(0), :matched(1)]
  expect outcomes_of([100, 135, 140], [100, 140]) == [:matched(0), :shared(1), :shared(1)]
}

test "with no events, every train is missing" {
  expect outcomes_of([0, 0], []) == [:missing, :missing]
}

test "a train that's due during an event that could be one is never missing" (
  waits: List<u8>,
  gaps: List<u8>,
) {
  var times = List<Int>(), starts = List<Int>()
  for wait in waits { times.push((times.last() else 0) + wait % 64) }
  for gap in gaps { starts.push((starts.last() else -10) + 10 + gap) }
  for train, outcome in outcomes_of(times, starts) {
    if starts.any(start => start <= times[train] < start + 10) { expect outcome is not :missing }
  }
}
