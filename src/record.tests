import random

// Some thousands of readings of any level, with gaps.
fn random_record(seed: Int) -> Record {
  var rng = random.new(seed), readings = List<Reading>(), tick = 0
  for _ in 0..rng.between(1, 3000) {
    tick += if rng.chance(0.01) { rng.between(2, 100) } else { 1 }
    readings.push(Reading { tick, level: rng.between(0, 20_000) })
  }

  Record(readings)
}

test "a summary agrees with the textbook formula" (seed: Int, start: u16, length: u16) {
  record = random_record(seed)
  span = Span { start: start % 2000, end: start % 2000 + Int(length) % 4000 }
  levels = record.readings.filter(r => span.start <= r.tick < span.end).map(r => r.level)
  summary = record.summary(span)
  expect summary.count == levels.size and summary.peak == (levels.max() else 0)

  mean = summary.mean() else {
    expect levels.is_empty()
    return
  }

  var power = 0.0
  for each_level in levels { power += F64(10).pow(F64(each_level) / 1000.0) }
  expect (mean - 10.0 * (power / F64(levels.size)).log10()).abs() < 0.000001
}

test "columns of any width add up to the whole record" (seed: Int, width: u8) {
  record = random_record(seed)
  step = 1 + 3 * Int(width)
  var total = Summary {}
  for start in 0..record.span().end by step {
    total = total.plus(record.summary(Span { start, end: start + step }))
  }

  expect total == record.summary(record.span()) and total.count == record.readings.size
}

test "a quiet stretch after a very loud one keeps its own level" {
  record = Record(List.filled_by(2000, tick => Reading {
    tick,
    level: if tick < 1000 { 20_000 } else { 0 },
  }))

  expect record.summary(Span { start: 1000, end: 2000 }).mean() == 0.0
}
