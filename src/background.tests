test "the background is the median of five minutes each way" (steps: List<(u8, Level)>) {
  var readings = List<Reading>(), tick = 0
  for (wait, level) in steps {
    tick += 100 * (1 + Int(wait) % 32)  // Readings often fall on the very edge of a window.
    readings.push(Reading { tick, level })
  }

  for at, background in estimate(readings) {
    nearby = readings.filter(other => (other.tick - readings[at].tick).abs() <= 3000)
    expect background == nearby.map(other => other.level).sorted()[(nearby.size - 1) / 2]
  }
}

test "the background follows a step at once, and ignores a train" {
  readings = List.filled_by(20_000, tick => Reading {
    tick,
    level: if 2000 <= tick < 2300 { 9000 } else if tick < 10_000 { 3500 } else { 5500 },
  })

  for tick, background in estimate(readings) {
    expect background == if tick < 10_000 { 3500 } else { 5500 }
  }
}
