fn is_near(a: F64, b: F64) -> Bool { (a - b).abs() < 0.0001 }

test "every level comes back from its energy, and a louder one has more" {
  for level in 0..=20_000 {
    expect is_near(mean_decibels(energy(level), 1), F64(level) / 100.0)
    expect level == 0 or energy(level) > energy(level - 1)
  }
}

test "40 dB and 80 dB average to 77 dB, and not to 60" {
  expect is_near(mean_decibels(energy(4000) + energy(8000), 2), 76.9901)
}

test "ten seconds at 80 dB are an exposure of 90 dB" {
  expect is_near(exposure_decibels(energy(8000) * 100), 90.0)
}

test "a level is from 0 to 200 dB" {
  expect from_decibels(61.256) == 6126 and from_decibels(200.0) == 20_000
  expect from_decibels(each(-0.01, 200.01, F64.infinity(), 1e300)) is none
}
