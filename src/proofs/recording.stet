// The steps of `shift_by`'s proof: each stretch of time takes its sound with it.
part of recording

spec fn between(start: Int, end: Int, readings: [Reading]) -> [Reading] {
  readings.filter(reading => start <= reading.tick < end)
}

spec fn energy_of(readings: [Reading]) -> Int { readings.sum(reading => energy(reading.level)) }

proof fn sound_moves_along(
  readings: [Reading],
  logged: [Reading],
  shift: Int,
  start: Int,
  end: Int,
) {
  require are_shifted(readings, logged, shift)

  spec before = between(start, end, logged)
  spec after = between(start + shift, end + shift, readings)
  claim after.size == before.size and energy_of(after) == energy_of(before)

  if not logged.is_empty() {
    sound_moves_along(readings[..readings.size - 1], logged[..logged.size - 1], shift, start, end)
    last_adds_its_own(logged, start, end)
    last_adds_its_own(readings, start + shift, end + shift)
  }
}

proof fn last_adds_its_own(readings: [Reading], start: Int, end: Int) {
  require readings.size > 0

  spec last = readings[readings.size - 1]
  spec added = if start <= last.tick < end { energy(last.level) } else { 0 }
  claim energy_of(between(start, end, readings))
    == energy_of(between(start, end, readings[..readings.size - 1])) + added
}

proof fn event_stays_true(
  event: Event,
  found: Event,
  readings: [Reading],
  logged: [Reading],
  shift: Int,
) {
  require is_shifted(event, found, shift) and are_shifted(readings, logged, shift)
  require is_true_to(found, logged)
  claim is_true_to(event, readings)

  sound_moves_along(readings, logged, shift, found.span.start, found.span.end)
  sound_moves_along(readings, logged, shift, found.span.start - 1, found.span.end + 1)
}
