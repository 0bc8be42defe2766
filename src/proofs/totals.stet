// The steps of `split`'s proof, which goes through the record one stretch of time after another.
part of totals

// The totals are those of the readings before the tick.
spec fn are_totals_before(
  totals: Totals,
  readings: [Reading],
  passages: [Event],
  tick: Int,
) -> Bool {
  is_total(totals.trains, up_to(tick, readings_in(:trains, readings, passages)))
    and is_total(totals.ends, up_to(tick, readings_in(:ends, readings, passages)))
    and is_total(totals.other, up_to(tick, readings_in(:other, readings, passages)))
    and totals.trains.count + totals.ends.count + totals.other.count == up_to(tick, readings).size
    and totals.trains.energy + totals.ends.energy + totals.other.energy
      == energy_of(up_to(tick, readings))
}

spec fn up_to(tick: Int, readings: [Reading]) -> [Reading] {
  readings.filter(reading => reading.tick < tick)
}

spec fn between(start: Int, end: Int, readings: [Reading]) -> [Reading] {
  readings.filter(reading => start <= reading.tick < end)
}

spec fn grows_by(readings: [Reading], start: Int, end: Int, added: [Reading]) -> Bool {
  up_to(end, readings).size == up_to(start, readings).size + added.size
    and energy_of(up_to(end, readings)) == energy_of(up_to(start, readings)) + energy_of(added)
}

// A stretch of time that's all in one line adds to that line, and to no other.
proof fn adds_to(line: Line, readings: [Reading], passages: [Event], start: Int, end: Int) {
  require start <= end
  require every tick in start..end { line_of(tick, passages) == line }

  spec added = between(start, end, readings)
  claim grows_by(readings, start, end, added)
  claim every each: Line {
    grows_by(
      readings_in(each, readings, passages),
      start,
      end,
      if each == line { added } else { [] },
    )
  } by {
    adds_on(readings_in(each, readings, passages), start, end)
    is_all_in(line, each, readings, passages, start, end)
  }
}

proof fn adds_on(readings: [Reading], start: Int, end: Int) {
  require start <= end
  claim grows_by(readings, start, end, between(start, end, readings))
}

proof fn is_all_in(
  line: Line,
  asked: Line,
  readings: [Reading],
  passages: [Event],
  start: Int,
  end: Int,
) {
  require every tick in start..end { line_of(tick, passages) == line }
  claim between(start, end, readings_in(asked, readings, passages))
    == if asked == line { between(start, end, readings) } else { [] }

  if not readings.is_empty() {
    is_all_in(line, asked, readings[..readings.size - 1], passages, start, end)
  }
}

proof fn all_are_before(record: Record, passages: [Event], end: Int) {
  require record.readings[record.readings.size - 1].tick < end
  claim up_to(end, record.readings) == record.readings
  claim every line: Line {
    up_to(end, readings_in(line, record.readings, passages))
      == readings_in(line, record.readings, passages)
  } by {
    filter_all(readings_in(line, record.readings, passages), reading => reading.tick < end)
  }
}
