// Divides all of a record's sound between the trains, their ends and everything else.
import ./events { Event }
import ./level { energy }
import ./record { Reading, Record, Summary }
import ./ticks { Span }

// `ends` is the trains' approach and fading, and `other` is other noises and background.
pub data Totals {
  trains: Summary = Summary {},
  ends: Summary = Summary {},
  other: Summary = Summary {},
}

// `passages` has each event that holds a train, once and in order. It panics if they overlap.
pub fn split(record: Record, passages: [Event]) -> Totals {
  claim result.trains.count + result.ends.count + result.other.count == record.readings.size
  claim result.trains.energy + result.ends.energy + result.other.energy
    == record.readings.sum(reading => energy(reading.level))

  var totals = Totals {}, done = record.span().start
  for passage in passages {
    invariant record.span().start <= done
    invariant totals.trains.count + totals.ends.count + totals.other.count
      == count_before(record.readings, done)
    invariant totals.trains.energy + totals.ends.energy + totals.other.energy
      == energy_before(record.readings, done)

    (body, extent) = (passage.span, passage.extent)
    approach = record.summary(Span { start: extent.start, end: body.start })
    fading = record.summary(Span { start: body.end, end: extent.end })
    totals = Totals {
      trains: totals.trains.plus(record.summary(body)),
      ends: totals.ends.plus(approach).plus(fading),
      other: totals.other.plus(record.summary(Span { start: done, end: extent.start })),
    }

    proof adds_on(record.readings, done, extent.start)
    proof adds_on(record.readings, extent.start, body.start)
    proof adds_on(record.readings, body.start, body.end)
    proof adds_on(record.readings, body.end, extent.end)
    done = extent.end
  }

  rest = record.summary(Span { start: done, end: record.span().end })
  proof adds_on(record.readings, done, record.span().end)
  Totals { ..totals, other: totals.other.plus(rest) }
}

spec fn count_before(readings: [Reading], tick: Int) -> Int {
  readings.count(reading => reading.tick < tick)
}

spec fn energy_before(readings: [Reading], tick: Int) -> Int {
  readings.filter(reading => reading.tick < tick).sum(reading => energy(reading.level))
}

proof fn adds_on(readings: [Reading], start: Int, end: Int) {
  require start <= end

  spec between = readings.filter(reading => start <= reading.tick < end)
  claim count_before(readings, end) == count_before(readings, start) + between.size
  claim energy_before(readings, end)
    == energy_before(readings, start) + between.sum(reading => energy(reading.level))
}
