// Divides all of a record's sound between the trains, their ends and everything else.
part proofs/totals

import ./events { Event, are_apart, are_inside }
import ./level { energy }
import ./record { Reading, Record, Summary }
import ./ticks { Span }

// `ends` is the trains' approach and fading, and `other` is other noises and background.
pub data Totals {
  trains: Summary = Summary {},
  ends: Summary = Summary {},
  other: Summary = Summary {},
}

// `passages` has each event that holds a train, once and in order.
pub fn split(record: Record, passages: [Event]) -> Totals {
  proved require are_apart(passages) and are_inside(passages, record.readings)
  claim is_total(result.trains, readings_in(:trains, record.readings, passages))
  claim is_total(result.ends, readings_in(:ends, record.readings, passages))
  claim is_total(result.other, readings_in(:other, record.readings, passages))

  // A span that ran backward would make `summary` panic.
  claim before Record.summary(_, span) { span.start <= span.end }

  // The harm: no sound is lost or counted twice.
  claim result.trains.count + result.ends.count + result.other.count == record.readings.size
  claim result.trains.energy + result.ends.energy + result.other.energy
    == record.readings.sum(reading => energy(reading.level))

  var totals = Totals {}, done = record.span().start
  for at, passage in passages {
    invariant done == if at == 0 { record.readings[0].tick } else { passages[at - 1].extent.end }
    invariant are_totals_before(totals, record.readings, passages, done)

    (body, extent) = (passage.span, passage.extent)
    approach = record.summary(Span { start: extent.start, end: body.start })
    fading = record.summary(Span { start: body.end, end: extent.end })
    totals = Totals {
      trains: totals.trains.plus(record.summary(body)),
      ends: totals.ends.plus(approach).plus(fading),
      other: totals.other.plus(record.summary(Span { start: done, end: extent.start })),
    }

    proof adds_to(:other, record.readings, passages, done, extent.start)
    proof adds_to(:ends, record.readings, passages, extent.start, body.start)
    proof adds_to(:trains, record.readings, passages, body.start, body.end)
    proof adds_to(:ends, record.readings, passages, body.end, extent.end)
    done = extent.end
  }

  rest = record.summary(Span { start: done, end: record.span().end })
  proof adds_to(:other, record.readings, passages, done, record.span().end)
  proof all_are_before(record, passages, record.span().end)
  Totals { ..totals, other: totals.other.plus(rest) }
}

type Line = trains | ends | other

spec fn line_of(tick: Int, passages: [Event]) -> Line {
  if passages.any(passage => passage.span.start <= tick < passage.span.end) { return :trains }
  if passages.any(passage => passage.extent.start <= tick < passage.extent.end) { return :ends }
  :other
}

spec fn readings_in(line: Line, readings: [Reading], passages: [Event]) -> [Reading] {
  readings.filter(reading => line_of(reading.tick, passages) == line)
}

spec fn is_total(total: Summary, readings: [Reading]) -> Bool {
  total.count == readings.size and total.energy == energy_of(readings)
}

spec fn energy_of(readings: [Reading]) -> Int { readings.sum(reading => energy(reading.level)) }
