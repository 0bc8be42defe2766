// Finds the events in a record: the sounds that rise above the background.
import ./level { Level }
import ./record { Reading, Record }
import ./ticks { Span }

// A dip or a gap this short doesn't end an event.
const longest_pause = 2 * ticks.second

// A sound that falls this far and rises this far again is two events.
const valley_depth = 1000

// An event ends this far below its peak. That keeps nearly all of a train's energy, and leaves out
// a quieter noise that goes on around it.
const event_depth = 2000

// What's cut off an event can hold another event only if it lasts this long.
const shortest_remainder = ticks.minute

// A sound has stopped fading once it goes this long without falling this much further.
const longest_stall = 20 * ticks.second
const least_fall = 100

pub data Event {
  span: Span,
  // The span with the ends that were cut off it, apart from an end that has another event in it.
  extent: Span,
  peak: Level,
  peak_at: Int,
  background: Level,  // at the peak
  energy: i128,
  // Readings are missing in it or next to it, so its figures may be too low.
  is_incomplete: Bool,
  // Over a quarter of its energy is in its tails, before and after it's within 10 dB of its peak.
  // A lone passage has a sixth at most, so another noise is mixed in.
  is_mixed: Bool,
}

// The sound exposure level (SEL) in dB.
pub fn Event.exposure(self) -> F64 { level.exposure_decibels(@energy) }

// The same event, this many ticks later.
pub fn Event.shifted(self, shift: Int) -> Event {
  Event {
    ..self,
    span: @span.shifted(shift),
    extent: @extent.shifted(shift),
    peak_at: @peak_at + shift,
  }
}

// The two differ only in their times, which are all this many ticks later.
pub spec fn is_shifted(event: Event, logged: Event, shift: Int) -> Bool {
  logged == Event { ..event, span: logged.span, extent: logged.extent, peak_at: logged.peak_at }
    and event.peak_at == logged.peak_at + shift
    and event.span.start == logged.span.start + shift
    and event.span.end == logged.span.end + shift
    and event.extent.start == logged.extent.start + shift
    and event.extent.end == logged.extent.end + shift
}

// The event's figures are those of the readings that were taken during it.
pub spec fn is_true_to(event: Event, readings: [Reading]) -> Bool {
  (start, end) = (event.span.start, event.span.end)
  inside = readings.filter(reading => start <= reading.tick < end)
  with_edges = readings.filter(reading => start - 1 <= reading.tick < end + 1)
  event.energy == inside.sum(reading => level.energy(reading.level))
    and readings.all(reading => if start <= reading.tick < end { reading.level <= event.peak })
    and readings.any(reading => reading.tick == event.peak_at and reading.level == event.peak)
    and start <= event.peak_at < end
    and event.is_incomplete == (with_edges.size < end - start + 2)
}

// Each event is inside its extent, and each extent ends before any later one starts.
pub spec fn are_apart(events: [Event]) -> Bool {
  events.all(event => event.extent.start <= event.span.start < event.span.end <= event.extent.end)
    and every later in 0..events.size {
      every earlier in 0..later { events[earlier].extent.end <= events[later].extent.start }
    }
}

// No event or end reaches past the first or the last of the readings.
pub spec fn are_inside(events: [Event], readings: [Reading]) -> Bool {
  if readings.is_empty() { return events.is_empty() }
  (first, last) = (readings[0].tick, readings[readings.size - 1].tick)
  events.all(event => first <= event.extent.start and event.extent.end <= last + 1)
}

// Positions in the record's readings, from `from` up to `to`.
data Part { from: Int, to: Int }

spec fn is_part_of(part: Part, readings: [Reading]) -> Bool {
  0 <= part.from < part.to <= readings.size
}

// Returns the events in order of time. Each one's peak is at least `rise` above the background.
pub fn find(record: Record, backgrounds: [Level], rise: Level) -> List<Event> {
  require backgrounds.size == record.readings.size
  claim every event in result { is_true_to(event, record.readings) }
  claim every event in result { event.peak >= event.background + rise }
  claim are_apart(result) and are_inside(result, record.readings)

  readings = record.readings
  stretches = raised_stretches(readings, backgrounds, rise / 2)
  var events = List<Event>()
  spec var done = 0  // The readings before this position have been searched.
  for stretch in stretches {
    // Each stretch starts after all that has been searched, so its events come after the others.
    invariant 0 <= done <= readings.size and are_apart(events)

    humps = split_at_valleys(readings, stretch)
    for hump_at, hump in humps {
      invariant if hump_at == 0 { done <= stretch.from } else { done == humps[hump_at - 1].to }
      invariant are_inside(events, readings[..done])

      events += events_of(record, backgrounds, rise, hump)
      spec done = hump.to
    }

    spec done = stretch.to
  }

  events
}

fn raised_stretches(readings: [Reading], backgrounds: [Level], margin: Int) -> List<Part> {
  claim every stretch in result { is_part_of(stretch, readings) }
  claim every at in 1..result.size { result[at - 1].to <= result[at].from }

  var stretches = List<Part>()
  for at, reading in readings {
    if reading.level < backgrounds[at] + margin { continue }

    if edit stretches.last() is some(latest)
        and reading.tick - readings[latest.to - 1].tick - 1 <= longest_pause {
      latest.to = at + 1
    } else {
      stretches.push(Part { from: at, to: at + 1 })
    }
  }

  stretches
}

fn split_at_valleys(readings: [Reading], stretch: Part) -> List<Part> {
  proved require is_part_of(stretch, readings)
  claim every hump in result { stretch.from <= hump.from < hump.to <= stretch.to }
  claim every at in 1..result.size { result[at - 1].to == result[at].from }

  var humps = List<Part>(), from = stretch.from, top = 0, bottom = 0, bottom_at = stretch.from
  for at in stretch.from..stretch.to {
    invariant stretch.from <= from <= at and from < stretch.to
    invariant if bottom < top { from < bottom_at < at }

    height = outline_at(readings, stretch, at)
    is_past_valley = min(top, height) - bottom >= valley_depth
    if is_past_valley {
      humps.push(Part { from, to: bottom_at })
      from = bottom_at
    }

    if is_past_valley or height > top { (top, bottom) = (height, height) }
    if height < bottom { (bottom, bottom_at) = (height, at) }
  }

  humps + [Part { from, to: stretch.to }]
}

// The outline of the sound, with its pauses filled in.
fn outline_at(readings: [Reading], stretch: Part, at: Int) -> Level {
  proved require is_part_of(stretch, readings) and stretch.from <= at < stretch.to

  from = max(at - longest_pause / 2, stretch.from)
  to = min(at + longest_pause / 2 + 1, stretch.to)
  readings[loudest_in(readings, Part { from, to })].level
}

fn loudest_in(readings: [Reading], part: Part) -> Int {
  proved require is_part_of(part, readings)
  claim part.from <= result < part.to
  claim every at in part.from..part.to { readings[at].level <= readings[result].level }

  var loudest = part.from
  for at in part.from..part.to {
    if readings[at].level > readings[loudest].level { loudest = at }
  }

  loudest
}

// From the first to the last reading that's within `depth` of the part's loudest.
fn top_of(readings: [Reading], part: Part, depth: Int) -> Part {
  proved require is_part_of(part, readings) and depth >= 0
  claim part.from <= result.from <= loudest_in(readings, part) < result.to <= part.to

  floor = readings[loudest_in(readings, part)].level - depth
  var from = part.from, to = part.to
  while readings[from].level < floor { from += 1 }
  while readings[to - 1].level < floor { to -= 1 }
  Part { from, to }
}

fn span_of(readings: [Reading], part: Part) -> Span {
  Span { start: readings[part.from].tick, end: readings[part.to - 1].tick + 1 }
}

// Each level of recursion is 20 dB quieter than the last, so there are ten at most.
fn events_of(record: Record, backgrounds: [Level], rise: Level, hump: Part) -> List<Event> {
  proved require is_part_of(hump, record.readings)
  claim every event in result { is_true_to(event, record.readings) }
  claim every event in result { event.peak >= event.background + rise }
  claim are_apart(result) and are_inside(result, record.readings[hump.from..hump.to])

  readings = record.readings
  loudest = loudest_in(readings, hump)
  if readings[loudest].level < backgrounds[loudest] + rise { return [] }

  body = top_of(readings, hump, event_depth)
  before = beyond_slope(readings, Part { from: hump.from, to: body.from }, :approach)
  after = beyond_slope(readings, Part { from: body.to, to: hump.to }, :fading)
  earlier = if before is some(part) { events_of(record, backgrounds, rise, part) } else { [] }
  later = if after is some(part) { events_of(record, backgrounds, rise, part) } else { [] }
  extent = Part {
    from: if earlier.is_empty() { hump.from } else { body.from },
    to: if later.is_empty() { hump.to } else { body.to },
  }

  earlier + [measure(record, body, extent, readings[loudest], backgrounds[loudest])] + later
}

type Side = approach | fading

// The part of an event's end in which another event may be, if there's any. It leaves out the slope
// that falls away from the event, since that's the event's own sound.
fn beyond_slope(readings: [Reading], end: Part, side: Side) -> Part? {
  proved require 0 <= end.from <= end.to <= readings.size
  claim if result is some(part) { end.from <= part.from < part.to <= end.to }

  if end.from == end.to or span_of(readings, end).length() < shortest_remainder { return none }

  var foot = if side is :approach { end.to - 1 } else { end.from }
  for step in 0..end.to - end.from {
    at = if side is :approach { end.to - 1 - step } else { end.from + step }
    if outline_at(readings, end, foot) - outline_at(readings, end, at) >= least_fall { foot = at }

    if (readings[at].tick - readings[foot].tick).abs() >= longest_stall {
      return if side is :approach {
        Part { ..end, to: foot + 1 }
      } else {
        Part { ..end, from: foot }
      }
    }
  }

  none
}

fn measure(record: Record, body: Part, extent: Part, peak: Reading, background: Level) -> Event {
  proved require is_part_of(body, record.readings)
  proved require any at in body.from..body.to { record.readings[at] == peak }
  proved require every at in body.from..body.to { record.readings[at].level <= peak.level }
  claim is_true_to(result, record.readings)

  span = span_of(record.readings, body)
  energy = record.summary(span).energy
  core = span_of(record.readings, top_of(record.readings, body, 1000))
  with_edges = span.widened(1)
  Event {
    span,
    extent: span_of(record.readings, extent),
    peak: peak.level,
    peak_at: peak.tick,
    background,
    energy,
    is_incomplete: record.summary(with_edges).count < with_edges.length(),
    is_mixed: energy - record.summary(core).energy > energy / 4,
  }
}
