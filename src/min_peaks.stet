// The quietest peak that each type of train may have.
import ./level { Level }

// How far below its usual peak a train can be. That allows for the far track and half the speed.
const peak_allowance = 1200

// A type of train has a usual peak of its own once it has this many peaks.
const enough_peaks = 5

// A type that isn't in `by_kind` has the lowest limit.
pub type MinPeaks { pub readonly lowest: Level, by_kind: Map<Text, Level> }
  claim every _, limit in @by_kind { limit >= @lowest }

pub fn MinPeaks.for_all(limit: Level) -> MinPeaks {
  claim result.lowest == limit and every kind: Text { result.of(kind) == limit }

  MinPeaks { lowest: limit, by_kind: Map() }
}

// Works the limits out from the peaks that were heard for each type. A type with too few of them
// may be as quiet as any, or a rare, slow service would never be heard.
pub fn MinPeaks.usual(peaks_by_kind: Map<Text, List<Level>>) -> MinPeaks {
  all_peaks = peaks_by_kind.values().join([])
  if all_peaks.is_empty() { return MinPeaks.for_all(0) }

  var lowest = limit_under(all_peaks), by_kind = Map<Text, Level>()
  for kind, peaks in peaks_by_kind {
    if peaks.size < enough_peaks { continue }
    limit = limit_under(peaks)
    by_kind[kind] = limit
    lowest = min(lowest, limit)
  }

  MinPeaks { lowest, by_kind }
}

fn limit_under(peaks: [Level]) -> Level {
  median = peaks.sorted()[peaks.size / 2]
  max(median - peak_allowance, 0)
}

pub fn MinPeaks.of(self, kind: Str) -> Level {
  claim result >= @lowest

  @by_kind.get(kind) else @lowest
}

// Moves every limit, or returns none if one of them would no longer be a level.
pub fn MinPeaks.moved_by(self, change: Int) -> MinPeaks? {
  claim if result is some(moved) {
    every kind: Text { moved.of(kind) == @of(kind) + change }
  }

  lowest = try Level.of(@lowest + change)
  var by_kind = Map<Text, Level>()
  for kind, limit in @by_kind { by_kind[kind] = try Level.of(limit + change) }
  MinPeaks { lowest, by_kind }
}
