// The quietest peak that each type of train may have.
import ./level { Level }

// How far below its usual peak a train can be. That allows for the far track and half the speed.
const peak_allowance = 1200

// A type of train has a usual peak of its own once it has this many peaks.
const enough_peaks = 5

// A type that isn't in `by_kind` has the lowest limit.
pub type MinPeaks { pub readonly lowest: Level, by_kind: Map<Text, Level> }
  claim every _, limit in @by_kind { limit >= @lowest }

pub fn MinPeaks.for_all(limit: Level) -> MinPeaks {
  claim result.lowest == limit and every kind: Text { result.of(kind) == limit }

  MinPeaks { lowest: limit, by_kind: Map() }
}

// Works the limits out from the peaks that were heard for each type. A type with too few of them
// may be as quiet as any, or a rare, slow service would never be heard.
pub fn MinPeaks.usual(peaks_by_kind: Map<Text, List<Level>>) -> MinPeaks {
  claim are_usual(result, peaks_by_kind)

  // A caller's claim can only use `are_usual` if the peaks fit in one list, since that sorts them.
  claim peaks_by_kind.values().flat_map(peaks => peaks).size <= Size.max_items()

  all_peaks = peaks_by_kind.values().flat_map(peaks => peaks)
  if all_peaks.is_empty() { return MinPeaks.for_all(0) }

  var lowest = limit_under(all_peaks), by_kind = Map<Text, Level>()
  for kind, peaks in peaks_by_kind {
    invariant every other: Text {
      if peaks_by_kind.get(other) is some(heard)
          and heard.size >= enough_peaks
          and not _rest.has(other) {
        by_kind.get(other) is some(own) and own == usual_limit(heard)
      } else {
        not by_kind.has(other)
      }
    }

    invariant lowest == usual_limit(all_peaks)
      or (lowest < usual_limit(all_peaks) and is_usual_for_any(lowest, peaks_by_kind))

    if peaks.size < enough_peaks { continue }
    limit = limit_under(peaks)
    by_kind[kind] = limit
    lowest = min(lowest, limit)
  }

  MinPeaks { lowest, by_kind }
}

// The numbers are written out, so that a slip in a constant breaks the proof.
pub spec fn are_usual(limits: MinPeaks, peaks_by_kind: Map<Text, List<Level>>) -> Bool {
  overall = usual_limit(peaks_by_kind.values().flat_map(peaks => peaks))
  is_each_usual = every kind: Text {
    limits.of(kind)
      == if peaks_by_kind.get(kind) is some(peaks) and peaks.size >= 5 {
        usual_limit(peaks)
      } else {
        limits.lowest
      }
  }

  is_each_usual
    and limits.lowest <= overall
    and (limits.lowest == overall or is_usual_for_any(limits.lowest, peaks_by_kind))
}

spec fn is_usual_for_any(limit: Int, peaks_by_kind: Map<Text, List<Level>>) -> Bool {
  any _, peaks in peaks_by_kind { peaks.size >= 5 and limit == usual_limit(peaks) }
}

spec fn usual_limit(peaks: [Level]) -> Int {
  if peaks.is_empty() { 0 } else { max(peaks.sorted()[peaks.size / 2] - 1200, 0) }
}

fn limit_under(peaks: [Level]) -> Level {
  claim result == usual_limit(peaks)

  median = peaks.sorted()[peaks.size / 2]
  max(median - peak_allowance, 0)
}

pub fn MinPeaks.of(self, kind: Str) -> Level {
  claim result >= @lowest

  @by_kind.get(kind) else @lowest
}

// Moves every limit, or returns none if one of them would no longer be a level.
pub fn MinPeaks.moved_by(self, change: Int) -> MinPeaks? {
  claim if result is some(moved) {
    every kind: Text { moved.of(kind) == @of(kind) + change }
  }

  lowest = try Level.of(@lowest + change)
  var by_kind = Map<Text, Level>()
  for kind, limit in @by_kind { by_kind[kind] = try Level.of(limit + change) }
  MinPeaks { lowest, by_kind }
}
