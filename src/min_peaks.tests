// Each type has its peaks, in dB.
fn usual_of(heard: [(Str, List<Int>)]) -> MinPeaks {
  MinPeaks.usual(
    Map.of(heard, ((kind, peaks)) => (copy kind, peaks.map(peak => Level(peak * 100))))
  )
}

test "a type has its own limit from its fifth peak on" {
  slow: List<Int> = [80, 81, 82, 83, 84]
  expect usual_of([("fast", [95, 60, 92, 93]), ("slow", slow)]).of("fast") == 7000
  expect usual_of([("fast", [95, 60, 92, 93, 91]), ("slow", slow)]).of("fast") == 8000
}

test "no limit is under 0 dB" {
  expect usual_of([]).of("fast") == 0 and usual_of([("fast", [5, 5, 5, 5, 5])]).of("fast") == 0
}

test "the limits move together, or not at all" {
  limits = usual_of([("fast", [92, 92, 92, 92, 92]), ("slow", [83, 83, 83, 83, 83])])
  expect limits.moved_by(-7100)?.of("fast") == 900 and limits.moved_by(-7101) is none
  expect limits.moved_by(12_000)?.of("slow") == 19_100 and limits.moved_by(12_001) is none
}
