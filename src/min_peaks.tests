import ./scenes { last_due, train_at }
import ./screens { comparison_of, list_on, rows_of, screen_of, two_types_app }
import ./survey { Criteria, PeakSetting }

// Each type has its peaks, in dB.
fn usual_of(heard: [(Str, List<Int>)]) -> MinPeaks {
  MinPeaks.usual(
    Map.of(heard, ((kind, peaks)) => (copy kind, peaks.map(peak => Level(peak * 100))))
  )
}

test "a type has its own limit from its fifth peak on" {
  slow: List<Int> = [80, 81, 82, 83, 84]
  expect usual_of([("fast", [95, 60, 92, 93]), ("slow", slow)]).of("fast") == 7000
  expect usual_of([("fast", [95, 60, 92, 93, 91]), ("slow", slow)]).of("fast") == 8000
}

test "no limit is under 0 dB" {
  expect usual_of([]).of("fast") == 0 and usual_of([("fast", [5, 5, 5, 5, 5])]).of("fast") == 0
}

test "the limits move together, or not at all" {
  limits = usual_of([("fast", [92, 92, 92, 92, 92]), ("slow", [83, 83, 83, 83, 83])])
  expect limits.moved_by(-7100)?.of("fast") == 900 and limits.moved_by(-7101) is none
  expect limits.moved_by(12_000)?.of("slow") == 19_100 and limits.moved_by(12_001) is none
}

test "a lorry that's loud enough for a regional doesn't take a late express's place" {
  app = two_types_app([(last_due, 8, 7300), (last_due + 20, 10, 9200)])
  expect rows_of(screen_of(app, "2"))
    .has("Thu 1 Jan 01:50:00 E6 Express ● matched 20 s late 92.0 102.0")
  expect list_on(screen_of(app, "3"))
    == ["Thu 1 Jan 01:50:00 no train is left for it 8 s 73.0 82.0"]
  expect comparison_of(app).of_type("Express") == "Express 6 6 92.0 dB 92.0 dB 102.0 dB 10 s"
  expect screen_of(app, "").contains("≥71.0 dB")
}

test "a lorry doesn't stand in for an express that never came" {
  app = two_types_app([(last_due, 8, 7300)])
  expect screen_of(app, "2m").contains("✗ E6 (Express) missing")
  expect screen_of(app, "3").contains("Peak 73.0 dB at 01:50:00.0")
}

test "the lorry is matched under one limit for all, or to a type with too few peaks" {
  (kind, peak_setting) =
    each<(Str, PeakSetting)>(("Express", :fixed(MinPeaks.for_all(7000))), ("Sleeper", :usual))
  app = two_types_app([(last_due, 8, 7300)], [train_at(last_due, "E6", kind)], Criteria {
    peak_setting,
  })

  expect rows_of(screen_of(app, "2"))
    .has("Thu 1 Jan 01:50:00 E6 {kind} ● matched on time 73.0 82.0")
}

test "an express doesn't share an event that's only loud enough for a regional" {
  trains = [train_at(last_due, "R6", "Regional"), train_at(last_due + 5, "E6", "Express")]
  screen = screen_of(two_types_app([(last_due, 10, 7500)], trains), "2mT")
  expect rows_of(screen).has("Thu 1 Jan 01:50:05 E6 Express ✗ missing")
  expect screen.contains("● R6 (Regional) matched")
  expect screen.contains("Not compared: a nearby train with no event of its own may be in it")
}
