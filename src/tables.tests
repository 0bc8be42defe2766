import ./app { App }
import ./keys { down, home }
import ./scenes { last_due, train_at }
import ./screens {
  app_of, busy_app, comparison_of, counts_on, list_on, rows_of, screen_of, two_types_app,
}

// 200 s, with a sound that's heard coming from 100 s, passes from 103 s and peaks at 107 s.
fn passage(peak: Int, seconds_at_peak: Int) -> List<(Int, Int)> {
  [(100, 40), (3, 50), (4, peak - 5), (seconds_at_peak, peak), (93 - seconds_at_peak, 40)]
}

// Two fast trains, a slow one and a noise. No two of their figures are alike, so that one can't be
// shown in another's place.
fn uneven_app() -> app.App {
  app_of(passage(90, 6) + passage(96, 2) + passage(85, 14) + passage(77, 1), [
    train_at(100, "A", "Fast"),
    train_at(310, "B", "Fast"),
    train_at(507, "C", "Slow"),
  ])
}

// ## The lists

test "the list has each train once, and no figures for a shared one" {
  screen = screen_of(busy_app(), "2")
  expect counts_on(screen) == "● 1 ◆ 2 ✗ 1 ? 1"
  expect list_on(screen) == [
    "Thu 1 Jan 00:00:40 A Fast ● matched 10 s late 90.0 100.0",
    "Thu 1 Jan 00:05:50 B Fast ◆ shared on time",
    "Thu 1 Jan 00:05:55 C ◆ shared 5 s early",
    "Thu 1 Jan 00:10:00 D ✗ missing",
  ]
}

test "other noises have a list of their own" {
  expect list_on(screen_of(busy_app(), "3"))
    == ["Thu 1 Jan 00:03:20 too quiet for a train 5 s 65.0 72.0"]
}

test "the lists give each event's own figures, and time it by its peak" {
  expect list_on(screen_of(uneven_app(), "2")) == [
    "Thu 1 Jan 00:01:40 A Fast ● matched 7 s late 90.0 98.6",
    "Thu 1 Jan 00:05:10 B Fast ● matched 3 s early 96.0 101.1",
    "Thu 1 Jan 00:08:27 C Slow ● matched on time 85.0 96.8",
  ]

  expect list_on(screen_of(uneven_app(), "3"))
    == ["Thu 1 Jan 00:11:47 too quiet for a train 5 s 77.0 80.6"]
}

test "a list that's longer than the screen has each train once, in order" {
  app = app_of([(10, 40)], List.filled_by(50, at => train_at(600 * (50 - at), "N{50 - at}")))
  var listed = List<Text>()
  for row in 0..50 {
    lines =
      rows_of(screen_of(app, "2{down.repeat(row)}")).filter(line => line.contains("✗ missing"))
    names = lines.flat_map(line => line.words().filter(word => word.starts_with("N")))
    expect Set.of(names).size == names.size
    for name in names { listed.push_unique(name) }
  }

  expect listed == List.filled_by(50, at => "N{at + 1}")
}

test "a train's details set it against the means of its own type" {
  screen = screen_of(uneven_app(), "2")
  expect screen.contains("Peak 90.0 dB at 00:01:47.0  SEL 98.6 dB in 10 s")
  expect screen.contains("Against the mean of 2 trains of its type: peak -4.0 dB, SEL -1.4 dB")
  expect screen_of(uneven_app(), "2t").contains("of its type: peak +2.0 dB, SEL +1.1 dB")
}

test "a missing train's details say if any of its window has no readings" {
  (due, has_gap) = each((109, false), (110, true))
  screen = screen_of(app_of([(200, 40), (1, 0), (200, 40)], [train_at(due)]), "2")
  expect screen.contains("but some readings are missing") == has_gap
}

test "a missing train's details give its own limit, on the chart and in the list" {
  (keys, limit) = each(("m", "80.0"), ("2m", "80.0"), ("2m}", "81.0"))
  screen = screen_of(two_types_app([(last_due, 8, 7300)]), "{home}{keys}")
  expect screen.contains("Its event would have to peak at {limit} dB or more")
}

// ## The comparison

test "the comparison shows each type's energy means beside its top peak" {
  // This has the whole page, so that it also checks where each line is.
  rows = rows_of(screen_of(uneven_app(), "4"))
  expect rows[..rows.find("") else rows.size] == [
    "1 Chart 2 Trains 3 Noises 4 Compare ? Help ● 3 ◆ 0 ✗ 0 ? 1",
    "Leq over 13.3 min of readings",
    "All sound 75.0 dB",
    "Trains, matched or shared 75.0 dB",
    "Trains' approach and fading 30.5 dB",
    "Other noises and background 51.8 dB",
    "─".repeat(80),
    "Trains that were heard alone and clearly (means are energy means)",
    "Type Trains Compared Mean peak Top peak Mean SEL Length",
    "All trains 3 3 92.5 dB 96.0 dB 99.2 dB 11.3 s",
    "Fast 2 2 94.0 dB 96.0 dB 100.1 dB 8 s",
    "Slow 1 1 85.0 dB 85.0 dB 96.8 dB 18 s",
  ]
}

test "the comparison leaves out the shared event, and the trains' total counts it once" {
  page = comparison_of(busy_app())
  expect page.all_trains == "All trains 4 1 90.0 dB 90.0 dB 100.0 dB 10 s"
  expect page.types == ["(no type) 2 0", "Fast 2 1 90.0 dB 90.0 dB 100.0 dB 10 s"]

  // That's 10^10 and 10^10.3 in 700 seconds, and then 5 × 10^6.5 and 675 × 10^4.
  expect page.trains_sound == "Trains, matched or shared 76.3 dB"
  expect page.other_sound == "Other noises and background 45.1 dB"
}

test "a gap doesn't count as silence in the totals" {
  rows = rows_of(screen_of(app_of([(50, 60), (900, 0), (50, 60)]), "4"))
  expect rows.has("All sound 60.0 dB") and rows.has("Other noises and background 60.0 dB")
}
