// These tests change the analysis from the keyboard, and read the screen.
import ./app { App }
import ./keys { end, enter, home }
import ./min_peaks { MinPeaks }
import ./scenes { cancelled, delayed, last_due, train_at }
import ./screens {
  ComparisonPage, app_of, busy_app, comparison_of, last_trains_on, late_app, list_on, rows_of,
  screen_of, two_types_app,
}

// ## Correcting trains

// The keys that select the last train, in the list and on the chart.
const last_in_list = "2{end}"
const last_on_chart = "{end}p"

// E6 and R6 share an event that's really E6's.
fn sharing_app() -> App {
  trains = [train_at(last_due, "E6", "Express"), train_at(last_due + 5, "R6", "Regional")]
  two_types_app([(last_due, 10, 9200)], trains)
}

test "c cancels a train, which leaves its event to the other, and c takes that back" {
  (app, select) = (sharing_app(), each(last_in_list, last_on_chart))
  screen = screen_of(app, "{select}c")
  expect screen.contains("✗ R6 (Regional) missing") and screen.contains("Cancelled")

  page = comparison_of(app, "{select}c")
  expect page.counts == "● 11 ◆ 0 ✗ 1 ? 0"
  expect page.of_type("Express").starts_with("Express 6 6 ")
  expect page.of_type("Regional").starts_with("Regional 6 5 ")

  expect screen_of(app, select).contains("● 10  ◆ 2")
  expect screen_of(app, "{select}cc") == screen_of(app, select)
}

test "e leaves a train out of the comparison alone, and e takes that back" {
  app = two_types_app([(last_due, 10, 8900)], [train_at(last_due, "R6", "Regional")])
  select = each(last_in_list, last_on_chart)
  screen = screen_of(app, "{select}e")
  expect screen.contains("● R6 (Regional) matched")
  expect screen.contains("Not compared: left out by hand")

  (before, after) = (comparison_of(app), comparison_of(app, "{select}e"))
  expect before.of_type("Regional") == "Regional 6 6 84.8 dB 89.0 dB 94.8 dB 10 s"
  expect after.of_type("Regional") == "Regional 6 5 83.0 dB 83.0 dB 93.0 dB 10 s"
  expect before.trains_sound == "Trains, matched or shared 71.3 dB"
  expect after == ComparisonPage { ..before, all_trains: after.all_trains, types: after.types }
  expect screen_of(app, "{select}ee") == screen_of(app, select)
}

test "a train keeps its delay, cancellation and leaving out independently" {
  (keys, line) = each(
    ("d0{enter}", "cancelled, left out"),
    ("c", "delay 240 s (expected Thu 1 Jan 01:54:00), left out"),
    ("e", "delay 240 s (expected Thu 1 Jan 01:54:00), cancelled"),
  )

  expect rows_of(screen_of(late_app(), "2mcd240{enter}e{keys}")).has("* Corrected: {line}")
}

test "the keys do nothing unless a train is selected" {
  app = late_app()
  select = each("", "o", "3", "m4", "m?")
  expect screen_of(app, "{select}{each("c", "e", "d", "g")}2") == screen_of(app, "{select}2")
}

test "the list flags just the corrected trains" {
  rows = list_on(screen_of(sharing_app(), "2e{last_in_list}c"))
  expect rows.filter(row => row.starts_with("*")) == [
    "* Thu 1 Jan 00:10:00 E1 Express ● matched on time 92.0 102.0",
    "* Thu 1 Jan 01:50:05 R6 Regional ✗ missing",
  ]
}

test "the longest corrections and lateness fit at 80 by 24" {
  early = delayed(train_at(last_due + 86_400, "DS 1234", "Double set"), -86_400)
  app = two_types_app([(last_due, 10, 9200)], [early])
  expect last_trains_on(screen_of(app, "2"))
    == ["* Fri 2 Jan 01:50:00 DS 1234 Double set ● matched 86400 s early 92.0 102.0"]

  far = two_types_app([], [delayed(train_at(31 * 86_400), -86_400)])
  expect rows_of(screen_of(far, "{each(last_in_list, "m")}ec"))
    .has("* Corrected: delay -86400 s (expected Sat 31 Jan 00:00:00), cancelled, left out")
}

// ## The window and the quietest peaks

test "a correction gives the same limits before or after they're moved" {
  // The median peak is A's 90 dB, or B's 80 dB without A. With no window, neither would be heard.
  app = app_of([(50, 40), (10, 90), (300, 40), (10, 80), (300, 40)], [train_at(40), train_at(350)])
  (fix, moves) = (each("c", "d900{enter}"), "}\{\{\{{each("", "[[[[[[[[[")}")
  expect screen_of(app, "2{moves}").contains("≥76.0 dB")
  expect screen_of(app, "2{moves}{fix}").contains("≥66.0 dB")
  expect screen_of(app, "2{moves}{fix}") == screen_of(app, "2{fix}{moves}")
}

test "a correction leaves a limit that was set for all types" {
  app = two_types_app([], criteria: Criteria { peak_setting: :fixed(MinPeaks.for_all(6000)) })
  expect screen_of(app, "2}c").contains("≥61.0 dB")
}

test "the window and the quietest peak can be changed" {
  expect screen_of(busy_app(), "").contains("±90 s  ≥81.0 dB")
  expect screen_of(busy_app(), "[".repeat(8)).contains("● A")
  expect screen_of(busy_app(), "[".repeat(20)).contains("✗ A")
  expect screen_of(busy_app(), "{"[".repeat(20)}]").contains("±10 s")
  expect screen_of(busy_app(), "}".repeat(9)).contains("● A")
  expect screen_of(busy_app(), "}".repeat(10)).contains("✗ A")
  expect screen_of(busy_app(), "\{").contains("≥80.0 dB")
}

test "once the limits have been moved, a new window leaves them as they are" {
  expect screen_of(busy_app(), "\{{"[".repeat(9)}").contains("±0 s  ≥80.0 dB")
}

test "an event may be exactly at its type's limit, and the keys move every limit" {
  (peak, keys, status, foot) = each(
    (8000, "", "● matched", "≥71.0 dB"),
    (7990, "", "✗ missing", "≥71.0 dB"),
    (7990, "\{", "● matched", "≥70.0 dB"),
    (7990, "\{}", "✗ missing", "≥71.0 dB"),
  )

  screen = screen_of(two_types_app([(last_due, 8, peak)]), "2{keys}")
  expect last_trains_on(screen)[0].contains("E6 Express {status}")
  expect screen.trim_end().ends_with(foot)
}

type CriterionKey = strike_out | narrow | widen | lower | raise

test "a change to one criterion keeps the others" (changes: List<CriterionKey>) {
  var keys = "{home}n", window = 90, limit = 81, is_struck_out = false
  for change in changes.first_items(8) {
    match change {
      :strike_out => (keys, is_struck_out) = ("{keys}x", not is_struck_out)
      :narrow => (keys, window) = ("{keys}[", window - 10)
      :widen => (keys, window) = ("{keys}]", window + 10)
      :lower => (keys, limit) = ("{keys}\{", limit - 1)
      :raise => (keys, limit) = ("{keys}}", limit + 1)
    }
  }

  screen = screen_of(app_of([(50, 40), (10, 93), (50, 40)], [train_at(50, "A")]), keys)
  expect screen.contains("±{window} s  ≥{limit}.0 dB")
  expect screen.contains(if is_struck_out { "figures: struck out" } else { "● A matched" })
}
