// These tests correct trains from the keyboard, and read the screen.
import ./keys { ctrl_u, ctrl_x, down, end, enter, escape, f5, home, tab, up }
import ./min_peaks { MinPeaks }
import ./scenes { delayed, last_due, train_at, train_at_tick }
import ./screens {
  ComparisonPage, app_of, comparison_of, last_trains_on, list_on, rows_of, screen_of, two_types_app,
  type_keys,
}
import ./survey { Criteria }

// The keys that select the last train, in the list and on the chart.
const last_in_list = "2{end}"
const last_on_chart = "{end}p"

// E6 and R6 share an event that's really E6's.
fn sharing_app() -> App {
  trains = [train_at(last_due, "E6", "Express"), train_at(last_due + 5, "R6", "Regional")]
  two_types_app([(last_due, 10, 9200)], trains)
}

test "c cancels a train, which leaves its event to the other, and c takes that back" {
  (app, select) = (sharing_app(), each(last_in_list, last_on_chart))
  screen = screen_of(app, "{select}c")
  expect screen.contains("✗ R6 (Regional) missing") and screen.contains("Cancelled")

  page = comparison_of(app, "{select}c")
  expect page.counts == "● 11 ◆ 0 ✗ 1 ? 0"
  expect page.of_type("Express").starts_with("Express 6 6 ")
  expect page.of_type("Regional").starts_with("Regional 6 5 ")

  expect screen_of(app, select).contains("● 10  ◆ 2")
  expect screen_of(app, "{select}cc") == screen_of(app, select)
}

test "e leaves a train out of the comparison alone, and e takes that back" {
  app = two_types_app([(last_due, 10, 8900)], [train_at(last_due, "R6", "Regional")])
  select = each(last_in_list, last_on_chart)
  screen = screen_of(app, "{select}e")
  expect screen.contains("● R6 (Regional) matched")
  expect screen.contains("Not compared: left out by hand")

  (before, after) = (comparison_of(app), comparison_of(app, "{select}e"))
  expect before.of_type("Regional") == "Regional 6 6 84.8 dB 89.0 dB 94.8 dB 10 s"
  expect after.of_type("Regional") == "Regional 6 5 83.0 dB 83.0 dB 93.0 dB 10 s"
  expect before.trains_sound == "Trains, matched or shared 71.3 dB"
  expect after == ComparisonPage { ..before, all_trains: after.all_trains, types: after.types }
  expect screen_of(app, "{select}ee") == screen_of(app, select)
}

// E6 passed 240 s late, and so is missing.
fn late_app() -> App { two_types_app([(last_due + 240, 10, 9200)]) }

test "the keys do nothing unless a train is selected" {
  app = late_app()
  select = each("", "o", "3", "m4", "m?")
  expect screen_of(app, "{select}{each("c", "e", "d", "g")}2") == screen_of(app, "{select}2")
}

test "the list flags just the corrected trains" {
  rows = list_on(screen_of(sharing_app(), "2e{last_in_list}c"))
  expect rows.filter(row => row.starts_with("*")) == [
    "* Thu 1 Jan 00:10:00 E1 Express ● matched on time 92.0 102.0",
    "* Thu 1 Jan 01:50:05 R6 Regional ✗ missing",
  ]
}

test "the longest corrections and lateness fit at 80 by 24" {
  early = delayed(train_at(last_due + 86_400, "DS 1234", "Double set"), -86_400)
  app = two_types_app([(last_due, 10, 9200)], [early])
  expect last_trains_on(screen_of(app, "2"))
    == ["* Fri 2 Jan 01:50:00 DS 1234 Double set ● matched 86400 s early 92.0 102.0"]

  far = two_types_app([], [delayed(train_at(31 * 86_400), -86_400)])
  expect rows_of(screen_of(far, "{each(last_in_list, "m")}ec"))
    .has("* Corrected: delay -86400 s (expected Sat 31 Jan 00:00:00), cancelled, left out")
}

const late_row = "* Thu 1 Jan 01:50:00 E6 Express ● matched 240 s late 92.0 102.0"

test "d asks for a delay, and a new one replaces the old" {
  (app, select) = (late_app(), each("m", "2m"))
  expect screen_of(app, "{select}d").contains("Delay of E6")
  expect rows_of(screen_of(app, "{select}d150{enter}2")).has(late_row)
  expect rows_of(screen_of(app, "{select}d150{enter}d149{enter}2"))
    .has("* Thu 1 Jan 01:50:00 E6 Express ✗ missing")
}

test "a delay may be a day either way" {
  (answer, delay) = each(("86400", 86_400), ("-86400", -86_400), (" +7 ", 7))
  expect screen_of(late_app(), "md{answer}{enter}").contains("Corrected: delay {delay} s")
}

test "blank or 0 removes a delay, and Esc changes nothing" {
  app = late_app()
  expect screen_of(app, "2md150{enter}d{each("", " ", "0")}{enter}") == screen_of(app, "2m")
  expect screen_of(app, "2md150{enter}d3qc{up}{escape}") == screen_of(app, "2md150{enter}")
}

test "any other answer is refused, and can be mended" {
  answer = each("86401", "-86401", "1.5", "1e2", "-", "2 min", "99999999999999999999")
  (app, keys) = (late_app(), "2md150{enter}d{answer}{enter}")
  expect screen_of(app, keys).contains("Refused: give whole seconds from -86400 to 86400")
  expect screen_of(app, "{keys}{escape}") == screen_of(app, "2md150{enter}")
  expect screen_of(app, "{keys}{ctrl_u}240{enter}") == screen_of(app, "2md240{enter}")
}

test "a train keeps its delay, cancellation and leaving out independently" {
  (keys, line) = each(
    ("d0{enter}", "cancelled, left out"),
    ("c", "delay 240 s (expected Thu 1 Jan 01:54:00), left out"),
    ("e", "delay 240 s (expected Thu 1 Jan 01:54:00), cancelled"),
  )

  expect rows_of(screen_of(late_app(), "2mcd240{enter}e{keys}")).has("* Corrected: {line}")
}

test "g on a train and g on a noise gives the train that delay" {
  (app, keys) = (late_app(), each("mgog", "2mg3g", "2mg1og", "mg3{enter}g"))
  screen = screen_of(app, "{keys}2")
  expect rows_of(screen).has(late_row) and screen.contains("Corrected: delay 240 s")
  expect not screen.contains("Picked up")

  page = comparison_of(app, keys)
  expect comparison_of(app).trains_sound == "Trains, matched or shared 70.9 dB"
  expect page.trains_sound == "Trains, matched or shared 71.6 dB"
  expect page.other_sound == "Other noises and background 39.9 dB"
  expect page.all_trains.starts_with("All trains 11 11 ")
}

test "g can give a train another train's event" {
  screen = screen_of(late_app(), "{each("mgTg", "2mgTg")}{last_in_list}")
  expect screen.contains("Corrected: delay -600 s") and screen.contains("are for R5 + E6")
}

test "g measures from the timetabled time, and drops a fraction either way" {
  (due, delay) = each((981, 1), (1019, -1), (-863_009, 86_400), (865_009, -86_400))
  app = app_of([(97, 40), (3, 85), (7, 90), (100, 40)], [delayed(train_at_tick(due, "A"), 9000)])
  expect screen_of(app, "2g3g2").contains("Corrected: delay {delay} s")
}

test "g overrides neither the quietest peak nor a cancellation" {
  for screen in [
    screen_of(two_types_app([(last_due + 240, 10, 7300)]), "2mg3g2"),
    screen_of(late_app(), "2mcg3g2"),
  ] {
    expect screen.contains("✗ E6 (Express) missing") and screen.contains("delay 240 s")
  }
}

test "a train stays picked up with no event selected, until Esc puts it down" {
  (app, moves) = (late_app(), each("", "1", "4", "?"))
  expect screen_of(app, "2mg{moves}g").contains("Picked up E6: select its event")
  expect screen_of(app, "2mg{moves}g3").contains("Picked up E6: g makes its delay 240 s")
  expect screen_of(app, "2mg{moves}g3{escape}") == screen_of(app, "3")
}

test "a train stays picked up if the delay would be out of range" {
  app = app_of([(100, 40), (10, 90), (100, 40)], [train_at(each(-86_301, 86_501), "A")])
  expect screen_of(app, "2g3g").contains("Picked up A: this event is over a day from its time")
  expect screen_of(app, "2g3g2{escape}") == screen_of(app, "2")
}

test "a correction gives the same limits before or after they're moved" {
  // The median peak is A's 90 dB, or B's 80 dB without A. With no window, neither would be heard.
  app = app_of([(50, 40), (10, 90), (300, 40), (10, 80), (300, 40)], [train_at(40), train_at(350)])
  (fix, moves) = (each("c", "d900{enter}"), "}\{\{\{{each("", "[[[[[[[[[")}")
  expect screen_of(app, "2{moves}").contains("≥76.0 dB")
  expect screen_of(app, "2{moves}{fix}").contains("≥66.0 dB")
  expect screen_of(app, "2{moves}{fix}") == screen_of(app, "2{fix}{moves}")
}

test "a correction leaves a limit that was set for all types" {
  app = two_types_app([], criteria: Criteria { peak_setting: :fixed(MinPeaks.for_all(6000)) })
  expect screen_of(app, "2}c").contains("≥61.0 dB")
}

test "in the train list, a second x puts a missing train's event back, and a third strikes it out" {
  app = two_types_app([], [])
  expect screen_of(app, "2x").contains("✗ E1 (Express) missing")
  expect screen_of(app, "2xx") == screen_of(app, "2")
  expect screen_of(app, "2xxx") == screen_of(app, "2x")
  expect screen_of(app, "2xxxx") == screen_of(app, "2")
}

fn app_after(take app: App, keys: Str) -> App {
  _ = type_keys(edit app, keys)
  app
}

// A has two noises near it, B and C share an event, and there's no sign of D.
fn noisy_app() -> App {
  app_of(
    [(50, 40), (10, 90), (20, 40), (8, 85), (20, 40), (8, 86), (234, 40), (10, 93), (340, 40)],
    [train_at(50, "A"), train_at(350, "B"), train_at(355, "C"), train_at(600, "D")],
  )
}

// Each of these ends in the train list, and not with an x there. The last five mean nothing to it.
const other_keys: List<Text> = [
  "2",
  up,
  down,
  home,
  "p",
  "m",
  "c",
  "e",
  "g",
  "[",
  "]",
  "}",
  "d30{enter}",
  "dx{ctrl_u}{enter}",
  "3x2",
  "{enter}x2",
  "z",
  "X",
  tab,
  ctrl_x,
  f5,
]

test "in the train list, two presses of x after any other key change nothing" (choices: List<u8>) {
  var keys = "2"
  for choice in choices.first_items(8) {
    keys.add("x".repeat(choice / other_keys.size % 4) + other_keys[choice % other_keys.size])
  }

  app = noisy_app()
  expect app_after(app, "{keys}xx").navigator.analysis.findings.survey
    == app_after(app, keys).navigator.analysis.findings.survey
}

test "in the train list, x after any other key only strikes out the selected train's event" {
  (app, keys) = (noisy_app(), "2x{each(other_keys)}")
  before = app_after(app, keys)
  var expected = copy before.navigator.analysis.findings.survey.criteria.struck_out
  if before.navigator.current_mark()?.event is some(event) { expect expected.add(event) }
  expect app_after(app, "{keys}x").navigator.analysis.findings.survey.criteria.struck_out
    == expected
}
