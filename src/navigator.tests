import ./keys { down, end, enter, home, left, page_down, page_up, up }
import ./scenes { train_at }
import ./screens { app_of, busy_app, screen_of }

test "each key moves or zooms by one step" {
  (keys, expected) = each(
    ("lllh", "00:00:04.0 +2 s"),
    ("lll{left}", "00:00:04.0 +2 s"),
    ("LLH", "00:02:20.0 +2 s"),
    ("{page_down}{page_down}{page_up}", "00:02:20.0 +2 s"),
    ("-", "00:00:00.0 +5 s"),
    (down, "00:00:00.0 +5 s"),
    (up, "00:00:00.0 +1 s"),
  )

  expect screen_of(busy_app(), "{home}++{keys}").contains(expected)
}

test "Home and End go to the ends of the record, past any mark in the same column" {
  // Each column is 100 s, so the first and the last both have a train in them.
  app = app_of(
    [(50, 40), (10, 90), (6880, 40), (10, 90), (50, 40)],
    [train_at(50, "A"), train_at(6940, "B")],
  )

  closest = "+".repeat(9)
  expect screen_of(app, "{home}{closest}").contains("00:00:00.0 +0.1 s")
  expect screen_of(app, "{end}{closest}").contains("01:56:39.9 +0.1 s")
  expect screen_of(app, "{home}n").contains("● A matched")
  expect screen_of(app, "{end}p").contains("● B matched")
}

test "the cursor selects the mark that it's on" {
  expect screen_of(busy_app(), "{home}lllll").contains("● A (Fast) matched")
  expect not screen_of(busy_app(), "{home}llllll").contains("A (Fast)")
}

test "the cursor selects the loudest mark in its column, and the list opens there" {
  // Each column is 100 s, and the second has three noises.
  app = app_of([(110, 40), (5, 70), (20, 40), (5, 80), (20, 40), (5, 60), (6835, 40)])
  expect screen_of(app, "{home}l{each("", "3")}").contains("Peak 80.0 dB at 00:02:15.0")
}

test "the jump keys visit each mark in turn, and stop at the ends" {
  (keys, expected) = each(
    ("nn", "Kept out of the trains' figures: too quiet for a train"),
    ("nnn", "◆ B (Fast) shared"),
    ("nnnn", "◆ C shared"),
    ("nnnnnnn", "✗ D missing"),
    ("nnnppppp", "● A (Fast) matched"),
    ("s", "Not compared: the figures are for B + C"),
    ("m", "No event within 90 s was left for this train"),
    ("mO", "? Other noise"),
    ("mT", "● A (Fast) matched"),
  )

  expect screen_of(busy_app(), "{home}{keys}").contains(expected)
}

test "Enter zooms to the nearest passage" {
  screen = screen_of(busy_app(), "{home}{enter}")
  expect screen.contains("+0.5 s") and screen.contains("●{"━".repeat(19)} A\n")
}

test "a passage shows its peak and its total energy, at any zoom" {
  screen = screen_of(busy_app(), "{home}n{each("", enter, "{enter}+++", "{enter}0")}")
  expect screen.contains("● A (Fast) matched, due Thu 1 Jan 00:00:40, 10 s late")
  expect screen.contains("Peak 90.0 dB at 00:00:50.0  SEL 100.0 dB in 10 s  50 dB over background")
  expect screen.contains("Against the mean of 1 train of its type: peak +0.0 dB, SEL +0.0 dB")
}

test "a train that's due long after the log can be visited" {
  app = app_of([(700, 40)], [train_at(9_000_000, "Z")])
  expect screen_of(app, "m{enter}").contains("The meter has no readings for this time")
}

test "a list opens at the chart's selection, and Enter goes back to a passage" {
  expect screen_of(busy_app(), "m2").contains("✗ D missing")
  expect screen_of(busy_app(), "2{down}{enter}").contains("━ B + C")
  expect screen_of(busy_app(), "2mS").contains("◆ C shared")
  expect screen_of(busy_app(), "3{enter}").contains("?━━━")
}

test "a selected noise that becomes a train's event is shown as that train" {
  app = app_of([(200, 40), (10, 90), (490, 40)], [train_at(105, "A")])
  expect screen_of(app, "{home}o").contains("? Other noise")
  expect screen_of(app, "{home}o]{each("", "2")}").contains("● A matched")
}
