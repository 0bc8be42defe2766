import ./app { App }
import ./keys { ctrl_u, ctrl_x, down, enter, f5, home, tab, up }
import ./scenes { train_at }
import ./screens { app_of, busy_app, screen_of, two_types_app, type_keys }

// A has two noises near it, B and C share an event, and there's no sign of D.
fn noisy_app() -> App {
  app_of(
    [(50, 40), (10, 90), (20, 40), (8, 85), (20, 40), (8, 86), (234, 40), (10, 93), (340, 40)],
    [train_at(50, "A"), train_at(350, "B"), train_at(355, "C"), train_at(600, "D")],
  )
}

// Each of these ends in the train list, and not with an x there. The last five mean nothing to it.
const other_keys: List<Text> = [
  "2",
  up,
  down,
  home,
  "p",
  "m",
  "c",
  "e",
  "g",
  "[",
  "]",
  "}",
  "d30{enter}",
  "dx{ctrl_u}{enter}",
  "3x2",
  "{enter}x2",
  "z",
  "X",
  tab,
  ctrl_x,
  f5,
]

test "in the train list, a second x puts a missing train's event back, and a third strikes it out" {
  app = two_types_app([], [])
  expect screen_of(app, "2x").contains("✗ E1 (Express) missing")
  expect screen_of(app, "2xx") == screen_of(app, "2")
  expect screen_of(app, "2xxx") == screen_of(app, "2x")
  expect screen_of(app, "2xxxx") == screen_of(app, "2")
}

test "in the train list, two presses of x after any other key change nothing" (choices: List<u8>) {
  var keys = "2"
  for choice in choices.first_items(8) {
    keys.add("x".repeat(choice / other_keys.size % 4) + other_keys[choice % other_keys.size])
  }

  var app = noisy_app()
  _ = type_keys(edit app, keys)
  before = app.navigator.analysis.findings.survey
  _ = type_keys(edit app, "xx")
  expect app.navigator.analysis.findings.survey == before
}

test "in the train list, x after any other key only strikes out the selected train's event" {
  var app = noisy_app()
  _ = type_keys(edit app, "2x{each(other_keys)}")
  var expected = copy app.navigator.analysis.findings.survey.criteria.struck_out
  if app.navigator.current_mark()?.event is some(event) { expect expected.add(event) }
  _ = type_keys(edit app, "x")
  expect app.navigator.analysis.findings.survey.criteria.struck_out == expected
}

test "an event that's struck out leaves its train missing, until it's put back" {
  screen = screen_of(busy_app(), "{home}nx")
  expect screen.contains("Kept out of the trains' figures: struck out") and screen.contains("✗ A")
  expect screen_of(busy_app(), "{home}nxx") == screen_of(busy_app(), "{home}n")
  expect screen_of(busy_app(), "2x3x2") == screen_of(busy_app(), "2")
}
