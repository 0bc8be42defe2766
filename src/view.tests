import ./keys { down, end, enter, escape, home, up }
import ./scenes { train_at }
import ./screens { app_of, busy_app, comparison_of, rows_of, screen_of, type_keys }

const all_keys = "hlHL+-0nptTsSmMoOxdgce[]\{}1234?{enter}"
const arrow_keys: [Str; 4] = [up, down, home, end]

type Setup = busy | one_second | nothing_heard

// It has every message at once, and more types than the comparison has rows for.
fn crowded_app(shift_seconds: Int) -> App {
  trains = List.filled_by(20, at => train_at(9000, "N{at}", "Type {at}"))
  var app = app_of([(700, 40)], trains, shift_seconds)
  app.file_notices.stray_rows = 2
  app.file_notices.save_failure = "the disk is full"
  _ = type_keys(edit app, "2g1")
  app
}

test "any keys work on a screen of any size" (
  setup: Setup,
  choices: List<u8>,
  columns: u8,
  rows: u8,
) {
  var app = match setup {
    :busy => busy_app()
    :one_second => app_of([(1, 200)])
    :nothing_heard => app_of([(30, 1), (900, 0), (30, 1)], [train_at(-9000), train_at(400)])
  }

  train_count = app.navigator.analysis.findings.survey.trains.size
  var session = ui.Session.new((columns % 100, rows % 30))
  for choice in choices.first_items(30) {
    at = choice % (all_keys.size + arrow_keys.size)
    session.send_keys(
      if at < all_keys.size { all_keys[at..at + 1] } else { arrow_keys[at - all_keys.size] }
    )
    if choice >= 240 { session.resize((rows % 100, columns % 30)) }
    _ = session.render((edit provider) => with ui.View = edit provider { show(edit app) })
    expect app.navigator.analysis.findings.marks.count(mark => mark.status is not :noise)
      == train_count
  }
}

test "each page's hint fits in 80 columns" {
  page = each(Page.all)
  expect screen_of(busy_app(), "{page.key}").contains(hint(page))
}

test "the help lists the keys, and Esc closes it" {
  expect screen_of(busy_app(), "?").contains("zoom to the passage")
  expect screen_of(busy_app(), "?{escape}") == screen_of(busy_app(), "")
}

test "every line of the help fits in 80 columns, and can be scrolled to" {
  shown = screen_of(busy_app(), "?") + screen_of(busy_app(), "?{end}")
  for line in help.lines() { expect shown.contains(line) }
}

test "with nothing selected, the chart says how to select a mark, if there's one" {
  expect screen_of(busy_app(), home).contains("Press n for the next mark")
  expect not screen_of(busy_app(), "{home}n").contains("Press n")
  expect not screen_of(app_of([(700, 40)]), "").contains("Press n")
}

test "the comparison gives the shift, and so does the chart while nothing is selected" {
  (seconds, line) = each((-120, "Log shifted by -120 s"), (45, "Log shifted by +45 s"))
  for keys in ["", "4", "n4", "n{home}"] {
    expect screen_of(busy_app(seconds), keys).contains(line)
    expect not screen_of(busy_app(), keys).contains("Log shifted")
  }

  expect not screen_of(busy_app(seconds), "n").contains("Log shifted")
  expect screen_of(app_of([(700, 40)], shift_seconds: seconds), "").contains(line)
}

test "at 80 by 24, the shift hides no other message" {
  (plain, shifted) = (crowded_app(0), crowded_app(-86_400))
  expect rows_of(screen_of(shifted, "")).last_items(6).first_items(5) == [
    "Press n for the next mark, or Enter to zoom to the nearest.",
    "In the corrections file, 2 rows fit nothing here, and will be kept.",
    "Log shifted by -86400 s",
    "Not saved: the disk is full",
    "Picked up N0: select its event, and press g. Esc puts it down.",
  ]

  heading = comparison_of(plain).heading
  expected = rows_of(screen_of(plain, "4"))
    .map(row => if row == heading { "{row} Log shifted by -86400 s" } else { row })
  expect rows_of(screen_of(shifted, "4")) == expected
}
