import random
import ./keys { down, end, enter, escape, home, left, page_down, page_up, right, up }
import ./min_peaks { MinPeaks }
import ./scenes { last_due, train_at }
import ./screens {
  app_of, comparison_of, counts_on, last_trains_on, list_on, rows_of, screen_of, two_types_app,
  type_keys,
}
import ./survey { Criteria, PeakSetting }
import ./timetable { Train }

test "a column shows the energy mean of its readings, at each zoom" {
  // Seventy columns of ten seconds, of which the first has one second at 80 dB.
  app = app_of([(1, 80), (699, 40)])
  expect screen_of(app, home).contains("00:00:00.0 +10 s  Leq 70.0 dB  max 80.0  background 40.0")
  expect screen_of(app, "{home}+").contains("+5 s  Leq 73.0 dB")
  expect screen_of(app, "{home}++").contains("+2 s  Leq 77.0 dB")
  expect screen_of(app, "{home}++++++").contains("+0.1 s  Leq 80.0 dB")
  expect screen_of(app, "{home}++{right}").contains("00:00:02.0 +2 s  Leq 40.0 dB")
  expect screen_of(app, "{home}+++0") == screen_of(app, home)
}

test "a bar is as tall as its energy mean, with a dot at its peak" {
  rows = screen_of(app_of([(1, 80), (699, 40)]), "").lines().map(line => line.char_list())
  expect rows[1][chart.gutter] == '·'
  row_of_70 = rows.find_where(row => row[3..5] == ['7', '0']) else panic("70 dB is labeled")
  expect rows[row_of_70 - 1].get(chart.gutter) is some(' ') | none
  expect rows[row_of_70][chart.gutter] is '▁'..='█'
}

test "a gap isn't drawn or averaged as silence" {
  app = app_of([(5, 60), (15, 0), (680, 60)])
  expect screen_of(app, home).contains("Leq 60.0 dB") and screen_of(app, "").contains("░")
  expect screen_of(app, "{home}{right}").contains("no readings")
}

// In 700 seconds: A alone, a truck, B and C together, and no sign of D.
fn busy_app(shift_seconds: Int = 0) -> App {
  app_of(
    [(50, 40), (10, 90), (140, 40), (5, 65), (145, 40), (10, 93), (340, 40)],
    [train_at(40, "A", "Fast"), train_at(350, "B", "Fast"), train_at(355, "C"), train_at(600, "D")],
    shift_seconds,
  )
}

test "each kind of mark has its own lane and glyph" {
  screen = screen_of(busy_app(), "")
  expect screen.contains("matched ● {" ".repeat(5)}● A\n")
  expect screen.contains(" shared ◆ {" ".repeat(35)}◆ B + C\n")
  expect screen.contains("missing ✗ {" ".repeat(60)}✗ D\n")
  expect screen.contains("  noise ? {" ".repeat(20)}?\n")
}

test "a passage shows its peak and its total energy, at any zoom" {
  screen = screen_of(busy_app(), "{home}n{each("", enter, "{enter}+++", "{enter}0")}")
  expect screen.contains("● A (Fast) matched, due Thu 1 Jan 00:00:40, 10 s late")
  expect screen.contains("Peak 90.0 dB at 00:00:50.0  SEL 100.0 dB in 10 s  50 dB over background")
  expect screen.contains("Against the mean of 1 train of its type: peak +0.0 dB, SEL +0.0 dB")
}

test "Enter zooms to the nearest passage" {
  screen = screen_of(busy_app(), "{home}{enter}")
  expect screen.contains("+0.5 s") and screen.contains("●{"━".repeat(19)} A\n")
}

test "the jump keys visit each mark in turn, and stop at the ends" {
  (keys, expected) = each(
    ("nn", "Kept out of the trains' figures: too quiet for a train"),
    ("nnn", "◆ B (Fast) shared"),
    ("nnnn", "◆ C shared"),
    ("nnnnnnn", "✗ D missing"),
    ("nnnppppp", "● A (Fast) matched"),
    ("s", "Not compared: the figures are for B + C"),
    ("m", "No event within 90 s was left for this train"),
    ("mO", "? Other noise"),
    ("mT", "● A (Fast) matched"),
  )

  expect screen_of(busy_app(), "{home}{keys}").contains(expected)
}

test "the cursor selects the mark that it's on" {
  expect screen_of(busy_app(), "{home}lllll").contains("● A (Fast) matched")
  expect not screen_of(busy_app(), "{home}llllll").contains("A (Fast)")
}

test "a train that's due long after the log can be visited" {
  app = app_of([(700, 40)], [train_at(9_000_000, "Z")])
  expect screen_of(app, "m{enter}").contains("The meter has no readings for this time")
}

test "the list has each train once, and no figures for a shared one" {
  screen = screen_of(busy_app(), "2")
  expect counts_on(screen) == "● 1 ◆ 2 ✗ 1 ? 1"
  expect list_on(screen) == [
    "Thu 1 Jan 00:00:40 A Fast ● matched 10 s late 90.0 100.0",
    "Thu 1 Jan 00:05:50 B Fast ◆ shared on time",
    "Thu 1 Jan 00:05:55 C ◆ shared 5 s early",
    "Thu 1 Jan 00:10:00 D ✗ missing",
  ]
}

test "other noises have a list of their own" {
  expect list_on(screen_of(busy_app(), "3"))
    == ["Thu 1 Jan 00:03:20 too quiet for a train 5 s 65.0 72.0"]
}

test "the comparison leaves out the shared event, and the trains' total counts it once" {
  page = comparison_of(busy_app())
  expect page.all_trains == "All trains 4 1 90.0 dB 90.0 dB 100.0 dB 10 s"
  expect page.types == ["(no type) 2 0", "Fast 2 1 90.0 dB 90.0 dB 100.0 dB 10 s"]

  // That's 10^10 and 10^10.3 in 700 seconds, and then 5 × 10^6.5 and 675 × 10^4.
  expect page.trains_sound == "Trains, matched or shared 76.3 dB"
  expect page.other_sound == "Other noises and background 45.1 dB"
}

test "a list opens at the chart's selection, and Enter goes back to a passage" {
  expect screen_of(busy_app(), "m2").contains("✗ D missing")
  expect screen_of(busy_app(), "2{down}{enter}").contains("━ B + C")
  expect screen_of(busy_app(), "2mS").contains("◆ C shared")
  expect screen_of(busy_app(), "3{enter}").contains("?━━━")
}

test "the help lists the keys, and Esc closes it" {
  expect screen_of(busy_app(), "?").contains("zoom to the passage")
  expect screen_of(busy_app(), "?{escape}") == screen_of(busy_app(), "")
}

test "an event that's struck out leaves its train missing, until it's put back" {
  screen = screen_of(busy_app(), "{home}nx")
  expect screen.contains("Kept out of the trains' figures: struck out") and screen.contains("✗ A")
  expect screen_of(busy_app(), "{home}nxx") == screen_of(busy_app(), "{home}n")
  expect screen_of(busy_app(), "2x3x2") == screen_of(busy_app(), "2")
}

test "the window and the quietest peak can be changed" {
  expect screen_of(busy_app(), "").contains("±90 s  ≥81.0 dB")
  expect screen_of(busy_app(), "[".repeat(8)).contains("● A")
  expect screen_of(busy_app(), "[".repeat(20)).contains("✗ A")
  expect screen_of(busy_app(), "{"[".repeat(20)}]").contains("±10 s")
  expect screen_of(busy_app(), "}".repeat(9)).contains("● A")
  expect screen_of(busy_app(), "}".repeat(10)).contains("✗ A")
  expect screen_of(busy_app(), "\{").contains("≥80.0 dB")
}

const all_keys = "hlHL+-0nptTsSmMoOxdgce[]\{}1234?{enter}"
const arrow_keys: [Str; 4] = [up, down, home, end]

type Setup = busy | one_second | nothing_heard

test "any keys work on a screen of any size" (
  setup: Setup,
  choices: List<u8>,
  columns: u8,
  rows: u8,
) {
  var app = match setup {
    :busy => busy_app()
    :one_second => app_of([(1, 200)])
    :nothing_heard => app_of([(30, 1), (900, 0), (30, 1)], [train_at(-9000), train_at(400)])
  }

  train_count = app.navigator.analysis.findings.survey.trains.size
  var session = ui.Session.new((columns % 100, rows % 30))
  for choice in choices.first_items(30) {
    at = choice % (all_keys.size + arrow_keys.size)
    session.send_keys(
      if at < all_keys.size { all_keys[at..at + 1] } else { arrow_keys[at - all_keys.size] }
    )
    if choice >= 240 { session.resize((rows % 100, columns % 30)) }
    _ = session.render((edit provider) => with ui.View = edit provider { show(edit app) })
    expect app.navigator.analysis.findings.marks.count(mark => mark.status is not :noise)
      == train_count
  }
}

test "a gap that's shorter than a column still shows" {
  screen = screen_of(app_of([(5, 60), (1, 0), (694, 60)]), home)
  expect screen.count("░") == 1 and screen.contains("has a gap")
  expect not screen_of(app_of([(1, 60)]), home).contains("░")
}

test "Home and End go to the ends of the record, past any mark in the same column" {
  // Each column is 100 s, so the first and the last both have a train in them.
  app = app_of(
    [(50, 40), (10, 90), (6880, 40), (10, 90), (50, 40)],
    [train_at(50, "A"), train_at(6940, "B")],
  )

  closest = "+".repeat(9)
  expect screen_of(app, "{home}{closest}").contains("00:00:00.0 +0.1 s")
  expect screen_of(app, "{end}{closest}").contains("01:56:39.9 +0.1 s")
  expect screen_of(app, "{home}n").contains("● A matched")
  expect screen_of(app, "{end}p").contains("● B matched")
}

test "each page's hint fits in 80 columns" {
  page = each(Page.all)
  expect screen_of(busy_app(), "{page.key}").contains(hint(page))
}

test "with nothing selected, the chart says how to select a mark, if there's one" {
  expect screen_of(busy_app(), home).contains("Press n for the next mark")
  expect not screen_of(busy_app(), "{home}n").contains("Press n")
  expect not screen_of(app_of([(700, 40)]), "").contains("Press n")
}

test "a lorry that's loud enough for a regional doesn't take a late express's place" {
  app = two_types_app([(last_due, 8, 7300), (last_due + 20, 10, 9200)])
  expect rows_of(screen_of(app, "2"))
    .has("Thu 1 Jan 01:50:00 E6 Express ● matched 20 s late 92.0 102.0")
  expect list_on(screen_of(app, "3"))
    == ["Thu 1 Jan 01:50:00 no train is left for it 8 s 73.0 82.0"]
  expect comparison_of(app).of_type("Express") == "Express 6 6 92.0 dB 92.0 dB 102.0 dB 10 s"
  expect screen_of(app, "").contains("≥71.0 dB")
}

test "a lorry doesn't stand in for an express that never came" {
  app = two_types_app([(last_due, 8, 7300)])
  expect screen_of(app, "2m").contains("✗ E6 (Express) missing")
  expect screen_of(app, "3").contains("Peak 73.0 dB at 01:50:00.0")
}

test "the lorry is matched under one limit for all, or to a type with too few peaks" {
  (kind, peak_setting) =
    each<(Str, PeakSetting)>(("Express", :fixed(MinPeaks.for_all(7000))), ("Sleeper", :usual))
  app = two_types_app([(last_due, 8, 7300)], [train_at(last_due, "E6", kind)], Criteria {
    peak_setting,
  })

  expect rows_of(screen_of(app, "2"))
    .has("Thu 1 Jan 01:50:00 E6 {kind} ● matched on time 73.0 82.0")
}

test "an event may be exactly at its type's limit, and the keys move every limit" {
  (peak, keys, status, foot) = each(
    (8000, "", "● matched", "≥71.0 dB"),
    (7990, "", "✗ missing", "≥71.0 dB"),
    (7990, "\{", "● matched", "≥70.0 dB"),
    (7990, "\{}", "✗ missing", "≥71.0 dB"),
  )

  screen = screen_of(two_types_app([(last_due, 8, peak)]), "2{keys}")
  expect last_trains_on(screen)[0].contains("E6 Express {status}")
  expect screen.trim_end().ends_with(foot)
}

test "once the limits have been moved, a new window leaves them as they are" {
  expect screen_of(busy_app(), "\{{"[".repeat(9)}").contains("±0 s  ≥80.0 dB")
}

test "an express doesn't share an event that's only loud enough for a regional" {
  trains = [train_at(last_due, "R6", "Regional"), train_at(last_due + 5, "E6", "Express")]
  screen = screen_of(two_types_app([(last_due, 10, 7500)], trains), "2mT")
  expect rows_of(screen).has("Thu 1 Jan 01:50:05 E6 Express ✗ missing")
  expect screen.contains("● R6 (Regional) matched")
  expect screen.contains("Not compared: a nearby train with no event of its own may be in it")
}

test "a missing train's details give its own limit, on the chart and in the list" {
  (keys, limit) = each(("m", "80.0"), ("2m", "80.0"), ("2m}", "81.0"))
  screen = screen_of(two_types_app([(last_due, 8, 7300)]), "{home}{keys}")
  expect screen.contains("Its event would have to peak at {limit} dB or more")
}

// Twenty minutes at 35 dB, with 10 s at 70 dB, 10 s at 92 dB from 600 s, and then 70 dB again.
fn fading_app(fading_seconds: Int = 10, trains: [Train] = [train_at(600)]) -> App {
  app_of([(590, 35), (10, 70), (10, 92), (fading_seconds, 70), (590 - fading_seconds, 35)], trains)
}

test "a train's approach and fading aren't counted as background" {
  app = fading_app(trains: [train_at(600), train_at(605)].first_items(each(1, 2)))
  expect comparison_of(app).totals() == [
    "All sound 71.3 dB",
    "Trains, matched or shared 71.2 dB",
    "Trains' approach and fading 52.2 dB",
    "Other noises and background 34.9 dB",
  ]

  expect screen_of(app, "2").contains("Peak 92.0 dB at 00:10:00.0  SEL 102.0 dB in 10 s")
  expect app.navigator.analysis.findings.noises.is_empty()
}

type Source = train | end | other

// A steady sound, and the line under "All sound" that it belongs in.
data Step { seconds: Int, decibels: Int, source: Source }

// The sound just before or after a passage. If it's long and loud enough, it's a noise of its own.
fn random_end(edit rng: random.Rng, has_train: Bool) -> Step {
  seconds = [0, 3, 20, 59, 60, 70][rng.below(6)]
  decibels = [40, 44, 45, 60, 70][rng.below(5)]
  is_event = seconds >= 60 and decibels >= 45
  Step { seconds, decibels, source: if has_train and not is_event { :end } else { :other } }
}

test "each sound counts in the line of what made it" (seed: Int) {
  set_time_limit(120s)
  quiet = Step { seconds: 400, decibels: 35, source: :other }
  var rng = random.new(seed), steps: List<Step> = [quiet], trains = List<Train>()
  for _ in 0..rng.between(1, 3) {
    train_count = rng.below(3)
    steps.push(random_end(edit rng, train_count > 0))
    for _ in 0..train_count { trains.push(train_at(steps.sum(step => step.seconds))) }
    source = if train_count > 0 { Source.train } else { :other }
    steps.push(Step { seconds: rng.between(3, 30), decibels: rng.between(91, 95), source })
    steps += [random_end(edit rng, train_count > 0), quiet]
  }

  rows = rows_of(screen_of(app_of(steps.map(step => (step.seconds, step.decibels)), trains), "4"))
  for (source, title) in [
    (Source.other, "Other noises and background"),
    (Source.end, "Trains' approach and fading"),
    (Source.train, "Trains, matched or shared"),
  ] {
    var power = 0.0
    for step in steps {
      if step.source == source {
        power += F64(step.seconds) * F64(10).pow(F64(step.decibels) / 10.0)
      }
    }

    mean = 10.0 * (power / F64(steps.sum(step => step.seconds))).log10()
    expected = if power == 0.0 { "{title} none" } else { "{title} {mean.to_fixed(1)} dB" }
    expect rows.first_where(row => row.starts_with(title)) == expected
  }
}

test "an event that's struck out takes its ends with it" {
  expect comparison_of(fading_app(), "2x").totals() == [
    "All sound 71.3 dB",
    "Trains, matched or shared none",
    "Trains' approach and fading none",
    "Other noises and background 71.3 dB",
  ]
}

test "an end that's a noise of its own isn't fading" {
  expect comparison_of(fading_app(70)).totals() == [
    "All sound 71.4 dB",
    "Trains, matched or shared 71.2 dB",
    "Trains' approach and fading 49.2 dB",
    "Other noises and background 57.7 dB",
  ]
}

type Change = strike_out | narrow | widen | lower | raise

test "a change to one criterion keeps the others" (changes: List<Change>) {
  var keys = "{home}n", window = 90, limit = 81, is_struck_out = false
  for change in changes.first_items(8) {
    match change {
      :strike_out => (keys, is_struck_out) = ("{keys}x", not is_struck_out)
      :narrow => (keys, window) = ("{keys}[", window - 10)
      :widen => (keys, window) = ("{keys}]", window + 10)
      :lower => (keys, limit) = ("{keys}\{", limit - 1)
      :raise => (keys, limit) = ("{keys}}", limit + 1)
    }
  }

  screen = screen_of(app_of([(50, 40), (10, 93), (50, 40)], [train_at(50, "A")]), keys)
  expect screen.contains("±{window} s  ≥{limit}.0 dB")
  expect screen.contains(if is_struck_out { "figures: struck out" } else { "● A matched" })
}

test "a selected noise that becomes a train's event is shown as that train" {
  app = app_of([(200, 40), (10, 90), (490, 40)], [train_at(105, "A")])
  expect screen_of(app, "{home}o").contains("? Other noise")
  expect screen_of(app, "{home}o]{each("", "2")}").contains("● A matched")
}

test "each key moves or zooms by one step" {
  (keys, expected) = each(
    ("lllh", "00:00:04.0 +2 s"),
    ("lll{left}", "00:00:04.0 +2 s"),
    ("LLH", "00:02:20.0 +2 s"),
    ("{page_down}{page_down}{page_up}", "00:02:20.0 +2 s"),
    ("-", "00:00:00.0 +5 s"),
    (down, "00:00:00.0 +5 s"),
    (up, "00:00:00.0 +1 s"),
  )

  expect screen_of(busy_app(), "{home}++{keys}").contains(expected)
}

test "the cursor selects the loudest mark in its column, and the list opens there" {
  // Each column is 100 s, and the second has three noises.
  app = app_of([(110, 40), (5, 70), (20, 40), (5, 80), (20, 40), (5, 60), (6835, 40)])
  expect screen_of(app, "{home}l{each("", "3")}").contains("Peak 80.0 dB at 00:02:15.0")
}

test "two missing trains that were due together are both named on the chart" {
  app = app_of([(700, 40)], [train_at(100, "A"), train_at(100, "B")])
  expect rows_of(screen_of(app, "")).has("missing ✗ ✗ A + B")
}

test "where there's room, the chart names each train once, in its own lane" (seed: Int) {
  var rng = random.new(seed), steps = List<(Int, Int)>(), trains = List<Train>()
  var lanes_of_trains = List<Status>()
  for slot in 0..3 {
    (is_heard, count) = (rng.chance(0.5), rng.below(4))
    steps += [(20, 40), (10, if is_heard { 90 } else { 40 }), (200, 40)]
    for _ in 0..count {
      trains.push(train_at(230 * slot + 20, "N{trains.size}"))
      lanes_of_trains.push(
        if not is_heard { :missing } else if count == 1 { :matched } else { :shared }
      )
    }
  }

  rows = rows_of(screen_of(app_of(steps, trains), ""))
  for at, train in trains {
    lane =
      rows.first_where(row => row.starts_with(lanes_of_trains[at].name)) else panic("it's drawn")
    expect lane.count(train.name) == 1
  }
}

test "every line of the help fits in 80 columns, and can be scrolled to" {
  shown = screen_of(busy_app(), "?") + screen_of(busy_app(), "?{end}")
  for line in help.lines() { expect shown.contains(line) }
}

test "the comparison gives the shift, and so does the chart while nothing is selected" {
  (seconds, line) = each((-120, "Log shifted by -120 s"), (45, "Log shifted by +45 s"))
  for keys in ["", "4", "n4", "n{home}"] {
    expect screen_of(busy_app(seconds), keys).contains(line)
    expect not screen_of(busy_app(), keys).contains("Log shifted")
  }

  expect not screen_of(busy_app(seconds), "n").contains("Log shifted")
  expect screen_of(app_of([(700, 40)], shift_seconds: seconds), "").contains(line)
}

test "the chart's cursor, axis and marks go by the shifted times" {
  screen = screen_of(busy_app(-120), home)
  expect screen.contains("Wed 31 Dec 23:58:00.0 +10 s") and screen.contains("└┴23:58─")
  expect screen.contains("  noise ? {" ".repeat(5)}?{" ".repeat(29)}?\n")
  expect screen_of(busy_app(-120), "{home}o").contains("Peak 90.0 dB at 23:58:50.0")
}

// It has every message at once, and more types than the comparison has rows for.
fn crowded_app(shift_seconds: Int) -> App {
  trains = List.filled_by(20, at => train_at(9000, "N{at}", "Type {at}"))
  var app = app_of([(700, 40)], trains, shift_seconds)
  app.file_notices.stray_rows = 2
  app.file_notices.save_failure = "the disk is full"
  _ = type_keys(edit app, "2g1")
  app
}

test "at 80 by 24, the shift hides no other message" {
  (plain, shifted) = (crowded_app(0), crowded_app(-86_400))
  expect rows_of(screen_of(shifted, "")).last_items(6).first_items(5) == [
    "Press n for the next mark, or Enter to zoom to the nearest.",
    "In the corrections file, 2 rows fit nothing here, and will be kept.",
    "Log shifted by -86400 s",
    "Not saved: the disk is full",
    "Picked up N0: select its event, and press g. Esc puts it down.",
  ]

  heading = comparison_of(plain).heading
  expected = rows_of(screen_of(plain, "4"))
    .map(row => if row == heading { "{row} Log shifted by -86400 s" } else { row })
  expect rows_of(screen_of(shifted, "4")) == expected
}
