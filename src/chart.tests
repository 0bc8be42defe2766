import random
import ./keys { home, right }
import ./scenes { train_at }
import ./screens { app_of, busy_app, screen_of }

// On a screen of 24 rows, these come after the top line.
const chart_rows = 13

// The glyphs in one of the chart's columns, from the top down.
fn glyphs_in(screen: Str, column: Int) -> List<Char> {
  screen.lines()[1..1 + chart_rows].map(line => line.char_list().get(gutter + column) else ' ')
}

// In eighths of a row.
fn bar_height(glyphs: [Char]) -> Int {
  glyphs.sum(glyph => if glyph is '▁'..='█' { Int(glyph) - Int('▁') + 1 } else { 0 })
}

test "at any zoom and place, each bar is the energy mean of its column's readings" (seed: Int) {
  set_time_limit(120s)
  var rng = random.new(seed)
  steps = List.filled_by(rng.between(1, 100), _ => (rng.between(1, 6), rng.between(30, 100)))
  var app = app_of(steps)
  columns = rng.between(1, 90)
  app.navigator.viewport.resize(columns)
  for _ in 0..rng.below(7) { app.navigator.viewport.zoom_in() }
  app.navigator.viewport.move_by(rng.between(-100, 100))

  screen = screen_of(app, "", (gutter + columns, 24))
  scale = Scale(app.navigator.analysis.recording.value, chart_rows)
  (left, step) = (app.navigator.viewport.left, app.navigator.viewport.step)
  for column in 0..columns {
    glyphs = glyphs_in(screen, column)
    own = app.navigator.analysis.recording.record.readings.filter(
      reading => 0 <= reading.tick - left - column * step < step
    )
    if own.is_empty() {
      expect bar_height(glyphs) == 0
      continue
    }

    var power = 0.0
    for reading in own { power += F64(10).pow(F64(reading.level) / 1000.0) }
    share = (10.0 * (power / F64(own.size)).log10() - scale.low) / (scale.high - scale.low)
    expect (F64(bar_height(glyphs)) - max(share * F64(chart_rows * 8), 1.0)).abs() < 0.501

    // The highest glyph is the peak's dot, or else the bar that covers it.
    peak = own.map(reading => reading.level).max() else panic("it has readings")
    expect glyphs.find_where(glyph => glyph is '·' | '▁'..='█') == scale.row_of(F64(peak) / 100.0)
  }
}

test "the axis, a train's time and its mark line up with the bars" {
  // Each column is 10 s. The train is due at 100 s, is heard from 120 s and peaks at 130 s.
  app = app_of([(120, 40), (10, 85), (10, 90), (560, 40)], [train_at(100)])
  screen = screen_of(app, "T")
  expect glyphs_in(screen, 10)[0] == '┊' and glyphs_in(screen, 13)[0] == '█'
  expect screen.contains("└┴Thu 1 Jan──┴00:02──────┴00:04")
  expect screen.contains("matched ● {" ".repeat(13)}● T\n")
}

test "a bar is as tall as its energy mean, with a dot at its peak" {
  rows = screen_of(app_of([(1, 80), (699, 40)]), "").lines().map(line => line.char_list())
  expect rows[1][gutter] == '·'
  row_of_70 = rows.find_where(row => row[3..5] == ['7', '0']) else panic("70 dB is labeled")
  expect rows[row_of_70 - 1].get(gutter) is some(' ') | none
  expect rows[row_of_70][gutter] is '▁'..='█'
}

test "a column shows the energy mean of its readings, at each zoom" {
  // Seventy columns of ten seconds, of which the first has one second at 80 dB.
  app = app_of([(1, 80), (699, 40)])
  expect screen_of(app, home).contains("00:00:00.0 +10 s  Leq 70.0 dB  max 80.0  background 40.0")
  expect screen_of(app, "{home}+").contains("+5 s  Leq 73.0 dB")
  expect screen_of(app, "{home}++").contains("+2 s  Leq 77.0 dB")
  expect screen_of(app, "{home}++++++").contains("+0.1 s  Leq 80.0 dB")
  expect screen_of(app, "{home}++{right}").contains("00:00:02.0 +2 s  Leq 40.0 dB")
  expect screen_of(app, "{home}+++0") == screen_of(app, home)
}

test "a gap isn't drawn or averaged as silence" {
  app = app_of([(5, 60), (15, 0), (680, 60)])
  expect screen_of(app, home).contains("Leq 60.0 dB") and screen_of(app, "").contains("░")
  expect screen_of(app, "{home}{right}").contains("no readings")
}

test "a gap that's shorter than a column still shows" {
  screen = screen_of(app_of([(5, 60), (1, 0), (694, 60)]), home)
  expect screen.count("░") == 1 and screen.contains("has a gap")
  expect not screen_of(app_of([(1, 60)]), home).contains("░")
}

test "the chart's cursor, axis and marks go by the shifted times" {
  screen = screen_of(busy_app(-120), home)
  expect screen.contains("Wed 31 Dec 23:58:00.0 +10 s") and screen.contains("└┴23:58─")
  expect screen.contains("  noise ? {" ".repeat(5)}?{" ".repeat(29)}?\n")
  expect screen_of(busy_app(-120), "{home}o").contains("Peak 90.0 dB at 23:58:50.0")
}
