import random
import ./scenes { train_at }
import ./screens { app_of, screen_of }

// On a screen of 24 rows, these come after the top line.
const chart_rows = 13

// The glyphs in one of the chart's columns, from the top down.
fn glyphs_in(screen: Str, column: Int) -> List<Char> {
  screen.lines()[1..1 + chart_rows].map(line => line.char_list().get(gutter + column) else ' ')
}

// In eighths of a row.
fn bar_height(glyphs: [Char]) -> Int {
  glyphs.sum(glyph => if glyph is '▁'..='█' { Int(glyph) - Int('▁') + 1 } else { 0 })
}

test "at any zoom and place, each bar is the energy mean of its column's readings" (seed: Int) {
  set_time_limit(120s)
  var rng = random.new(seed)
  steps = List.filled_by(rng.between(1, 100), _ => (rng.between(1, 6), rng.between(30, 100)))
  var app = app_of(steps)
  columns = rng.between(1, 90)
  app.navigator.viewport.resize(columns)
  for _ in 0..rng.below(7) { app.navigator.viewport.zoom_in() }
  app.navigator.viewport.move_by(rng.between(-100, 100))

  screen = screen_of(app, "", (gutter + columns, 24))
  scale = Scale(app.navigator.analysis.recording.value, chart_rows)
  (left, step) = (app.navigator.viewport.left, app.navigator.viewport.step)
  for column in 0..columns {
    glyphs = glyphs_in(screen, column)
    own = app.navigator.analysis.recording.record.readings.filter(
      reading => 0 <= reading.tick - left - column * step < step
    )
    if own.is_empty() {
      expect bar_height(glyphs) == 0
      continue
    }

    var power = 0.0
    for reading in own { power += F64(10).pow(F64(reading.level) / 1000.0) }
    share = (10.0 * (power / F64(own.size)).log10() - scale.low) / (scale.high - scale.low)
    expect (F64(bar_height(glyphs)) - max(share * F64(chart_rows * 8), 1.0)).abs() < 0.501

    // The highest glyph is the peak's dot, or else the bar that covers it.
    peak = own.map(reading => reading.level).max() else panic("it has readings")
    expect glyphs.find_where(glyph => glyph is '·' | '▁'..='█') == scale.row_of(F64(peak) / 100.0)
  }
}

test "the axis, a train's time and its mark line up with the bars" {
  // Each column is 10 s. The train is due at 100 s, is heard from 120 s and peaks at 130 s.
  app = app_of([(120, 40), (10, 85), (10, 90), (560, 40)], [train_at(100)])
  screen = screen_of(app, "T")
  expect glyphs_in(screen, 10)[0] == '┊' and glyphs_in(screen, 13)[0] == '█'
  expect screen.contains("└┴Thu 1 Jan──┴00:02──────┴00:04")
  expect screen.contains("matched ● {" ".repeat(13)}● T\n")
}
