// Draws the strip chart: a bar for each column's energy mean, and a dot for its peak.
import extra/tui { Frame, Style }
import ./level
import ./looks { muted }
import ./navigator { Navigator }
import ./recording { Recording }
import ./ticks { day, hour, minute, second }
import ./time_text { day_text, minute_text, second_text }
import ./viewport { Viewport }

// The columns to the left of the chart, for its labels.
pub const gutter = 10

const eighths: [Str; 9] = [" ", "▁", "▂", "▃", "▄", "▅", "▆", "▇", "█"]

// The decibels at the bottom and the top of the chart. They're the same at every zoom.
data Scale { low: F64, high: F64, rows: Int }

fn Scale.new(recording: Recording, rows: Int) -> Scale {
  record = recording.record
  low = level.decibels(recording.lowest_background) - 3.0
  Scale { low, high: max(level.decibels(record.summary(record.span()).peak), low + 20.0), rows }
}

// In eighths of a row. A level under the scale still shows, so that it can't be taken for a gap.
fn Scale.height(self, decibels: F64) -> Int {
  share = (decibels - @low) / (@high - @low)
  (share * F64(@rows * 8)).round().to_int_clamped(1, @rows * 8)
}

fn Scale.row_of(self, decibels: F64) -> Int { @rows - 1 - (@height(decibels) - 1) / 8 }

pub fn draw_levels(edit frame: Frame, navigator: Navigator) {
  if frame.rows == 0 { return }

  scale = Scale(navigator.analysis.recording.value, frame.rows)
  draw_scale(edit frame, scale)
  viewport = navigator.viewport
  if navigator.selected is some(:train(train)) {
    expected = navigator.analysis.findings.survey.trains[train].expected()
    draw_rule(edit frame, viewport.column_of(expected), "┊", muted)
  }

  draw_rule(edit frame, viewport.column_of(viewport.cursor), "│", Style {})
  for column in 0..viewport.columns {
    draw_bar(edit frame, navigator, scale, column)
    if navigator.analysis.recording.record.has_gap_in(viewport.column_span(column)) {
      frame.put(gutter + column, scale.rows - 1, "░", Style {})
    }
  }
}

fn draw_scale(edit frame: Frame, scale: Scale) {
  for row in 0..scale.rows { frame.put(gutter - 1, row, "│", muted) }
  decibels_per_row = (scale.high - scale.low) / F64(scale.rows)
  interval = [5, 10, 20, 50].first_where(step => F64(step) >= 1.5 * decibels_per_row) else 100
  for decibels in 0..=200 by interval {
    if scale.low <= F64(decibels) <= scale.high {
      frame.put(0, scale.row_of(F64(decibels)), "{"{decibels} dB".pad_start(gutter - 2)} ┤", muted)
    }
  }
}

fn draw_rule(edit frame: Frame, column: Int, glyph: Str, style: Style) {
  if column < 0 { return }
  for row in 0..frame.rows { frame.put(gutter + column, row, glyph, style) }
}

fn draw_bar(edit frame: Frame, navigator: Navigator, scale: Scale, column: Int) {
  span = navigator.viewport.column_span(column)
  recording = navigator.analysis.recording
  summary = recording.record.summary(span)
  (some(mean), some(background)) = (summary.mean(), recording.background_in(span)) else return

  // What rises above the background has the color of the column's loudest event.
  style = if navigator.analysis.findings.loudest_in(span) is some(mark) and mark.event is not none {
    looks.style(mark.status)
  } else {
    muted
  }

  frame.put(gutter + column, scale.row_of(level.decibels(summary.peak)), "·", style)
  height = scale.height(mean)
  background_row = scale.row_of(level.decibels(background))
  for row in scale.row_of(mean)..scale.rows {
    filled = min(height - (scale.rows - 1 - row) * 8, 8)
    frame.put(
      gutter + column,
      row,
      eighths[filled],
      if row < background_row { style } else { muted },
    )
  }
}

const label_intervals: List<Int> = [1, 2, 5, 10, 30].map(n => n * second)
  + [1, 2, 5, 10, 30].map(n => n * minute)
  + [1, 2, 3, 6, 12].map(n => n * hour)

// Labels round times along one row. At midnight the label is the date.
pub fn draw_axis(edit frame: Frame, viewport: Viewport) {
  frame.put(gutter - 1, 0, "└{"─".repeat(viewport.columns)}", muted)
  room = 12 * viewport.step
  interval = label_intervals.first_where(length => length >= room) else room.round_up(day)
  visible = viewport.visible()
  for tick in visible.start.ceil_div(interval) * interval..visible.end by interval {
    label = if tick % day == 0 {
      day_text(tick)
    } else if interval >= minute {
      minute_text(tick)
    } else {
      second_text(tick)
    }

    column = viewport.column_of(tick)
    frame.put(gutter + column, 0, "┴", muted)
    if column + label.size < viewport.columns { frame.append(label, Style {}) }
  }
}
