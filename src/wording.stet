// The figures, put into words.
import ./app { App }
import ./level
import ./ticks

pub fn decibel_text(decibels: F64) -> Text { "{decibels.to_fixed(1)} dB" }

// What the cursor's column holds.
pub fn cursor_line(app: App) -> Text {
  viewport = app.viewport
  span = viewport.column_span(viewport.column_of(viewport.cursor))
  place = "{ticks.day_text(span.start)} {ticks.tenth_text(span.start)} +{ticks.length_text(viewport.step)}"
  summary = app.recording.record.summary(span)
  (some(mean), some(background)) =
    (summary.mean(), app.recording.background_in(span)) else return "{place}  no readings"

  peak = level.decibels(summary.peak).to_fixed(1)
  "{place}  Leq {decibel_text(mean)}  max {peak}  background {level.decibels(background).to_fixed(1)}"
}
