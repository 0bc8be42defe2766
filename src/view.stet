// What the screen shows, and what each key does.
import extra/term_ui as ui
import ./app { App }
import ./chart
import ./findings { Kind }
import ./lanes
import ./looks
import ./wording

// This runs again after every key, so it changes the state only inside a handler.
pub fn show(edit app: App) {
  show_chart(edit app)
  if is_typed('q') { ui.quit() }
}

fn is_typed(key: Char) -> Bool { ui.is_pressed(:char(key)) }

fn show_chart(edit app: App) {
  ui.with_size((columns, _) => {
    // This isn't in a handler, but doing it again changes nothing.
    app.viewport.resize(max(columns - chart.gutter, 1))
    ui.canvas((edit frame) => chart.draw_levels(edit frame, app))
    ui.canvas(height: :fixed(1), (edit frame) => chart.draw_axis(edit frame, app.viewport))
    ui.canvas(height: :fixed(Kind.all.size), (edit frame) => lanes.draw(edit frame, app))
  })

  ui.label(wording.cursor_line(app))
  ui.label("←→ move  ↑↓ zoom  0 whole  q quit", style: looks.muted)
  handle_chart_keys(edit app)
}

fn handle_chart_keys(edit app: App) {
  page = app.viewport.columns
  whole = app.recording.record.span()
  if ui.is_pressed(:left) or is_typed('h') { app.viewport.move_by(-1) }
  if ui.is_pressed(:right) or is_typed('l') { app.viewport.move_by(1) }
  if ui.is_pressed(:page_up) or is_typed('H') { app.viewport.move_by(-page) }
  if ui.is_pressed(:page_down) or is_typed('L') { app.viewport.move_by(page) }
  if ui.is_pressed(:home) { app.viewport.go_to(whole.start) }
  if ui.is_pressed(:end) { app.viewport.go_to(whole.end - 1) }
  if ui.is_pressed(:up) or is_typed('+') or is_typed('=') { app.viewport.zoom_in() }
  if ui.is_pressed(:down) or is_typed('-') { app.viewport.zoom_out() }
  if is_typed('0') { app.viewport.show_whole() }
}
