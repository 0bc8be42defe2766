// What the screen shows, and what each key does.
import extra/term_ui as ui
import extra/tui
import ./app { App }
import ./chart
import ./findings { Kind, Mark }
import ./lanes
import ./looks
import ./wording

// This runs again after every key, so it changes the state only inside a handler.
pub fn show(edit app: App) {
  show_chart(edit app)
  if is_typed('q') { ui.quit() }
}

fn is_typed(key: Char) -> Bool { ui.is_pressed(:char(key)) }

fn show_chart(edit app: App) {
  ui.with_size((columns, _) => {
    // This isn't in a handler, but doing it again changes nothing.
    app.viewport.resize(max(columns - chart.gutter, 1))
    ui.canvas((edit frame) => chart.draw_levels(edit frame, app))
    ui.canvas(height: :fixed(1), (edit frame) => chart.draw_axis(edit frame, app.viewport))
    ui.canvas(height: :fixed(Kind.all.size), (edit frame) => lanes.draw(edit frame, app))
  })

  ui.label(wording.cursor_line(app))
  show_details(app, app.selected_mark())
  ui.label(
    "←→ move  ↑↓ zoom  n/p next/previous  Enter passage  0 whole  q quit",
    style: looks.muted,
  )
  handle_chart_keys(edit app)
}

fn show_details(app: App, selected: Mark?) {
  ui.column(height: :fixed(3), () => {
    mark = selected else return
    [title, figures, verdict] = wording.describe(app, mark)
    ui.label("{looks.glyph(mark.kind)} {title}", style: tui.Style {
      ..looks.style(mark.kind),
      bold: true,
    })

    ui.label("  {figures}")
    ui.label("  {verdict}")
  })
}

// The keys that jump forward and backward, and the marks that they stop at.
const jumps: List<(Char, Char, List<Kind>)> = [
  ('n', 'p', [:matched, :shared, :missing, :noise]),
  ('t', 'T', [:matched]),
  ('s', 'S', [:shared]),
  ('m', 'M', [:missing]),
  ('o', 'O', [:noise]),
]

fn handle_chart_keys(edit app: App) {
  page = app.viewport.columns
  whole = app.recording.record.span()
  if ui.is_pressed(:left) or is_typed('h') { app.move_by(-1) }
  if ui.is_pressed(:right) or is_typed('l') { app.move_by(1) }
  if ui.is_pressed(:page_up) or is_typed('H') { app.move_by(-page) }
  if ui.is_pressed(:page_down) or is_typed('L') { app.move_by(page) }
  if ui.is_pressed(:home) { app.go_to(whole.start) }
  if ui.is_pressed(:end) { app.go_to(whole.end - 1) }
  if ui.is_pressed(:up) or is_typed('+') or is_typed('=') { app.viewport.zoom_in() }
  if ui.is_pressed(:down) or is_typed('-') { app.viewport.zoom_out() }
  if is_typed('0') { app.viewport.show_whole() }
  if ui.is_pressed(:enter) { app.zoom_to_selection() }
  for (forward, backward, kinds) in jumps {
    if is_typed(forward) { app.jump(:forward, kinds) }
    if is_typed(backward) { app.jump(:backward, kinds) }
  }
}
