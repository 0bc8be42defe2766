// What the screen shows, and what each key does.
import extra/term_ui as ui
import extra/tui
import ./app { App, Direction, Page }
import ./chart
import ./findings { Status }
import ./lanes
import ./looks
import ./tables
import ./time_text { when_text }
import ./wording

// This runs again after every key, so it changes the state only inside a handler.
pub fn show(edit app: App) {
  // This sees every key, even one that a list or the prompt takes, or that means nothing.
  ui.intercept_keys(event => {
    if event is not :key(:char('x'), :plain) { app.just_struck_out = none }
    false
  })

  show_header(app)
  match app.page {
    :chart => show_chart(edit app)
    :trains => {
      app.train_row = tables.show_trains(app.analysis, app.train_row)
      if pressed_jump() is some((direction, statuses)) { app.jump_in_list(direction, statuses) }
      show_list_details(edit app)
    }
    :noises => {
      app.noise_row = tables.show_noises(app.analysis, app.noise_row)
      show_list_details(edit app)
    }
    :comparison => app.comparison_row = tables.show_comparison(app.analysis, app.comparison_row)
    :help => {
      lines = help.lines()
      ui.scroll_list("help", lines.size, at => ui.label(lines[at]))
    }
  }

  if app.save_failure is some(reason) { ui.text("Not saved: {reason}", style: looks.warning) }
  if app.picked_up is some(train) {
    ui.text(wording.picked_up_line(app.analysis, train, app.current_event()), style: tui.Style {
      bold: true,
    })
  }

  ui.row(gap: 1, () => {
    ui.label(hint(app.page), style: looks.muted, width: :fill)
    ui.label(wording.criteria_text(app.analysis))
  })

  show_prompt(edit app)
  if is_typed('x') { app.toggle_struck_out() }
  if is_typed('d') { app.ask_for_delay() }
  if is_typed('g') { app.pick_up_or_place() }
  if is_typed('c') and app.current_train() is some(train) { app.apply(:toggle_cancelled(train)) }
  if is_typed('e') and app.current_train() is some(train) { app.apply(:toggle_left_out(train)) }
  if is_typed('[') { app.apply(:widen_window(-10)) }
  if is_typed(']') { app.apply(:widen_window(10)) }
  if is_typed('{') { app.apply(:raise_min_peaks(-1)) }
  if is_typed('}') { app.apply(:raise_min_peaks(1)) }
  for page in Page.all {
    if is_typed(page.key) { app.open(page) }
  }

  if ui.is_pressed(:escape) {
    if app.picked_up is none { app.open(:chart) } else { app.picked_up = none }
  }

  if is_typed('q') { ui.quit() }
}

fn is_typed(key: Char) -> Bool { ui.is_pressed(:char(key)) }

table hint(page: Page) -> Str {
  :chart               => "←→ move  ↑↓ zoom  n/p next  Enter passage  0 whole  q quit"
  :trains              => "↑↓ move  s shared  m missing  Enter passage  q quit"
  :noises              => "↑↓ move  x strike out  Enter passage  q quit"
  :comparison or :help => "↑↓ move  Esc chart  q quit"
}

const help = """
  Chart
    A bar is the energy mean (Leq) of its column, and a dot is the peak.
    Gray is background, ░ is a gap, and ┊ is when the selected train is expected.
    SEL is an event's total energy, as the level that would hold it in 1 s.

  Keys
    ← → or h l     move a column       ↑ ↓ or + -   zoom in, out
    PgUp PgDn H L  move a screen       Enter        zoom to the passage
    Home End       first, last reading 0            show the whole record

    n p   next, previous mark
    t T   next, previous ● matched train: it has an event to itself
    s S   next, previous ◆ shared train: its event holds another train too
    m M   next, previous ✗ missing train: it was never heard
    o O   next, previous ? other noise: an event with no train

    x     strike out the selected event as not a train, or put it back
    [ ]   narrow, widen the window (±) for an early or late train
    \{ }   lower, raise each type's quietest peak (≥ shows the lowest)
    d g   give the selected train a delay: type it, or take it from an event
    c e   mark it cancelled, leave it out of the comparison (↓ for more)

  Corrections (* flags a corrected train in the list)
    d     ask for its delay, in whole seconds from -86400 to 86400. Enter
          accepts, blank or 0 removes it, and Esc changes nothing
    g     pick it up. Select any event, on the chart or in a list, and press
          g again to delay the train to that peak. Esc puts it down
    c     mark it cancelled, or take that back. It counts as missing, and the
          others are paired and compared as if it weren't in the timetable
    e     leave it out of the comparison, or take that back

    A delayed train is expected at its timetabled time plus its delay, and
    every other rule still applies. The list and lateness go by the timetable.

    With --corrections FILE, corrections and struck-out events are read at the
    start, and saved at each change. Without it, nothing is written. If the
    screen says that a save failed, the next change or q tries again.
  """

fn show_header(app: App) {
  var tabs = List<tui.Run>(), counts = List<tui.Run>()
  for page in Page.all {
    tabs.push(tui.Run {
      text: " {page.key} {page.title} ",
      style: tui.Style { reverse: page == app.page },
    })
  }

  for status in Status.all {
    counts.push(tui.Run {
      text: "  {looks.glyph(status)} {app.analysis.findings.count(status)}",
      style: looks.style(status),
    })
  }

  ui.row(() => {
    ui.styled_text(tabs, wraps: false, width: :fill)
    ui.styled_text(counts, wraps: false)
  })
}

fn show_prompt(edit app: App) {
  edit prompt = app.prompt else return
  train = app.analysis.findings.survey.trains[prompt.train]
  var is_answered = false, is_dismissed = false
  ui.dialog("delay", "Delay of {train.name}", width: :fixed(60), () => {
    ui.label("Due {when_text(train.due.tick)}, with a delay of {train.correction.delay} s")
    is_answered = ui.text_input("seconds", edit prompt.answer, placeholder: "seconds late")
    if prompt.is_refused {
      ui.label("Refused: give whole seconds from -86400 to 86400", style: looks.warning)
    }

    ui.label("Enter accepts, blank or 0 removes it, Esc goes back", style: looks.muted)
    is_dismissed = ui.is_pressed(:escape)
  })

  if is_answered { app.accept_delay() }
  if is_dismissed { app.prompt = none }
}

fn show_chart(edit app: App) {
  ui.with_size((columns, _) => {
    // This isn't in a handler, but doing it again changes nothing.
    app.viewport.resize(max(columns - chart.gutter, 1))
    ui.canvas((edit frame) => chart.draw_levels(edit frame, app))
    ui.canvas(height: :fixed(1), (edit frame) => chart.draw_axis(edit frame, app.viewport))
    ui.canvas(height: :fixed(Status.all.size), (edit frame) => lanes.draw(edit frame, app))
  })

  ui.label(wording.cursor_line(app.analysis, app.viewport))
  show_details(app)
  handle_chart_keys(edit app)
}

fn show_list_details(edit app: App) {
  ui.separator()
  show_details(app)
  if ui.is_pressed(:enter) and app.current_mark() is some(mark) { app.zoom_to(mark.subject) }
}

fn show_details(app: App) {
  // Every mark gets the row for corrections, so that the chart doesn't jump with the selection.
  rows = if app.analysis.has_corrected_trains() { 4 } else { 3 }
  ui.column(height: :fixed(rows), () => {
    mark = app.current_mark() else {
      if app.page is :chart { show_chart_messages(app) }
      return
    }

    [title, figures, verdict] = wording.describe(app.analysis, mark)
    ui.label("{looks.glyph(mark.status)} {title}", style: tui.Style {
      ..looks.style(mark.status),
      bold: true,
    })

    ui.label("  {figures}")
    ui.label("  {verdict}")
    if mark.subject is :train(at) and app.analysis.findings.survey.trains[at].is_corrected() {
      ui.label(
        "{looks.corrected} {wording.corrections_line(app.analysis.findings.survey.trains[at])}"
      )
    }
  })
}

// These take the place of a mark's details, so there's room for three.
fn show_chart_messages(app: App) {
  if not app.analysis.findings.marks.is_empty() {
    ui.label("Press n for the next mark, or Enter to zoom to the nearest.", style: looks.muted)
  }

  if app.stray_rows > 0 { ui.label(wording.strays_line(app.stray_rows)) }
  if wording.shift_line(app.analysis) is some(line) { ui.label(line) }
}

// The keys that jump forward and backward, and the marks that they stop at.
const jumps: List<(Char, Char, List<Status>)> = [
  ('n', 'p', [:matched, :shared, :missing, :noise]),
  ('t', 'T', [:matched]),
  ('s', 'S', [:shared]),
  ('m', 'M', [:missing]),
  ('o', 'O', [:noise]),
]

fn pressed_jump() -> (Direction, List<Status>)? {
  var pressed: (Direction, List<Status>)? = none
  for (forward, backward, statuses) in jumps {
    if is_typed(forward) { pressed = (:forward, statuses) }
    if is_typed(backward) { pressed = (:backward, statuses) }
  }

  pressed
}

fn handle_chart_keys(edit app: App) {
  page = app.viewport.columns
  whole = app.analysis.recording.record.span()
  if ui.is_pressed(:left) or is_typed('h') { app.move_by(-1) }
  if ui.is_pressed(:right) or is_typed('l') { app.move_by(1) }
  if ui.is_pressed(:page_up) or is_typed('H') { app.move_by(-page) }
  if ui.is_pressed(:page_down) or is_typed('L') { app.move_by(page) }
  if ui.is_pressed(:home) { app.go_to(whole.start) }
  if ui.is_pressed(:end) { app.go_to(whole.end - 1) }
  if ui.is_pressed(:up) or is_typed('+') or is_typed('=') { app.viewport.zoom_in() }
  if ui.is_pressed(:down) or is_typed('-') { app.viewport.zoom_out() }
  if is_typed('0') { app.viewport.show_whole() }
  if ui.is_pressed(:enter) { app.zoom_to_selection() }
  if pressed_jump() is some((direction, statuses)) { app.jump(direction, statuses) }
}
