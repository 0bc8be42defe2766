// What the screen shows, and what each key does.
import extra/term_ui as ui
import extra/tui
import ./analysis { Analysis }
import ./app { App }
import ./chart
import ./findings { Status }
import ./lanes
import ./looks
import ./navigator { Direction, Navigator, Page }
import ./tables
import ./wording

// This runs again after every key, so it changes the state only inside a handler.
pub fn show(edit app: App) {
  edit navigator = app.navigator
  show_header(navigator)
  show_page(edit navigator, app.file_notices.stray_rows)
  if app.file_notices.save_failure is some(reason) {
    ui.text("Not saved: {reason}", style: looks.warning)
  }

  app.pick_up.show(navigator)
  show_footer(navigator)
  app.delay_prompt.show(edit navigator)

  // The first to ask for a key gets it, so Esc puts a train down before it opens the chart.
  app.strike_out.handle_keys(edit navigator)
  app.delay_prompt.handle_keys(navigator)
  app.pick_up.handle_keys(edit navigator)
  handle_other_keys(edit navigator)
}

fn show_page(edit navigator: Navigator, stray_rows: Int) {
  match navigator.page {
    :chart => show_chart(edit navigator, stray_rows)
    :trains => {
      navigator.train_row = tables.show_trains(navigator.analysis, navigator.train_row)
      if pressed_jump() is some((direction, statuses)) {
        navigator.jump_in_list(direction, statuses)
      }

      show_list_details(edit navigator)
    }
    :noises => {
      navigator.noise_row = tables.show_noises(navigator.analysis, navigator.noise_row)
      show_list_details(edit navigator)
    }
    :comparison => navigator.comparison_row =
      tables.show_comparison(navigator.analysis, navigator.comparison_row)
    :help => {
      lines = help.lines()
      ui.scroll_list("help", lines.size, at => ui.label(lines[at]))
    }
  }
}

fn handle_other_keys(edit navigator: Navigator) {
  if is_typed('c') and navigator.current_train() is some(train) {
    navigator.apply(:toggle_cancelled(train))
  }

  if is_typed('e') and navigator.current_train() is some(train) {
    navigator.apply(:toggle_left_out(train))
  }

  if is_typed('[') { navigator.apply(:widen_window(-10)) }
  if is_typed(']') { navigator.apply(:widen_window(10)) }
  if is_typed('{') { navigator.apply(:raise_min_peaks(-1)) }
  if is_typed('}') { navigator.apply(:raise_min_peaks(1)) }
  for page in Page.all {
    if is_typed(page.key) { navigator.open(page) }
  }

  if ui.is_pressed(:escape) { navigator.open(:chart) }
  if is_typed('q') { ui.quit() }
}

fn is_typed(key: Char) -> Bool { ui.is_pressed(:char(key)) }

table hint(page: Page) -> Str {
  :chart               => "←→ move  ↑↓ zoom  n/p next  Enter passage  0 whole  q quit"
  :trains              => "↑↓ move  s shared  m missing  Enter passage  q quit"
  :noises              => "↑↓ move  x strike out  Enter passage  q quit"
  :comparison or :help => "↑↓ move  Esc chart  q quit"
}

const help = """
  Chart
    A bar is the energy mean (Leq) of its column, and a dot is the peak.
    Gray is background, ░ is a gap, and ┊ is when the selected train is expected.
    SEL is an event's total energy, as the level that would hold it in 1 s.

  Keys
    ← → or h l     move a column       ↑ ↓ or + -   zoom in, out
    PgUp PgDn H L  move a screen       Enter        zoom to the passage
    Home End       first, last reading 0            show the whole record

    n p   next, previous mark
    t T   next, previous ● matched train: it has an event to itself
    s S   next, previous ◆ shared train: its event holds another train too
    m M   next, previous ✗ missing train: it was never heard
    o O   next, previous ? other noise: an event with no train

    x     strike out the selected event as not a train, or put it back
    [ ]   narrow, widen the window (±) for an early or late train
    \{ }   lower, raise each type's quietest peak (≥ shows the lowest)
    d g   give the selected train a delay: type it, or take it from an event
    c e   mark it cancelled, leave it out of the comparison (↓ for more)

  Corrections (* flags a corrected train in the list)
    d     ask for its delay, in whole seconds from -86400 to 86400. Enter
          accepts, blank or 0 removes it, and Esc changes nothing
    g     pick it up. Select any event, on the chart or in a list, and press
          g again to delay the train to that peak. Esc puts it down
    c     mark it cancelled, or take that back. It counts as missing, and the
          others are paired and compared as if it weren't in the timetable
    e     leave it out of the comparison, or take that back

    A delayed train is expected at its timetabled time plus its delay, and
    every other rule still applies. The list and lateness go by the timetable.

    With --corrections FILE, corrections and struck-out events are read at the
    start, and saved at each change. Without it, nothing is written. If the
    screen says that a save failed, the next change or q tries again.
  """

fn show_header(navigator: Navigator) {
  var tabs = List<tui.Run>(), counts = List<tui.Run>()
  for page in Page.all {
    tabs.push(tui.Run {
      text: " {page.key} {page.title} ",
      style: tui.Style { reverse: page == navigator.page },
    })
  }

  for status in Status.all {
    counts.push(tui.Run {
      text: "  {looks.glyph(status)} {navigator.analysis.findings.count(status)}",
      style: looks.style(status),
    })
  }

  ui.row(() => {
    ui.styled_text(tabs, wraps: false, width: :fill)
    ui.styled_text(counts, wraps: false)
  })
}

fn show_footer(navigator: Navigator) {
  ui.row(gap: 1, () => {
    ui.label(hint(navigator.page), style: looks.muted, width: :fill)
    ui.label(wording.criteria_text(navigator.analysis))
  })
}

fn show_chart(edit navigator: Navigator, stray_rows: Int) {
  ui.with_size((columns, _) => {
    // This isn't in a handler, but doing it again changes nothing.
    navigator.viewport.resize(max(columns - chart.gutter, 1))
    ui.canvas((edit frame) => chart.draw_levels(edit frame, navigator))
    ui.canvas(height: :fixed(1), (edit frame) => chart.draw_axis(edit frame, navigator.viewport))
    ui.canvas(height: :fixed(Status.all.size), (edit frame) => lanes.draw(edit frame, navigator))
  })

  ui.label(wording.cursor_line(navigator.analysis, navigator.viewport))
  show_details(navigator, () => show_chart_messages(navigator.analysis, stray_rows))
  handle_chart_keys(edit navigator)
}

fn show_list_details(edit navigator: Navigator) {
  ui.separator()
  show_details(navigator, () => {})
  if ui.is_pressed(:enter) and navigator.current_mark() is some(mark) {
    navigator.zoom_to(mark.subject)
  }
}

// Calls `show_instead` if no mark is selected.
fn show_details(navigator: Navigator, show_instead: fn()) {
  // Every mark gets the row for corrections, so that the chart doesn't jump with the selection.
  rows = if navigator.analysis.has_corrected_trains() { 4 } else { 3 }
  ui.column(height: :fixed(rows), () => {
    mark = navigator.current_mark() else {
      show_instead()
      return
    }

    [title, figures, verdict] = wording.describe(navigator.analysis, mark)
    ui.label("{looks.glyph(mark.status)} {title}", style: tui.Style {
      ..looks.style(mark.status),
      bold: true,
    })

    ui.label("  {figures}")
    ui.label("  {verdict}")
    trains = navigator.analysis.findings.survey.trains
    if mark.subject is :train(at) and trains[at].is_corrected() {
      ui.label("{looks.corrected} {wording.corrections_line(trains[at])}")
    }
  })
}

// These take the place of a mark's details, so there's room for three.
fn show_chart_messages(analysis: Analysis, stray_rows: Int) {
  if not analysis.findings.marks.is_empty() {
    ui.label("Press n for the next mark, or Enter to zoom to the nearest.", style: looks.muted)
  }

  if stray_rows > 0 { ui.label(wording.strays_line(stray_rows)) }
  if wording.shift_line(analysis) is some(line) { ui.label(line) }
}

// The keys that jump forward and backward, and the marks that they stop at.
const jumps: List<(Char, Char, List<Status>)> = [
  ('n', 'p', [:matched, :shared, :missing, :noise]),
  ('t', 'T', [:matched]),
  ('s', 'S', [:shared]),
  ('m', 'M', [:missing]),
  ('o', 'O', [:noise]),
]

fn pressed_jump() -> (Direction, List<Status>)? {
  var pressed: (Direction, List<Status>)? = none
  for (forward, backward, statuses) in jumps {
    if is_typed(forward) { pressed = (:forward, statuses) }
    if is_typed(backward) { pressed = (:backward, statuses) }
  }

  pressed
}

fn handle_chart_keys(edit navigator: Navigator) {
  page = navigator.viewport.columns
  whole = navigator.analysis.recording.record.span()
  if ui.is_pressed(:left) or is_typed('h') { navigator.move_by(-1) }
  if ui.is_pressed(:right) or is_typed('l') { navigator.move_by(1) }
  if ui.is_pressed(:page_up) or is_typed('H') { navigator.move_by(-page) }
  if ui.is_pressed(:page_down) or is_typed('L') { navigator.move_by(page) }
  if ui.is_pressed(:home) { navigator.go_to(whole.start) }
  if ui.is_pressed(:end) { navigator.go_to(whole.end - 1) }
  if ui.is_pressed(:up) or is_typed('+') or is_typed('=') { navigator.viewport.zoom_in() }
  if ui.is_pressed(:down) or is_typed('-') { navigator.viewport.zoom_out() }
  if is_typed('0') { navigator.viewport.show_whole() }
  if ui.is_pressed(:enter) { navigator.zoom_to_selection() }
  if pressed_jump() is some((direction, statuses)) { navigator.jump(direction, statuses) }
}
