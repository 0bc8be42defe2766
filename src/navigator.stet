// Moves about an analysis: which page is open, what it has selected and what the chart shows.
import ./analysis { Analysis, Change }
import ./events { Event }
import ./findings { Mark, Status, Subject, is_subject_of, mark_of }
import ./ticks { Span }
import ./viewport { Viewport }

pub table Page | key: Char | title: Str {
  chart        | '1'       | "Chart"
  trains       | '2'       | "Trains"
  noises       | '3'       | "Noises"
  comparison   | '4'       | "Compare"
  help         | '?'       | "Help"
}

pub type Navigator {
  pub readonly analysis: Analysis,
  pub viewport: Viewport,
  pub readonly selected: Subject? = none,
  pub readonly page: Page = :chart,
  pub train_row: Size = 0,
  pub noise_row: Size = 0,
  pub comparison_row: Size = 0,
}
  // The selection is never left on a noise that has become a train's event.
  claim if @selected is some(subject) { is_subject_of(subject, @analysis.findings.survey) }
  claim every method { @analysis.follows(old @analysis) }

pub fn Navigator.new(take analysis: Analysis) -> Navigator {
  claim identical(result.analysis, analysis)

  whole = analysis.recording.record.span()

  // The first frame sets the real number of columns.
  viewport = Viewport(whole, 1, whole.start + whole.length() / 2)
  Navigator { analysis, viewport }
}

// Changes the analysis, and keeps the selection true to it.
pub fn Navigator.apply(edit self, change: Change) {
  @analysis.apply(change)

  // What was a noise may now be a train. And on the chart, the selection stays with an event that's
  // struck out, though its train loses it.
  if change is :toggle_struck_out(event) and @page is :chart {
    @selected = @analysis.findings.subject_in(event)
  } else if @selected is some(:noise(event)) {
    @selected = @analysis.findings.subject_in(event)
  }
}

pub fn Navigator.selected_mark(self) -> Mark? { mark_of(@analysis.findings.survey, try @selected) }

// A list opens at the mark that's selected on the chart.
pub fn Navigator.open(edit self, page: Page) {
  if @page is :chart {
    match @selected {
      some(:train(train)) => @train_row = train
      some(:noise(event)) =>
        @noise_row = @analysis.findings.noises.find(event) else panic("it's a noise")
      none => {}
    }
  }

  @page = page
}

// The mark that the open page has selected.
pub fn Navigator.current_mark(self) -> Mark? {
  claim if result is some(mark) { is_subject_of(mark.subject, @analysis.findings.survey) }

  survey = @analysis.findings.survey
  match @page {
    :chart => @selected_mark()
    :trains if @train_row < survey.trains.size => mark_of(survey, :train(@train_row))
    :noises => mark_of(survey, :noise(try @analysis.findings.noises.get(@noise_row)))
    :trains | :comparison | :help => none
  }
}

pub fn Navigator.current_train(self) -> Size? {
  :train(train) = (try @current_mark()).subject else return none
  train
}

pub fn Navigator.current_event(self) -> Event? {
  @analysis.findings.survey.events[try @current_mark()?.event]
}

// Moves to the next train in the list that has one of these statuses, if there is one.
pub fn Navigator.jump_in_list(edit self, direction: Direction, statuses: [Status]) {
  survey = @analysis.findings.survey
  rows = List
    .filled_by(survey.trains.size, row => row)
    .filter(row => statuses.has(mark_of(survey, :train(row)).status))
  found = match direction {
    :forward => rows.first_where(row => row > @train_row)
    :backward => rows.last_where(row => row < @train_row)
  }

  if found is some(row) { @train_row = row }
}

pub fn Navigator.move_by(edit self, columns: Int) {
  @viewport.move_by(columns)
  @select_under_cursor()
}

fn Navigator.select_under_cursor(edit self) {
  column = @viewport.cursor_span()
  if @selected_mark() is some(current) and current.span.overlaps(column) { return }

  mark = @analysis.findings.loudest_in(column)
  @selected = mark?.subject

  // With the cursor on the peak, zooming in leads to the passage.
  if mark is some(found) and column.has(found.at) { @viewport.go_to(found.at) }
}

// The cursor stays on this very tick, even if there's a mark elsewhere in its column.
pub fn Navigator.go_to(edit self, tick: Int) {
  @viewport.go_to(tick)
  @selected = @analysis.findings.loudest_in(Span { start: tick, end: tick + 1 })?.subject
}

pub type Direction = forward | backward

// Selects the next mark that has one of these statuses, if there is one.
pub fn Navigator.jump(edit self, direction: Direction, statuses: [Status]) {
  marks = @analysis.findings.marks
  (before, after) = if marks.find_where(mark => mark.subject == @selected) is some(at) {
    (at, at + 1)
  } else {
    at = marks.partition_point(mark => mark.at < @viewport.cursor)
    (at, at)
  }

  found = match direction {
    :forward => marks[after..].first_where(mark => statuses.has(mark.status))
    :backward => marks[..before].last_where(mark => statuses.has(mark.status))
  }

  mark = found else return
  @selected = mark.subject
  visible = @viewport.visible()
  if visible.has(mark.span.start) and visible.has(mark.span.end - 1) {
    @viewport.go_to(mark.at)
  } else {
    @viewport.center_on(mark.at)
  }
}

// Zooms to the selected mark, or else to the one nearest to the cursor.
pub fn Navigator.zoom_to_selection(edit self) {
  nearest =
    @analysis.findings.marks.min_by(mark => mark.span.distance_to(@viewport.cursor))?.subject
  if (@selected else nearest) is some(subject) { @zoom_to(subject) }
}

// Shows a passage with room on each side, or all of the time in which a missing train could have
// come.
pub fn Navigator.zoom_to(edit self, subject: Subject) {
  proved require is_subject_of(subject, @analysis.findings.survey)

  mark = mark_of(@analysis.findings.survey, subject)
  reach = max(mark.at - mark.span.start, mark.span.end - mark.at)
  window = @analysis.findings.survey.criteria.window
  @viewport.frame(mark.at, if mark.status is :missing { 2 * window } else { 3 * reach })
  @selected = subject
  @page = :chart
}
