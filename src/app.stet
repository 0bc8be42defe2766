// The viewer's state, and what the engineer can do to it.
import ./correction { Correction, Delay, delay_between, parse_delay }
import ./events { Event, are_apart }
import ./findings { Findings, Mark, Status, Subject, is_subject_of, mark_of }
import ./recording { Recording }
import ./survey { Criteria, MovedPeaks, PeakSetting, Survey, usual_min_peaks }
import ./ticks { Span }
import ./timetable { Train }
import ./viewport { Viewport }

pub table Page | key: Char | title: Str {
  chart        | '1'       | "Chart"
  trains       | '2'       | "Trains"
  noises       | '3'       | "Noises"
  comparison   | '4'       | "Compare"
  help         | '?'       | "Help"
}

// The question that `d` asks. `is_refused` says that the last answer wasn't a delay.
pub data DelayPrompt { train: Size, answer: Text = "", is_refused: Bool = false }

// The state is copied at each key, so what's large is frozen.
pub type App {
  pub readonly recording: Frozen<Recording>,
  pub readonly findings: Frozen<Findings>,
  pub viewport: Viewport,
  pub readonly selected: Subject? = none,
  pub readonly page: Page = :chart,
  pub train_row: Size = 0,
  pub noise_row: Size = 0,
  pub comparison_row: Size = 0,
  pub prompt: DelayPrompt? = none,
  // The train that's waiting to be shown its event.
  pub picked_up: Size? = none,
  // The event that the last key struck out, if that was in the train list.
  pub just_struck_out: Size? = none,
  // How many times the corrections or the struck-out events have changed.
  pub readonly revision: Int = 0,
  // How many of the corrections file's rows fitted nothing when it was opened.
  pub stray_rows: Int = 0,
  // Why the last save failed, if it did.
  pub save_failure: Text? = none,
}
  claim @findings.survey.events == @recording.events
  // The selection is never left on a noise that has become a train's event.
  claim if @selected is some(subject) { is_subject_of(subject, @findings.survey) }
  // Each train keeps its place, since the selection and the list's row are positions.
  claim every method {
    is_same_timetable(@findings.survey.trains, old @findings.survey.trains)
  }
  // Saves go by the revision, so it has to change whenever something that's saved does.
  claim every method {
    (@revision == old @revision) == is_saved_alike(@findings.survey, old @findings.survey)
  }

spec fn is_saved_alike(survey: Survey, other: Survey) -> Bool {
  survey.trains == other.trains and survey.criteria.struck_out == other.criteria.struck_out
}

spec fn is_same_timetable(trains: [Train], others: [Train]) -> Bool {
  trains.size == others.size and every at, train in trains {
    train.due == others[at].due and train.name == others[at].name and train.kind == others[at].kind
  }
}

pub fn App.new(take recording: Recording, trains: [Train], criteria: Criteria) -> App {
  claim identical(result.recording.value, recording)
  claim is_permutation(result.findings.survey.trains, trains)
  claim identical(result.findings.survey.criteria, criteria)

  findings = Findings(Survey(trains, recording.events, criteria))
  whole = recording.record.span()

  // The first frame sets the real number of columns.
  viewport = Viewport(whole, 1, whole.start + whole.length() / 2)
  App { recording: Frozen.of(recording), findings: Frozen.of(findings), viewport }
}

pub fn App.selected_mark(self) -> Mark? { mark_of(@findings.survey, try @selected) }

pub fn App.has_corrected_trains(self) -> Bool {
  @findings.survey.trains.any(train => train.is_corrected())
}

// A list opens at the mark that's selected on the chart.
pub fn App.open(edit self, page: Page) {
  if @page is :chart {
    match @selected {
      some(:train(train)) => @train_row = train
      some(:noise(event)) => @noise_row = @findings.noises.find(event) else panic("it's a noise")
      none => {}
    }
  }

  @page = page
}

// The mark that the open page has selected.
pub fn App.current_mark(self) -> Mark? {
  claim if result is some(mark) { is_subject_of(mark.subject, @findings.survey) }

  survey = @findings.survey
  match @page {
    :chart => @selected_mark()
    :trains if @train_row < survey.trains.size => mark_of(survey, :train(@train_row))
    :noises => mark_of(survey, :noise(try @findings.noises.get(@noise_row)))
    :trains | :comparison | :help => none
  }
}

fn App.current_train(self) -> Size? {
  :train(train) = (try @current_mark()).subject else return none
  train
}

pub fn App.current_event(self) -> Event? { @findings.survey.events[try @current_mark()?.event] }

// Moves to the next train in the list that has one of these statuses, if there is one.
pub fn App.jump_in_list(edit self, direction: Direction, statuses: [Status]) {
  survey = @findings.survey
  rows = List
    .filled_by(survey.trains.size, row => row)
    .filter(row => statuses.has(mark_of(survey, :train(row)).status))
  found = match direction {
    :forward => rows.first_where(row => row > @train_row)
    :backward => rows.last_where(row => row < @train_row)
  }

  if found is some(row) { @train_row = row }
}

pub fn App.move_by(edit self, columns: Int) {
  @viewport.move_by(columns)
  @select_under_cursor()
}

fn App.select_under_cursor(edit self) {
  column = @viewport.cursor_span()
  if @selected_mark() is some(current) and current.span.overlaps(column) { return }

  mark = @findings.loudest_in(column)
  @selected = mark?.subject

  // With the cursor on the peak, zooming in leads to the passage.
  if mark is some(found) and column.has(found.at) { @viewport.go_to(found.at) }
}

// The cursor stays on this very tick, even if there's a mark elsewhere in its column.
pub fn App.go_to(edit self, tick: Int) {
  @viewport.go_to(tick)
  @selected = @findings.loudest_in(Span { start: tick, end: tick + 1 })?.subject
}

pub type Direction = forward | backward

// Selects the next mark that has one of these statuses, if there is one.
pub fn App.jump(edit self, direction: Direction, statuses: [Status]) {
  marks = @findings.marks
  (before, after) = if marks.find_where(mark => mark.subject == @selected) is some(at) {
    (at, at + 1)
  } else {
    at = marks.partition_point(mark => mark.at < @viewport.cursor)
    (at, at)
  }

  found = match direction {
    :forward => marks[after..].first_where(mark => statuses.has(mark.status))
    :backward => marks[..before].last_where(mark => statuses.has(mark.status))
  }

  mark = found else return
  @selected = mark.subject
  visible = @viewport.visible()
  if visible.has(mark.span.start) and visible.has(mark.span.end - 1) {
    @viewport.go_to(mark.at)
  } else {
    @viewport.center_on(mark.at)
  }
}

// Zooms to the selected mark, or else to the one nearest to the cursor.
pub fn App.zoom_to_selection(edit self) {
  nearest = @findings.marks.min_by(mark => mark.span.distance_to(@viewport.cursor))?.subject
  if (@selected else nearest) is some(subject) { @zoom_to(subject) }
}

// Shows a passage with room on each side, or all of the time in which a missing train could have
// come.
pub fn App.zoom_to(edit self, subject: Subject) {
  proved require is_subject_of(subject, @findings.survey)

  mark = mark_of(@findings.survey, subject)
  reach = max(mark.at - mark.span.start, mark.span.end - mark.at)
  window = @findings.survey.criteria.window
  @viewport.frame(mark.at, if mark.status is :missing { 2 * window } else { 3 * reach })
  @selected = subject
  @page = :chart
}

// Says that the current event isn't a train, or takes that back. In the train list, the train has
// then lost the event and may have another, so the event is remembered for the next key.
pub fn App.toggle_struck_out(edit self) {
  event = (@just_struck_out else @current_mark()?.event) else return
  @just_struck_out = if @page is :trains and @just_struck_out is none { event } else { none }
  var criteria = copy @findings.survey.criteria
  if not criteria.struck_out.add(event) { _ = criteria.struck_out.swap_remove(event) }
  @pair_again(@findings.survey.trains, criteria)
  if @page is :chart { @selected = @findings.subject_in(event) }
}

pub fn App.toggle_cancelled(edit self) {
  train = @current_train() else return
  before = @findings.survey.trains[train].correction
  @correct(train, Correction { ..before, is_cancelled: not before.is_cancelled })
}

pub fn App.toggle_left_out(edit self) {
  train = @current_train() else return
  before = @findings.survey.trains[train].correction
  @correct(train, Correction { ..before, is_left_out: not before.is_left_out })
}

pub fn App.ask_for_delay(edit self) {
  if @current_train() is some(train) { @prompt = DelayPrompt { train } }
}

// Goes on asking if the answer is neither blank nor a delay.
pub fn App.accept_delay(edit self) {
  prompt = @prompt else return
  train = prompt.train
  delay = parse_delay(if prompt.answer.is_blank() { "0" } else { prompt.answer }) else {
    @prompt = DelayPrompt { ..prompt, is_refused: true }
    return
  }

  @prompt = none
  @set_delay(train, delay)
}

// Picks the current train up, or delays the one that's picked up to the current event's peak.
pub fn App.pick_up_or_place(edit self) {
  train = @picked_up else {
    @picked_up = @current_train()
    return
  }

  event = @current_event() else return
  delay = delay_between(@findings.survey.trains[train].due.tick, event.peak_at) else return
  @picked_up = none
  @set_delay(train, delay)
}

fn App.set_delay(edit self, train: Size, delay: Delay) {
  @correct(train, Correction { ..@findings.survey.trains[train].correction, delay })
}

fn App.correct(edit self, train: Size, correction: Correction) {
  spec before = old @findings.survey
  claim every at, after in @findings.survey.trains {
    after.correction == if at == train { correction } else { before.trains[at].correction }
  }

  claim identical(
    Criteria { ..@findings.survey.criteria, peak_setting: before.criteria.peak_setting },
    before.criteria,
  )
  claim if before.criteria.peak_setting is not :moved(_) {
    identical(@findings.survey.criteria, before.criteria)
  }

  var trains = copy @findings.survey.trains
  trains[train].correction = correction
  var criteria = copy @findings.survey.criteria
  if criteria.peak_setting is :moved(moved) {
    criteria.peak_setting = :moved(moved_again(moved, trains, @recording.events))
  }

  @pair_again(trains, criteria)
}

// The limits that the same keys would give if the files were opened with these corrections.
fn moved_again(moved: MovedPeaks, trains: [Train], events: [Event]) -> MovedPeaks {
  proved require are_apart(events)

  var limits = usual_min_peaks(trains, events, moved.window)
  for _ in 0..moved.decibels.abs() {
    limits = limits.moved_by(100 * moved.decibels.sign()) else break
  }

  MovedPeaks { ..moved, limits }
}

// Does nothing if the window would be less than nothing.
pub fn App.change_window(edit self, seconds: Int) {
  spec before = old @findings.survey.criteria
  spec wanted = before.window + seconds * ticks.second
  claim @findings.survey.criteria.window == if wanted >= 0 { wanted } else { before.window }
  claim identical(Criteria { ..@findings.survey.criteria, window: before.window }, before)

  criteria = @findings.survey.criteria
  window = criteria.window + seconds * ticks.second
  if window >= 0 {
    @pair_again(@findings.survey.trains, Criteria { ..criteria, window })
  }
}

// Does nothing if one of the results wouldn't be a level.
pub fn App.change_min_peaks(edit self, decibels: Int) {
  spec before = old @findings.survey.min_peaks
  claim identical(@findings.survey.min_peaks, before.moved_by(decibels * 100) else before)

  limits = @findings.survey.min_peaks.moved_by(decibels * 100) else return
  criteria = @findings.survey.criteria
  peak_setting: PeakSetting = match criteria.peak_setting {
    :usual => :moved(MovedPeaks { limits, window: criteria.window, decibels })
    :fixed(_) => :fixed(limits)
    :moved(moved) => :moved(MovedPeaks { ..moved, limits, decibels: moved.decibels + decibels })
  }

  @pair_again(@findings.survey.trains, Criteria { ..criteria, peak_setting })
}

fn App.pair_again(edit self, trains: [Train], take criteria: Criteria) {
  proved require is_same_timetable(trains, @findings.survey.trains)
  claim @findings.survey.trains == trains and identical(@findings.survey.criteria, criteria)

  before = @findings.survey
  if trains != before.trains or criteria.struck_out != before.criteria.struck_out { @revision += 1 }
  @findings = Frozen.of(Findings(Survey(trains, @recording.events, criteria)))

  // What was a noise may now be a train.
  if @selected is some(:noise(event)) { @selected = @findings.subject_in(event) }
}
