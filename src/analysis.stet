// A recording with its findings, and the changes that the engineer can make to them.
import ./correction { Correction, Delay }
import ./events { Event, are_apart }
import ./findings { Findings }
import ./recording { Recording }
import ./survey { Criteria, MovedPeaks, PeakSetting, Survey, usual_min_peaks }
import ./ticks
import ./timetable { Train }

// This is copied at each key, so what's large is frozen.
pub type Analysis {
  pub readonly recording: Frozen<Recording>,
  pub readonly findings: Frozen<Findings>,
  // How many times the corrections or the struck-out events have changed.
  pub readonly revision: Int = 0,
}
  claim @findings.survey.events == @recording.events
  claim every method { @follows(old self) }

// Each train keeps its place, since the selection and the list's row are positions. And saves go by
// the revision, so that has to change whenever something that's saved does.
pub spec fn Analysis.follows(self, before: Analysis) -> Bool {
  is_same_timetable(@findings.survey.trains, before.findings.survey.trains)
    and (@revision == before.revision) == is_saved_alike(@findings.survey, before.findings.survey)
}

spec fn is_saved_alike(survey: Survey, other: Survey) -> Bool {
  survey.trains == other.trains and survey.criteria.struck_out == other.criteria.struck_out
}

spec fn is_same_timetable(trains: [Train], others: [Train]) -> Bool {
  trains.size == others.size and every at, train in trains {
    train.due == others[at].due and train.name == others[at].name and train.kind == others[at].kind
  }
}

pub fn Analysis.new(take recording: Recording, trains: [Train], criteria: Criteria) -> Analysis {
  claim identical(result.recording.value, recording)
  claim is_permutation(result.findings.survey.trains, trains)
  claim identical(result.findings.survey.criteria, criteria)

  findings = Findings(Survey(trains, recording.events, criteria))
  Analysis { recording: Frozen.of(recording), findings: Frozen.of(findings) }
}

pub fn Analysis.has_corrected_trains(self) -> Bool {
  @findings.survey.trains.any(train => train.is_corrected())
}

// Trains and events go by their positions in the survey.
pub type Change =
  | toggle_struck_out(event: Size)
  | toggle_cancelled(train: Size)
  | toggle_left_out(train: Size)
  | set_delay(train: Size, Delay)
  | widen_window(seconds: Int)
  | raise_min_peaks(decibels: Int)

pub fn Analysis.apply(edit self, change: Change) {
  match change {
    :toggle_struck_out(event) => @toggle_struck_out(event)
    :toggle_cancelled(train) => {
      before = @correction_of(train)
      @correct(train, Correction { ..before, is_cancelled: not before.is_cancelled })
    }
    :toggle_left_out(train) => {
      before = @correction_of(train)
      @correct(train, Correction { ..before, is_left_out: not before.is_left_out })
    }
    :set_delay(train, delay) => @correct(train, Correction { ..@correction_of(train), delay })
    :widen_window(seconds) => @widen_window(seconds)
    :raise_min_peaks(decibels) => @raise_min_peaks(decibels)
  }
}

fn Analysis.toggle_struck_out(edit self, event: Size) {
  var criteria = copy @findings.survey.criteria
  if not criteria.struck_out.add(event) { _ = criteria.struck_out.swap_remove(event) }
  @pair_again(@findings.survey.trains, criteria)
}

fn Analysis.correction_of(self, train: Size) -> Correction {
  @findings.survey.trains[train].correction
}

fn Analysis.correct(edit self, train: Size, correction: Correction) {
  spec before = old @findings.survey
  claim every at, after in @findings.survey.trains {
    after.correction == if at == train { correction } else { before.trains[at].correction }
  }

  claim identical(
    Criteria { ..@findings.survey.criteria, peak_setting: before.criteria.peak_setting },
    before.criteria,
  )
  claim if before.criteria.peak_setting is not :moved(_) {
    identical(@findings.survey.criteria, before.criteria)
  }

  var trains = copy @findings.survey.trains
  trains[train].correction = correction
  var criteria = copy @findings.survey.criteria
  if criteria.peak_setting is :moved(moved) {
    criteria.peak_setting = :moved(moved_again(moved, trains, @recording.events))
  }

  @pair_again(trains, criteria)
}

// The limits that the same keys would give if the files were opened with these corrections.
fn moved_again(moved: MovedPeaks, trains: [Train], events: [Event]) -> MovedPeaks {
  proved require are_apart(events)

  var limits = usual_min_peaks(trains, events, moved.window)
  for _ in 0..moved.decibels.abs() {
    limits = limits.moved_by(100 * moved.decibels.sign()) else break
  }

  MovedPeaks { ..moved, limits }
}

// Does nothing if the window would be less than nothing.
fn Analysis.widen_window(edit self, seconds: Int) {
  spec before = old @findings.survey.criteria
  spec wanted = before.window + seconds * ticks.second
  claim @findings.survey.criteria.window == if wanted >= 0 { wanted } else { before.window }
  claim identical(Criteria { ..@findings.survey.criteria, window: before.window }, before)

  criteria = @findings.survey.criteria
  window = criteria.window + seconds * ticks.second
  if window >= 0 {
    @pair_again(@findings.survey.trains, Criteria { ..criteria, window })
  }
}

// Does nothing if one of the results wouldn't be a level.
fn Analysis.raise_min_peaks(edit self, decibels: Int) {
  spec before = old @findings.survey.min_peaks
  claim identical(@findings.survey.min_peaks, before.moved_by(decibels * 100) else before)

  limits = @findings.survey.min_peaks.moved_by(decibels * 100) else return
  criteria = @findings.survey.criteria
  peak_setting: PeakSetting = match criteria.peak_setting {
    :usual => :moved(MovedPeaks { limits, window: criteria.window, decibels })
    :fixed(_) => :fixed(limits)
    :moved(moved) => :moved(MovedPeaks { ..moved, limits, decibels: moved.decibels + decibels })
  }

  @pair_again(@findings.survey.trains, Criteria { ..criteria, peak_setting })
}

fn Analysis.pair_again(edit self, trains: [Train], take criteria: Criteria) {
  proved require is_same_timetable(trains, @findings.survey.trains)
  claim @findings.survey.trains == trains and identical(@findings.survey.criteria, criteria)

  before = @findings.survey
  if trains != before.trains or criteria.struck_out != before.criteria.struck_out { @revision += 1 }
  @findings = Frozen.of(Findings(Survey(trains, @recording.events, criteria)))
}
