// The figures, put into words.
import ./analysis { Analysis }
import ./comparison
import ./events { Event }
import ./findings { Mark }
import ./level
import ./ticks { Span }
import ./time_text { day_text, length_text, tenth_text, when_text }
import ./timetable { Train }
import ./viewport { Viewport }

pub fn decibel_text(decibels: F64) -> Text { "{decibels.to_fixed(1)} dB" }

// What the cursor's column holds.
pub fn cursor_line(analysis: Analysis, viewport: Viewport) -> Text {
  span = viewport.cursor_span()
  place = "{day_text(span.start)} {tenth_text(span.start)} +{length_text(viewport.step)}"
  summary = analysis.recording.record.summary(span)
  (some(mean), some(background)) =
    (summary.mean(), analysis.recording.background_in(span)) else return "{place}  no readings"

  peak = level.decibels(summary.peak).to_fixed(1)
  usual = level.decibels(background).to_fixed(1)
  warning = if analysis.recording.record.has_gap_in(span) { "  has a gap" } else { "" }
  "{place}  Leq {decibel_text(mean)}  max {peak}  background {usual}{warning}"
}

// How far from its time a train may be, and how loud the quietest type has to be.
pub fn criteria_text(analysis: Analysis) -> Text {
  survey = analysis.findings.survey
  "±{survey.criteria.window / ticks.second} s  ≥{decibel_text(level.decibels(survey.min_peaks.lowest))}"
}

// How far the peak was from the train's timetabled time.
pub fn lateness_text(train: Train, event: Event) -> Text {
  seconds = (event.peak_at - train.due.tick) / ticks.second
  if seconds == 0 {
    "on time"
  } else if seconds > 0 {
    "{seconds} s late"
  } else {
    "{-seconds} s early"
  }
}

// Three lines: what the mark is, its figures, and how it compares or why it doesn't.
pub fn describe(analysis: Analysis, mark: Mark) -> [Text; 3] {
  survey = analysis.findings.survey
  match mark.subject {
    :noise(at) => [
      "Other noise on {day_text(mark.at)}",
      figures_line(survey.events[at]),
      "Kept out of the trains' figures: {noise_reason(analysis, at)}",
    ]
    :train(at) => {
      train = survey.trains[at]
      kind = if train.kind.is_empty() { "" } else { " ({train.kind})" }
      title = "{train.name}{kind} {mark.status.name}, due {when_text(train.due.tick)}"
      if train.correction.is_cancelled {
        return [title, "Cancelled, so it can't have an event", ""]
      }

      heard = mark.event
        else return [title, absence_line(analysis, train), min_peak_line(analysis, train)]
      event = survey.events[heard]
      [
        "{title}, {lateness_text(train, event)}",
        figures_line(event),
        comparison_line(analysis, at, heard),
      ]
    }
  }
}

pub fn corrections_line(train: Train) -> Text {
  correction = train.correction
  var parts = List<Text>()
  if correction.delay != 0 {
    parts.push("delay {correction.delay} s (expected {when_text(train.expected())})")
  }

  if correction.is_cancelled { parts.push("cancelled") }
  if correction.is_left_out { parts.push("left out") }
  "Corrected: {parts.join(", ")}"
}

pub fn strays_line(count: Int) -> Text {
  "In the corrections file, {count.with_noun("row fits", "rows fit")} nothing here, and will be kept."
}

// This is none unless the log is shifted.
pub fn shift_line(analysis: Analysis) -> Text? {
  seconds = analysis.recording.shift / ticks.second
  if seconds == 0 { return none }
  "Log shifted by {if seconds > 0 { "+" } else { "" }}{seconds} s"
}

pub fn noise_reason(analysis: Analysis, event: Size) -> Str {
  analysis.findings.survey.objection(event)?.text else "no train is left for it"
}

fn figures_line(event: Event) -> Text {
  peak = "Peak {decibel_text(level.decibels(event.peak))} at {tenth_text(event.peak_at)}"
  rise = level.decibels(event.peak) - level.decibels(event.background)
  exposure = "SEL {decibel_text(event.exposure())} in {length_text(event.span.length())}"
  "{peak}  {exposure}  {rise.to_fixed(0)} dB over background"
}

pub type Coverage = full | partial | absent

// How much of the time in which the train could have come has readings.
pub fn coverage(analysis: Analysis, train: Train) -> Coverage {
  expected = train.expected()
  window = analysis.findings.survey.criteria.window
  span = Span { start: expected, end: expected + 1 }.widened(window)
  count = analysis.recording.record.summary(span).count
  if count == span.length() { :full } else if count > 0 { :partial } else { :absent }
}

fn absence_line(analysis: Analysis, train: Train) -> Text {
  window = length_text(analysis.findings.survey.criteria.window)
  match coverage(analysis, train) {
    :full => "No event within {window} was left for this train"
    :partial => "No event within {window} was left for it, but some readings are missing"
    :absent => "The meter has no readings for this time"
  }
}

fn min_peak_line(analysis: Analysis, train: Train) -> Text {
  limit = level.decibels(analysis.findings.survey.min_peaks.of(train.kind))
  "Its event would have to peak at {decibel_text(limit)} or more"
}

fn comparison_line(analysis: Analysis, train: Size, event: Size) -> Text {
  survey = analysis.findings.survey
  match comparison.exclusion(survey, train) {
    some(:shared) =>
      "Not compared: the figures are for {analysis.findings.names_in(event).join(" + ")}"
    some(reason) => "Not compared: {reason.text}"
    none => {
      kind = survey.trains[train].kind
      figures =
        analysis.findings.comparison.by_kind.get(kind)?.figures else panic("this train is in it")
      peak = signed(level.decibels(survey.events[event].peak) - figures.mean_peak)
      exposure = signed(survey.events[event].exposure() - figures.mean_exposure)
      "Against the mean of {figures.count.with_noun("train", "trains")} of its type: peak {peak} dB, SEL {exposure} dB"
    }
  }
}

fn signed(decibels: F64) -> Text {
  size = decibels.abs().to_fixed(1)
  if decibels < 0.0 and size != "0.0" { "-{size}" } else { "+{size}" }
}
