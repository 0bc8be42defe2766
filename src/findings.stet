// A survey, laid out as the marks that the screen shows.
import ./comparison { Comparison, is_comparison_of }
import ./outcomes { Outcome }
import ./survey { Survey }
import ./ticks { Span }
import ./timetable { expected_time }

pub type Status = matched | shared | missing | noise

// A position in the survey's trains, or in its events.
pub type Subject = train(Size) | noise(Size)

// `at` is the event's peak, or the time that a missing train was expected.
pub data Mark { subject: Subject, status: Status, event: Size?, at: Int, span: Span }

pub type Findings {
  pub readonly survey: Survey,
  pub readonly comparison: Comparison,
  pub readonly noises: List<Size>,
  // In order of time.
  pub readonly marks: List<Mark>,
}
  claim is_comparison_of(@comparison, @survey)
  claim every mark in @marks {
    is_subject_of(mark.subject, @survey) and is_true_mark(mark, @survey)
  }
  claim every event in @noises { is_subject_of(:noise(event), @survey) }
  claim every at in 1..@marks.size { @marks[at - 1].at <= @marks[at].at }
  // Each train has one mark.
  claim every train in 0..@survey.trains.size { marks_for(:train(train), @marks) == 1 }
  // An event is listed and marked as a noise once if it has no train, and otherwise never.
  claim every event in 0..@survey.events.size {
    times = if @survey.has_train_in(event) { 0 } else { 1 }
    @noises.count(noise => noise == event) == times and marks_for(:noise(event), @marks) == times
  }
  claim @noises.size == @survey.noise_count()
  claim every status: Status { marks_of(status, @marks) == number_of(status, @survey) }

// It's one of the timetable's trains, or an event that has no train.
pub spec fn is_subject_of(subject: Subject, survey: Survey) -> Bool {
  match subject {
    :train(train) => train < survey.trains.size
    :noise(event) => event < survey.events.size and not survey.has_train_in(event)
  }
}

// The mark has its subject's outcome, and is where that was heard or expected.
spec fn is_true_mark(mark: Mark, survey: Survey) -> Bool {
  match mark.subject {
    :noise(event) => mark.status is :noise and is_on_event(mark, event, survey)
    :train(train) => train < survey.trains.size and match survey.outcomes[train] {
      :matched(event) => mark.status is :matched and is_on_event(mark, event, survey)
      :shared(event) => mark.status is :shared and is_on_event(mark, event, survey)
      :missing => mark.status is :missing and is_on_tick(mark, expected_time(survey.trains[train]))
    }
  }
}

spec fn is_on_event(mark: Mark, at: Size, survey: Survey) -> Bool {
  event = survey.events.get(at) else return false
  mark.event == at and mark.at == event.peak_at and mark.span == event.span
}

spec fn is_on_tick(mark: Mark, tick: Int) -> Bool {
  mark.event is none and mark.at == tick and mark.span.start == tick and mark.span.end == tick + 1
}

spec fn number_of(status: Status, survey: Survey) -> Int {
  if status is :noise { survey.noise_count() } else { trains_of(status, survey.outcomes) }
}

spec fn trains_of(status: Status, outcomes: [Outcome]) -> Int {
  outcomes.count(outcome => match outcome {
    :matched(_) => status is :matched
    :shared(_) => status is :shared
    :missing => status is :missing
  })
}

spec fn marks_of(status: Status, marks: [Mark]) -> Int {
  marks.count(mark => mark.status == status)
}

spec fn marks_for(subject: Subject, marks: [Mark]) -> Int {
  marks.count(mark => mark.subject == subject)
}

pub fn Findings.new(take survey: Survey) -> Findings {
  claim identical(result.survey, survey)

  noises = survey.noises()
  var marks = train_marks(survey) + noise_marks(survey, noises)

  // Without this, the prover needs its longer search.
  prove every mark in marks {
    is_subject_of(mark.subject, survey) and is_true_mark(mark, survey)
  }

  // Trains that share an event are marked in the order in which they were expected.
  marks.sort_by(mark => match mark.subject {
    :train(train) => (mark.at, survey.trains[train].expected())
    :noise(_) => (mark.at, mark.at)
  })

  Findings { comparison: comparison.compare(survey), survey, noises, marks }
}

fn train_marks(survey: Survey) -> List<Mark> {
  claim every mark in result { mark.subject is :train(_) and is_true_mark(mark, survey) }
  claim every train in 0..survey.trains.size { marks_for(:train(train), result) == 1 }
  claim every status: Status {
    marks_of(status, result) == trains_of(status, survey.outcomes)
  }

  var marks = List<Mark>()
  for train in 0..survey.trains.size {
    invariant every status: Status {
      marks_of(status, marks) == trains_of(status, survey.outcomes[..train])
    }

    marks.push(mark_of(survey, :train(train)))
  }

  marks
}

fn noise_marks(survey: Survey, noises: [Size]) -> List<Mark> {
  claim every status: Status {
    marks_of(status, result) == if status is :noise { noises.size } else { 0 }
  }

  claim every mark in result { mark.subject is :noise(_) and is_true_mark(mark, survey) }
  claim every event: Size {
    marks_for(:noise(event), result) == noises.count(noise => noise == event)
  }

  noises.map(event => mark_of(survey, :noise(event)))
}

pub fn mark_of(survey: Survey, subject: Subject) -> Mark {
  claim result.subject == subject and is_true_mark(result, survey)

  match subject {
    :noise(event) => heard_mark(survey, subject, :noise, event)
    :train(train) => match survey.outcomes[train] {
      :matched(event) => heard_mark(survey, subject, :matched, event)
      :shared(event) => heard_mark(survey, subject, :shared, event)
      :missing => {
        expected = survey.trains[train].expected()
        Mark {
          subject,
          status: :missing,
          event: none,
          at: expected,
          span: Span { start: expected, end: expected + 1 },
        }
      }
    }
  }
}

fn heard_mark(survey: Survey, subject: Subject, status: Status, event: Size) -> Mark {
  Mark {
    subject,
    status: status,
    event,
    at: survey.events[event].peak_at,
    span: survey.events[event].span,
  }
}

pub fn Findings.count(self, status: Status) -> Int {
  claim result == number_of(status, @survey)

  @marks.count(mark => mark.status == status)
}

// The harm: the top line never loses a train or counts one twice.
pub proof fn counts_add_up(findings: Findings) {
  claim findings.count(:matched) + findings.count(:shared) + findings.count(:missing)
    == findings.survey.trains.size
}

// The loudest of the marks that reach into the span. A missing train is the quietest.
pub fn Findings.loudest_in(self, span: Span) -> Mark? {
  inside = @marks.filter(mark => mark.span.overlaps(span))
  inside.min_by(mark => if mark.event is some(event) { -@survey.events[event].peak } else { 1 })
}

// The first train that's in the event, or else the event as a noise.
pub fn Findings.subject_in(self, event: Size) -> Subject {
  mark = @marks.first_where(mark => mark.event == event) else panic("every event is marked")
  mark.subject
}

// The names of the trains that are in the event, in the order in which they were expected.
pub fn Findings.names_in(self, event: Size) -> List<Text> {
  var names = List<Text>()
  for train in @survey.running {
    if @survey.outcomes[train].event() == event { names.push(@survey.trains[train].name) }
  }

  names
}

// The names of the missing trains that were expected at the tick.
pub fn Findings.names_missing_at(self, expected: Int) -> List<Text> {
  var names = List<Text>()
  for at, train in @survey.trains {
    if train.expected() == expected and @survey.outcomes[at] is :missing { names.push(train.name) }
  }

  names
}
