// A survey, laid out as the marks that the screen shows.
import ./comparison { Comparison, is_comparison_of }
import ./survey { Survey }
import ./ticks { Span }

pub type Kind = matched | shared | missing | noise

// A position in the survey's trains, or in its events.
pub type Subject = train(Size) | noise(Size)

// `at` is the event's peak, or the time that a missing train was due.
pub data Mark { subject: Subject, kind: Kind, event: Size?, at: Int, span: Span }

pub type Findings {
  pub readonly survey: Survey,
  pub readonly comparison: Comparison,
  pub readonly noises: List<Size>,
  // In order of time.
  pub readonly marks: List<Mark>,
}
  claim is_comparison_of(@comparison, @survey)

pub fn Findings.new(take survey: Survey) -> Findings {
  claim identical(result.survey, survey)

  noises = survey.noises()
  var marks = List.filled_by(survey.trains.size, train => mark_of(survey, :train(train)))
  for event in noises { marks.push(mark_of(survey, :noise(event))) }
  marks.sort_by(mark => mark.at)
  Findings { comparison: comparison.compare(survey), survey, noises, marks }
}

pub fn mark_of(survey: Survey, subject: Subject) -> Mark {
  match subject {
    :noise(event) => heard_mark(survey, subject, :noise, event)
    :train(train) => match survey.outcomes[train] {
      :matched(event) => heard_mark(survey, subject, :matched, event)
      :shared(event) => heard_mark(survey, subject, :shared, event)
      :missing => {
        due = survey.trains[train].due
        Mark {
          subject,
          kind: :missing,
          event: none,
          at: due,
          span: Span { start: due, end: due + 1 },
        }
      }
    }
  }
}

fn heard_mark(survey: Survey, subject: Subject, kind: Kind, event: Size) -> Mark {
  Mark { subject, kind, event, at: survey.events[event].peak_at, span: survey.events[event].span }
}

pub fn Findings.count(self, kind: Kind) -> Int { @marks.count(mark => mark.kind == kind) }

// The loudest of the marks that reach into the span. A missing train is the quietest.
pub fn Findings.loudest_in(self, span: Span) -> Mark? {
  inside = @marks.filter(mark => mark.span.overlaps(span))
  inside.min_by(mark => if mark.event is some(event) { -@survey.events[event].peak } else { 1 })
}

// The names of the trains that are in the event.
pub fn Findings.names_in(self, event: Size) -> List<Text> {
  var names = List<Text>()
  for train, outcome in @survey.outcomes {
    if outcome.event() == event { names.push(@survey.trains[train].name) }
  }

  names
}
