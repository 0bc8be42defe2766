// The viewer's state, and what the engineer can do to it.
import ./findings { Findings }
import ./recording { Recording }
import ./survey { Criteria, Survey }
import ./timetable { Train }
import ./viewport { Viewport }

// The state is copied at each key, so what's large is frozen.
pub type App {
  pub readonly recording: Frozen<Recording>,
  pub readonly findings: Frozen<Findings>,
  pub viewport: Viewport,
}

pub fn App.new(take recording: Recording, trains: [Train], criteria: Criteria) -> App {
  findings = Findings(Survey(trains, recording.events, criteria))
  whole = recording.record.span()

  // The first frame sets the real number of columns.
  viewport = Viewport(whole, 1, whole.start + whole.length() / 2)
  App { recording: Frozen.of(recording), findings: Frozen.of(findings), viewport }
}
