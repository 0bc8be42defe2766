// The viewer's state, and what the engineer can do to it.
import ./recording { Recording }
import ./viewport { Viewport }

// The state is copied at each key, so what's large is frozen.
pub type App { pub readonly recording: Frozen<Recording>, pub viewport: Viewport }

pub fn App.new(take recording: Recording) -> App {
  whole = recording.record.span()

  // The first frame sets the real number of columns.
  viewport = Viewport(whole, 1, whole.start + whole.length() / 2)
  App { recording: Frozen.of(recording), viewport }
}
