// Renders the viewer for tests. A Session runs the view with no terminal.
import extra/term_ui as ui
import ./app { App }
import ./level { Level }
import ./recording { Recording }
import ./scenes { last_due, record_of, train_at, two_types_record, two_types_trains }
import ./survey { Criteria }
import ./timetable { Train }
import ./view

pub fn app_of(steps: [(Int, Int)], trains: [Train] = [], shift_seconds: Int = 0) -> App {
  var recording = Recording(record_of(steps), 1000)
  recording.shift_by(shift_seconds * 10)
  App(recording, trains, Criteria {})
}

// Five expresses and five regionals pass on time, and these sounds and trains come after them.
pub fn two_types_app(
  last_sounds: [(Int, Int, Level)],
  last_trains: [Train] = [train_at(last_due, "E6", "Express")],
  criteria: Criteria = Criteria {},
) -> App {
  App(Recording(two_types_record(last_sounds), 1000), two_types_trains() + last_trains, criteria)
}

pub fn screen_of(take app: App, keys: Str, size: (Int, Int) = (80, 24)) -> Text {
  var session = ui.Session.new(size)
  session.send_keys(keys, uses_alt: false)
  session.render((edit provider) => with ui.View = edit provider { view.show(edit app) }).text()
}

// The screen's lines, with single spaces between their words.
pub fn rows_of(screen: Str) -> List<Text> {
  screen.lines().map(line => line.words().list().join(" "))
}
