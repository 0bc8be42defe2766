// Renders the viewer for tests. A Session runs the view with no terminal.
import extra/term_ui as ui
import ./app { App }
import ./recording { Recording }
import ./scenes { record_of }
import ./survey { Criteria }
import ./timetable { Train }
import ./view

pub fn app_of(steps: [(Int, Int)], trains: [Train] = []) -> App {
  App(Recording(record_of(steps), 1000), trains, Criteria {})
}

pub fn screen_of(take app: App, keys: Str, size: (Int, Int) = (80, 24)) -> Text {
  var session = ui.Session.new(size)
  session.send_keys(keys)
  session.render((edit provider) => with ui.View = edit provider { view.show(edit app) }).text()
}

// The screen's lines, with single spaces between their words.
pub fn rows_of(screen: Str) -> List<Text> {
  screen.lines().map(line => line.words().list().join(" "))
}
