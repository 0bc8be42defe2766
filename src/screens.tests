// Opens the viewer for tests, types into it, and reads its pages. A Session needs no terminal.
import extra/term_ui as ui
import ./analysis { Analysis }
import ./app { App }
import ./level { Level }
import ./record { Record }
import ./recording { Recording }
import ./scenes { last_due, record_of, train_at, two_types_record, two_types_trains }
import ./survey { Criteria }
import ./timetable { Train }
import ./view

pub fn app_with(
  take record: Record,
  trains: [Train],
  criteria: Criteria = Criteria {},
  shift_seconds: Int = 0,
) -> App {
  var recording = Recording(record, 1000)
  recording.shift_by(shift_seconds * 10)
  App(Analysis(recording, trains, criteria))
}

// The steps are those of `record_of`.
pub fn app_of(steps: [(Int, Int)], trains: [Train] = [], shift_seconds: Int = 0) -> App {
  app_with(record_of(steps), trains, shift_seconds: shift_seconds)
}

// In 700 seconds: A alone, a truck, B and C together, and no sign of D.
pub fn busy_app(shift_seconds: Int = 0) -> App {
  app_of(
    [(50, 40), (10, 90), (140, 40), (5, 65), (145, 40), (10, 93), (340, 40)],
    [train_at(40, "A", "Fast"), train_at(350, "B", "Fast"), train_at(355, "C"), train_at(600, "D")],
    shift_seconds,
  )
}

// Five expresses and five regionals pass on time, and these sounds and trains come after them.
pub fn two_types_app(
  last_sounds: [(Int, Int, Level)],
  last_trains: [Train] = [train_at(last_due, "E6", "Express")],
  criteria: Criteria = Criteria {},
) -> App {
  app_with(two_types_record(last_sounds), two_types_trains() + last_trains, criteria)
}

// E6 passed 240 s late, and so is missing.
pub fn late_app() -> App { two_types_app([(last_due + 240, 10, 9200)]) }

// The train list has this once E6 is given its delay.
pub const late_row = "* Thu 1 Jan 01:50:00 E6 Express ● matched 240 s late 92.0 102.0"

// Returns the screen that results.
pub fn type_keys(edit app: App, keys: Str, size: (Int, Int) = (80, 24)) -> Text {
  var session = ui.Session.new(size)
  session.send_keys(keys, uses_alt: false)
  session.render((edit provider) => with ui.View = edit provider { view.show(edit app) }).text()
}

// Types the keys into a copy of the app.
pub fn screen_of(take app: App, keys: Str, size: (Int, Int) = (80, 24)) -> Text {
  type_keys(edit app, keys, size)
}

// The screen's lines, with single spaces between their words.
pub fn rows_of(screen: Str) -> List<Text> {
  screen.lines().map(line => line.words().list().join(" "))
}

// The end of the top line, such as "● 9 ◆ 0 ✗ 2 ? 2".
pub fn counts_on(screen: Str) -> Text {
  rows_of(screen)[0].cut_text("? Help ").1 else panic("the counts follow the last tab")
}

// A table ends at a blank row, or at a rule.
fn table_at_top(rows: [Text]) -> List<Text> {
  rows[..rows.find_where(row => row.is_empty() or row.starts_with("─")) else rows.size]
}

// The rows in the list of trains or of noises, which are under the top line and the titles.
pub fn list_on(screen: Str) -> List<Text> { table_at_top(rows_of(screen)[2..]) }

// The train list's rows for the `last_trains` of `two_types_app`.
pub fn last_trains_on(screen: Str) -> List<Text> { list_on(screen)[two_types_trains().size..] }

// The comparison page's lines, from the top down. Each includes its title.
pub data ComparisonPage {
  counts: Text,
  heading: Text,
  all_sound: Text,
  trains_sound: Text,
  ends_sound: Text,
  other_sound: Text,
  all_trains: Text,
  types: List<Text>,
}

pub fn comparison_on(screen: Str) -> ComparisonPage {
  rows = rows_of(screen)
  [_, heading, all_sound, trains_sound, ends_sound, other_sound, ..] =
    rows else panic("the page begins with its totals")
  titles = rows.find_where(row => row.starts_with("Type Trains")) else panic("it has a table")
  groups = table_at_top(rows[titles + 1..])
  ComparisonPage {
    counts: counts_on(screen),
    heading,
    all_sound,
    trains_sound,
    ends_sound,
    other_sound,
    all_trains: groups[0],
    types: groups[1..],
  }
}

// Types the keys into a copy of the app, and then opens the comparison.
pub fn comparison_of(take app: App, keys: Str = "") -> ComparisonPage {
  comparison_on(screen_of(app, "{keys}4"))
}

pub fn ComparisonPage.totals(self) -> List<Text> {
  [@all_sound, @trains_sound, @ends_sound, @other_sound]
}

pub fn ComparisonPage.of_type(self, kind: Str) -> Text {
  @types.first_where(row => row.starts_with("{kind} ")) else panic("no row is for {kind}")
}
