// trainnoise
//
// Loads a sound level log and a timetable, and shows them on a strip chart until the user quits.
import cli
import csv
import io
import screen_io { ScreenIo }
import system
import terminal
import extra/term_ui as ui
import ./analysis { Analysis }
import ./app { App }
import ./bad_line { BadLine }
import ./corrections_file { CorrectionsFile }
import ./demo
import ./entries
import ./meter_clock { MeterClock }
import ./meter_log { MeterLog }
import ./min_peaks { MinPeaks }
import ./recording { Recording }
import ./roster { Roster }
import ./survey { Criteria, PeakSetting }
import ./ticks
import ./timetable { Train }
import ./view

// Finds the trains in a sound level log, and shows them on a strip chart.
data Options {
  log: cli.File?,          // the meter's log, with lines such as 2027-01-04 06:30:12.5,61.3
  timetable: cli.File?,    // a CSV file with the columns time, train and optionally type
  demo: Bool,              // show a made-up week in place of the files
  shift: Shift = 0,        // seconds to add to the log's times, so -120 if its clock was 2 min fast
  rise: Rise = 10,         // how many dB above the background an event has to peak
  window: Window = 90,     // how many seconds early or late a train may be
  min_peak: Decibels?,     // the quietest peak for all trains, if not 12 dB under each type's usual
  corrections: cli.File?,  // a CSV file that keeps the corrections and struck-out events
}

type Shift = Int where -86_400 <= it <= 86_400
type Rise = Int where 1 <= it <= 200
type Window = Int where 0 <= it <= 86_400
type Decibels = Int where 0 <= it <= 200

Options is cli.Cli {
  log as "LOG",
  timetable as "TIMETABLE",
  shift as "--shift SECONDS",
  rise as "--rise DB",
  window as "--window SECONDS",
  min_peak as "--min-peak DB",
  corrections as "--corrections FILE"
}

// Why a file can't be used, in words for the user.
data BadInput { message: Text }

fn read_log(file: cli.File) -> MeterLog {
  var parser = meter_log.Parser()
  {
    io.reader(file.path()).each_line(line => parser.add_line(line))
    parser.finish()
  } catch e {
    fail BadInput {
      message: match e {
        BadLine(bad) => located(file, bad.line, bad.message)
        meter_log.Problem(problem) => "{file.text()}: {problem.message}"
        io.Error(error) => "{error.unquoted()}"
      },
    }
  }
}

fn read_timetable(file: cli.File, clock: MeterClock) -> List<Train> {
  timetable.parse(io.read_text(file.path()), clock) catch e {
    fail BadInput {
      message: match e {
        BadLine(bad) => located(file, bad.line, bad.message)
        csv.ParseError(error) => located(file, error.line, "{error.kind.message()}")
        io.Error(error) => "{error.unquoted()}"
      },
    }
  }
}

fn open_corrections(file: cli.File, take roster: Roster) -> CorrectionsFile {
  CorrectionsFile.open(file.path(), roster) catch e {
    fail BadInput {
      message: match e {
        BadLine(bad) => located(file, bad.line, bad.message)
        io.Error(error) => "{error.unquoted()}"
      },
    }
  }
}

fn located(file: cli.File, line: Int, message: Str) -> Text {
  "{file.text()}: line {line}: {message}"
}

data State { app: App, file: CorrectionsFile? }

fn load(options: Options) -> State {
  (record, trains, log_clock) = match (options.log, options.timetable, options.demo) {
    (some(log_file), some(timetable_file), false) => {
      MeterLog { record, clock } = read_log(log_file)
      (record, read_timetable(timetable_file, clock), clock)
    }
    (none, none, true) => {
      demo.Demo { record, trains, .. } = demo.make(7)
      (record, trains, MeterClock {})
    }
    else => fail BadInput { message: "give either LOG and TIMETABLE, or --demo" }
  }

  var recording = Recording(record, options.rise * 100)
  recording.shift_by(options.shift * ticks.second)
  file = options.corrections.map(named => {
    open_corrections(named, Roster(trains, recording.events, recording.shift, log_clock))
  })

  kept = file?.entries() else Map()
  peak_setting: PeakSetting = match options.min_peak {
    some(decibels) => :fixed(MinPeaks.for_all(decibels * 100))
    none => :usual
  }

  struck_out = entries.struck_out(recording.events, recording.shift, kept)
  criteria = Criteria { window: options.window * ticks.second, peak_setting, struck_out }
  var app = App(Analysis(recording, entries.corrected(trains, kept), criteria))
  app.file_notices.stray_rows = file?.count_strays() else 0
  State { app, file }
}

// Runs the view once, and saves whatever it corrects before the next key is read.
fn State.show(edit self) {
  before = @app.navigator.analysis
  view.show(edit @app)
  after = @app.navigator.analysis
  if after.revision != before.revision and edit @file is some(file) {
    shift = after.recording.shift
    file.note_changes(
      entries.of(before.findings.survey, shift),
      entries.of(after.findings.survey, shift),
    )
    @save()
  }
}

fn State.save(edit self) {
  edit file = @file else return
  @app.file_notices.save_failure = none
  file.save() catch e { @app.file_notices.save_failure = e.reason }
}

// How long the program has to finish after a signal such as SIGTERM.
const time_to_stop = 5s

// Takes over the terminal, runs the view until it ends, and then puts the terminal back.
fn run_on_screen(edit state: State) -> ui.Ending {
  (ending, received) = terminal.full_screen(time_to_stop, screen => with ScreenIo = screen.io() {
    // With the mouse off, figures can be selected and copied.
    options = ui.Options { uses_mouse: false, uses_alt: false }
    ui.run(edit state, options, (edit draft, edit provider) => with ui.View = edit provider {
      draft.show()
    })
  })

  // If a signal stopped the program, it exits by that signal once main has returned.
  if received is some(signal) { Signals.exit_with_signal(signal) }
  ending
}

fn main() -> u8 {
  options = cli.read<Options>("trainnoise") catch e { return cli.report(e) }
  var state = load(options) catch e {
    return io.report(2, "trainnoise: {system.unquoted_line(e.message)}")
  }

  ending = run_on_screen(edit state) catch e {
    return io.report(1, "trainnoise: can't use the terminal: {e}")
  }

  // If the last save failed, this tries once more.
  state.save()
  code: u8 = match ending {
    :quit => if state.app.file_notices.save_failure is none { 0 } else { 2 }
    :interrupted => 130  // as a shell reports Ctrl-C
  }

  reason = state.app.file_notices.save_failure else return code
  io.report(code, "trainnoise: Not saved: {system.unquoted_line(reason)}")
}
