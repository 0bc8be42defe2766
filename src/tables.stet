// The pages that list the trains and the other noises, and compare the types of train.
import extra/term_ui as ui
import extra/tui { Style }
import ./analysis { Analysis }
import ./comparison { Group }
import ./events { Event }
import ./findings { Status, mark_of }
import ./level
import ./looks
import ./time_text { length_text, when_text }
import ./timetable { Train }
import ./totals
import ./wording { decibel_text }

const heading = Style { bold: true }

fn words(title: Str, width: ui.Length = :fill) -> ui.TableColumn { ui.TableColumn { title, width } }

fn number(title: Str, width: Size) -> ui.TableColumn {
  ui.TableColumn { title, width: :fixed(width), align: :right }
}

fn show_cell(text: Str, column: ui.TableColumn, style: Style = Style {}) {
  ui.label(text, style, align: column.align)
}

fn peak_cell(event: Event) -> Text { level.decibels(event.peak).to_fixed(1) }
fn exposure_cell(event: Event) -> Text { event.exposure().to_fixed(1) }

type TrainColumn = flag | due | name | kind | status | timing | peak | exposure

// A delayed train can be much further from its time than the window allows any other to be.
table layout_of(column: TrainColumn, has_corrections: Bool) -> ui.TableColumn {
  :flag     | _     => words("", :fixed(1))
  :due      | _     => words("Due", :fixed(19))
  :name     | _     => words("Train")
  :kind     | _     => words("Type")
  :status   | _     => words("Status", :fixed(9))
  :timing   | false => number("Timing", 11)
  :timing   | true  => number("Timing", "86400 s early".size)
  :peak     | _     => number("Peak", 5)
  :exposure | _     => number("SEL", 5)
}

fn train_cell(column: TrainColumn, train: Train, status: Status, heard: Event?) -> Text {
  // A shared event's figures don't belong to any one train.
  own = if status is :matched { heard } else { none }
  match column {
    :flag => if train.is_corrected() { looks.corrected } else { "" }
    :due => when_text(train.due.tick)
    :name => train.name
    :kind => train.kind
    :status => "{looks.glyph(status)} {status.name}"
    :timing => heard.map(event => wording.lateness_text(train, event)) else ""
    :peak => own.map(peak_cell) else ""
    :exposure => own.map(exposure_cell) else ""
  }
}

// Returns the selected row. Row n is train n, so each train is listed once.
pub fn show_trains(analysis: Analysis, selected: Size) -> Size {
  survey = analysis.findings.survey
  has_corrections = analysis.has_corrected_trains()
  columns = TrainColumn.all.filter(column => column is not :flag or has_corrections)
  layouts = columns.map(column => layout_of(column, has_corrections))
  ui.table_list("trains", layouts, survey.trains.size, selected, (row, at) => {
    mark = mark_of(survey, :train(row))
    heard = mark.event.map(event => survey.events[event])
    style = if columns[at] is :status { looks.style(mark.status) } else { Style {} }
    show_cell(train_cell(columns[at], survey.trains[row], mark.status, heard), layouts[at], style)
  })
}

// Returns the selected row.
pub fn show_noises(analysis: Analysis, selected: Size) -> Size {
  noises = analysis.findings.noises
  columns = [
    words("Heard", :fixed(19)),
    words("Why it has no train"),
    number("Length", 8),
    number("Peak", 5),
    number("SEL", 5),
  ]
  ui.table_list("noises", columns, noises.size, selected, (row, column) => {
    event = analysis.findings.survey.events[noises[row]]
    cells: List<Text> = [
      when_text(event.peak_at),
      wording.noise_reason(analysis, noises[row]),
      length_text(event.span.length()),
      peak_cell(event),
      exposure_cell(event),
    ]
    show_cell(cells[column], columns[column])
  })
}

// Returns the selected row. The first is for all trains, and the others are for each type.
pub fn show_comparison(analysis: Analysis, selected: Size) -> Size {
  compared = analysis.findings.comparison
  var rows: List<List<Text>> = [group_cells("All trains", compared.all)]
  for kind, group in compared.by_kind {
    rows.push(group_cells(if kind.is_empty() { "(no type)" } else { kind }, group))
  }

  columns = [
    words("Type"),
    number("Trains", 7),
    number("Compared", 9),
    number("Mean peak", 10),
    number("Top peak", 9),
    number("Mean SEL", 9),
    number("Length", 8),
  ]

  show_totals(analysis)
  ui.separator()
  ui.label("Trains that were heard alone and clearly (means are energy means)", style: heading)
  ui.table_list("types", columns, rows.size, selected, (row, column) => {
    show_cell(rows[row].get(column) else "", columns[column])
  })
}

fn group_cells(title: Str, group: Group) -> List<Text> {
  figures = group.figures else return [title, "{group.timetabled}", "0"]
  [
    title,
    "{group.timetabled}",
    "{figures.count}",
    decibel_text(figures.mean_peak),
    decibel_text(figures.top_peak),
    decibel_text(figures.mean_exposure),
    length_text(figures.mean_length),
  ]
}

fn show_totals(analysis: Analysis) {
  record = analysis.recording.record
  whole = record.summary(record.span())
  parts = totals.split(record, analysis.findings.survey.passages())
  ui.row(gap: 1, () => {
    ui.label("Leq over {length_text(whole.count)} of readings", style: heading, width: :fill)
    if wording.shift_line(analysis) is some(line) { ui.label(line) }
  })

  for (title, energy) in [
    ("All sound", whole.energy),
    ("Trains, matched or shared", parts.trains.energy),
    ("Trains' approach and fading", parts.ends.energy),
    ("Other noises and background", parts.other.energy),
  ] {
    value = if energy == 0 {
      "none"
    } else {
      decibel_text(level.mean_decibels(energy, whole.count))
    }

    ui.label("  {title.pad_end(28)}{value.pad_start(9)}")
  }
}
