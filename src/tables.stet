// The pages that list the trains and the other noises, and compare the types of train.
import extra/term_ui as ui
import extra/tui { Style }
import ./analysis { Analysis }
import ./comparison { Group }
import ./events { Event }
import ./findings { mark_of }
import ./level
import ./looks
import ./time_text { length_text, when_text }
import ./totals
import ./wording { decibel_text }

const heading = Style { bold: true }

fn words(title: Str, width: ui.Length = :fill) -> ui.TableColumn { ui.TableColumn { title, width } }

fn number(title: Str, width: Size) -> ui.TableColumn {
  ui.TableColumn { title, width: :fixed(width), align: :right }
}

fn show_cell(text: Str, column: ui.TableColumn, style: Style = Style {}) {
  ui.label(text, style, align: column.align)
}

fn figure_cells(event: Event) -> List<Text> {
  [level.decibels(event.peak).to_fixed(1), event.exposure().to_fixed(1)]
}

// Returns the selected row. Row n is train n, so each train is listed once.
pub fn show_trains(analysis: Analysis, selected: Size) -> Size {
  survey = analysis.findings.survey
  has_flags = analysis.has_corrected_trains()
  var columns: List<ui.TableColumn> = [
    words("Due", :fixed(19)),
    words("Train"),
    words("Type"),
    words("Status", :fixed(9)),
    number("Timing", if has_flags { "86400 s early".size } else { 11 }),
    number("Peak", 5),
    number("SEL", 5),
  ]

  if has_flags { columns.insert(0, words("", :fixed(1))) }
  ui.table_list("trains", columns, survey.trains.size, selected, (row, column) => {
    train = survey.trains[row]
    mark = mark_of(survey, :train(row))
    var cells: List<Text> = [
      when_text(train.due.tick),
      train.name,
      train.kind,
      "{looks.glyph(mark.status)} {mark.status.name}",
    ]
    if mark.event is some(at) {
      cells.push(wording.lateness_text(train, survey.events[at]))

      // A shared event's figures don't belong to any one train.
      if mark.status is :matched { cells += figure_cells(survey.events[at]) }
    }

    if has_flags {
      cells.insert(0, if train.is_corrected() { looks.corrected } else { "" })
    }

    style = if columns[column].title == "Status" { looks.style(mark.status) } else { Style {} }
    show_cell(cells.get(column) else "", columns[column], style)
  })
}

// Returns the selected row.
pub fn show_noises(analysis: Analysis, selected: Size) -> Size {
  noises = analysis.findings.noises
  columns = [
    words("Heard", :fixed(19)),
    words("Why it has no train"),
    number("Length", 8),
    number("Peak", 5),
    number("SEL", 5),
  ]
  ui.table_list("noises", columns, noises.size, selected, (row, column) => {
    event = analysis.findings.survey.events[noises[row]]
    cells: List<Text> = [
      when_text(event.peak_at),
      wording.noise_reason(analysis, noises[row]),
      length_text(event.span.length()),
    ]
    show_cell((cells + figure_cells(event))[column], columns[column])
  })
}

// Returns the selected row. The first is for all trains, and the others are for each type.
pub fn show_comparison(analysis: Analysis, selected: Size) -> Size {
  compared = analysis.findings.comparison
  var rows: List<List<Text>> = [group_cells("All trains", compared.all)]
  for kind, group in compared.by_kind {
    rows.push(group_cells(if kind.is_empty() { "(no type)" } else { kind }, group))
  }

  columns = [
    words("Type"),
    number("Trains", 7),
    number("Compared", 9),
    number("Mean peak", 10),
    number("Top peak", 9),
    number("Mean SEL", 9),
    number("Length", 8),
  ]

  show_totals(analysis)
  ui.separator()
  ui.label("Trains that were heard alone and clearly (means are energy means)", style: heading)
  ui.table_list("types", columns, rows.size, selected, (row, column) => {
    show_cell(rows[row].get(column) else "", columns[column])
  })
}

fn group_cells(title: Str, group: Group) -> List<Text> {
  figures = group.figures else return [title, "{group.timetabled}", "0"]
  [
    title,
    "{group.timetabled}",
    "{figures.count}",
    decibel_text(figures.mean_peak),
    decibel_text(figures.top_peak),
    decibel_text(figures.mean_exposure),
    length_text(figures.mean_length),
  ]
}

fn show_totals(analysis: Analysis) {
  record = analysis.recording.record
  whole = record.summary(record.span())
  parts = totals.split(record, analysis.findings.survey.passages())
  ui.row(gap: 1, () => {
    ui.label("Leq over {length_text(whole.count)} of readings", style: heading, width: :fill)
    if wording.shift_line(analysis) is some(line) { ui.label(line) }
  })

  for (title, energy) in [
    ("All sound", whole.energy),
    ("Trains, matched or shared", parts.trains.energy),
    ("Trains' approach and fading", parts.ends.energy),
    ("Other noises and background", parts.other.energy),
  ] {
    value = if energy == 0 {
      "none"
    } else {
      decibel_text(level.mean_decibels(energy, whole.count))
    }

    ui.label("  {title.pad_end(28)}{value.pad_start(9)}")
  }
}
