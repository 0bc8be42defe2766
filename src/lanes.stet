// Draws the marks under the chart. Each status has a row of its own, so that at a wide zoom a
// hundred matched trains can't hide one that's missing.
import extra/tui { Frame }
import ./chart { gutter }
import ./findings { Findings, Mark, Status }
import ./looks
import ./navigator { Navigator }
import ./ticks

pub fn draw(edit frame: Frame, navigator: Navigator) {
  viewport = navigator.viewport

  // Further out, a column holds several trains, and one name would mislead.
  is_close = viewport.step <= ticks.minute
  for row, status in Status.all {
    style = looks.style(status)
    frame.put(0, row, "{status.name} {looks.glyph(status)}".pad_start(gutter - 1), style)

    var marks = navigator.analysis.findings.marks.filter(
      mark => mark.status == status and mark.span.overlaps(viewport.visible())
    )
    marks.dedup_by(mark => mark.span.start)  // Trains that are in one place are drawn as one.
    for at, mark in marks {
      first = max(viewport.column_of(mark.span.start), 0)
      last = min(viewport.column_of(mark.span.end - 1), viewport.columns - 1)
      if last - first >= 2 {
        frame.put(gutter + first, row, "━".repeat(last - first + 1), style)
      }

      next = if marks.get(at + 1) is some(later) {
        viewport.column_of(later.span.start)
      } else {
        viewport.columns
      }

      room = next - last - 2
      if is_close
          and label_of(navigator.analysis.findings.value, mark) is some(label)
          and tui.display_width(label) <= room {
        frame.put(gutter + last + 2, row, label, style)
      }
    }

    for mark in marks {
      column = viewport.column_of(mark.at)
      if column >= 0 { frame.put(gutter + column, row, looks.glyph(status), style) }
    }

    if navigator.selected_mark() is some(mark)
        and mark.status == status
        and viewport.visible().has(mark.at) {
      highlight = tui.Style { ..style, reverse: true }
      frame.put(gutter + viewport.column_of(mark.at), row, looks.glyph(status), highlight)
    }
  }
}

fn label_of(findings: Findings, mark: Mark) -> Text? {
  if mark.status is :noise { return none }

  names = if mark.event is some(event) {
    findings.names_in(event)
  } else {
    findings.names_missing_at(mark.at)
  }

  names.join(" + ")
}
