// How a mark of each status is drawn. Each has a glyph of its own, so none depends on color.
import extra/tui { Style }
import ./findings { Status }

pub const muted = Style { dim: true }
pub const warning = Style { color: :red, bold: true }

// The flag on a train that was corrected by hand.
pub const corrected = "*"

pub table glyph(status: Status) -> Str {
  :matched => "●"
  :shared  => "◆"
  :missing => "✗"
  :noise   => "?"
}

pub table style(status: Status) -> Style {
  :matched => Style { color: :green }
  :shared  => Style { color: :magenta }
  :missing => Style { color: :red }
  :noise   => Style { color: :yellow }
}
