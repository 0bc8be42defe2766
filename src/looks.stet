// How each kind of mark is drawn. Each has a glyph of its own, so none depends on color.
import extra/tui { Style }
import ./findings { Kind }

pub const muted = Style { dim: true }
pub const warning = Style { color: :red, bold: true }

// The flag on a train that was corrected by hand.
pub const corrected = "*"

pub table glyph(kind: Kind) -> Str {
  :matched => "●"
  :shared  => "◆"
  :missing => "✗"
  :noise   => "?"
}

pub table style(kind: Kind) -> Style {
  :matched => Style { color: :green }
  :shared  => Style { color: :magenta }
  :missing => Style { color: :red }
  :noise   => Style { color: :yellow }
}
