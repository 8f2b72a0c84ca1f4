// The styles and small pieces that the screens share.
import extra/term_ui as ui
import extra/tui { Run, Style }
import ./mix { Amount }
import ./scale { Step }
import ./steering { Steer }

pub const plain = Style {}
pub const strong = Style { bold: true }
pub const muted = Style { dim: true }
pub const changed = Style { color: :yellow }
pub const good = Style { color: :green, bold: true }
pub const bad = Style { color: :red, bold: true }

pub fn amount(value: Amount?, style: Style = plain) -> Run {
  Run { text: value?.text() else "-", style }
}

pub fn grams(value: Amount?, step: Step, style: Style = plain) -> Run {
  Run { text: value.map(weighed => scale.reading(step, weighed)) else "-", style }
}

// The columns before a name, in which it may be marked.
pub fn mark_width(mark: Str) -> Size { max(mark.char_count(), 1) + 1 }

// A long name goes on in the next row, since two may differ only at the end.
pub fn marked_name(mark: Str, name: Str, style: Style = plain) {
  ui.row(width: :fill, () => {
    ui.label(mark, style: style, width: :fixed(mark_width(mark)))
    ui.text(name, style: style, width: :fill)
  })
}

pub table steer_mark(steer: Steer) -> Str {
  :held   => "="
  :barred => "⊘"
}

// A material has marks as well as a color, for terminals that have no colors.
pub fn material_mark(is_out: Bool, steer: Steer?) -> Run {
  steered = if steer is some(way) { steer_mark(way) } else { "" }
  if is_out { Run { text: "✗{steered}", style: bad } } else { Run { text: steered } }
}

pub fn material_name(name: Str, mark: Run) { marked_name(mark.text, name, mark.style) }
