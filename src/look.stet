// The styles and small pieces that the screens share.
import extra/term_ui as ui
import extra/tui { Run, Style }
import ./mix { Amount }

pub const plain = Style {}
pub const strong = Style { bold: true }
pub const muted = Style { dim: true }
pub const changed = Style { color: :yellow }
pub const good = Style { color: :green, bold: true }
pub const bad = Style { color: :red, bold: true }

pub fn amount(value: Amount?, style: Style = plain) -> Run {
  Run { text: value?.text() else "-", style }
}

// The columns before a name, in which it may be marked.
pub const mark_width = 2

// A long name goes on in the next row, since two may differ only at the end.
pub fn marked_name(mark: Str, name: Str, style: Style = plain) {
  ui.row(width: :fill, () => {
    ui.label(mark, style: style, width: :fixed(mark_width))
    ui.text(name, style: style, width: :fill)
  })
}

// A material that's out has a mark as well as a color, for terminals that have no colors.
pub fn material_name(name: Str, is_out: Bool) {
  if is_out { marked_name("✗", name, bad) } else { marked_name("", name) }
}
