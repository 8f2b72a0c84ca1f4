// The styles and small pieces that the screens share.
import extra/term_ui as ui
import extra/tui { Style }
import ./mix { Amount }

pub const plain = Style {}
pub const strong = Style { bold: true }
pub const muted = Style { dim: true }
pub const changed = Style { color: :yellow }
pub const good = Style { color: :green, bold: true }
pub const bad = Style { color: :red, bold: true }

pub fn number_column(title: Str) -> ui.TableColumn {
  ui.TableColumn { title, width: :fit, align: :right }
}

pub fn amount(value: Amount?, style: Style = plain) {
  ui.label(value?.text() else "-", style: style, align: :right)
}

// A material that's out has a mark as well as a color, for terminals that have no colors.
pub fn material_name(name: Str, is_out: Bool) {
  if is_out { ui.label("✗ {name}", style: bad) } else { ui.label("  {name}") }
}
