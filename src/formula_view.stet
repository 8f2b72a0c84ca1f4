// The panel that shows a formula, beside an earlier one if there is one.
import extra/term_ui as ui
import extra/tui { Run }
import ./formula { Formula }
import ./look
import ./oxide { Oxide, Role }

// Of 80 columns, this is room for three figures of under 100 moles, and leaves the other panel room
// for four weights of a million. Larger figures go on in the next row.
const percent_of_width = 39

// The oxides in `off` are marked.
pub fn show(now: Formula?, earlier: Formula?, titles: (Str, Str), off: [Oxide] = []) {
  lines = if now is some(found) { formula_lines(found, earlier, titles, off) } else { no_formula() }
  ui.panel("Unity formula, moles", width: :percent(percent_of_width), () => {
    ui.scroll("formula", () => for line in lines { ui.text(line.text, style: line.style) })
  })
}

fn no_formula() -> List<Run> {
  [Run { text: "There's no flux to scale by." }, Run { text: "Add one to see the formula." }]
}

fn formula_lines(now: Formula, earlier: Formula?, titles: (Str, Str), off: [Oxide]) -> List<Run> {
  var lines = List<Run>()
  if earlier is not none {
    lines.push(Run { text: columns("", [titles.0, titles.1, "Change"]), style: look.strong })
  }

  for role in Role.all {
    present = Oxide.all.filter(oxide => {
      oxide.role == role
        and (now.moles_of(oxide) > 0.0 or (earlier?.moles_of(oxide) else 0.0) > 0.0)
    })

    if not present.is_empty() { lines.push(Run { text: role.title, style: look.muted }) }
    for oxide in present { lines.push(oxide_line(oxide, now, earlier, off.has(oxide))) }
  }

  var ratios = List<Text>()
  if earlier is some(before) { ratios.push(silica_to_alumina(before)) }
  ratios.push(silica_to_alumina(now))
  lines.push(Run { text: "" })
  lines.push(Run { text: columns("  Si:Al", ratios.map(ratio => ratio[..])) })
  lines
}

fn oxide_line(oxide: Oxide, now: Formula, earlier: Formula?, is_off: Bool) -> Run {
  heading = "{if is_off { "!" } else { " " }} {oxide.symbol}"
  moles = now.moles_of(oxide)
  before = earlier?.moles_of(oxide) else return Run { text: columns(heading, [moles.to_fixed(3)]) }
  change = if (moles - before).abs() < 0.0005 { "" } else { signed(moles - before) }
  Run {
    text: columns(heading, [before.to_fixed(3), moles.to_fixed(3), change]),
    style: if is_off { look.bad } else if change.is_empty() { look.plain } else { look.changed },
  }
}

// The ratio of SiO2 to Al2O3, which potters watch as a guide to how glossy a glaze may be.
fn silica_to_alumina(found: Formula) -> Text {
  alumina = found.moles_of(:alumina)
  if alumina == 0.0 { "-" } else { (found.moles_of(:silica) / alumina).to_fixed(1) }
}

fn signed(moles: F64) -> Text { "{if moles > 0.0 { "+" } else { "" }}{moles.to_fixed(3)}" }

fn columns(heading: Str, cells: [Str]) -> Text {
  var line = heading.pad_end(7)
  for cell in cells { line.add(" {cell.pad_start(6)}") }
  line
}
