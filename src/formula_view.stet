// The panel that shows a formula, beside an earlier one if there is one.
import extra/term_ui as ui
import extra/tui { Run, display_width }
import ./formula { Formula }
import ./look
import ./oxide { Oxide, Role }

const min_width = 28

pub fn show(now: Formula?, earlier: Formula?, titles: (Str, Str)) {
  lines = if now is some(found) { formula_lines(found, earlier, titles) } else { no_formula() }
  widest = lines.map(line => display_width(line.text)).max() else 0

  // The border takes two columns, and the scrollbar one.
  ui.panel("Unity formula, moles", width: :fixed(max(widest, min_width) + 3), () => {
    ui.scroll("formula", () => for line in lines { ui.label(line.text, style: line.style) })
  })
}

fn no_formula() -> List<Run> {
  [Run { text: "There's no flux to scale by." }, Run { text: "Add one to see the formula." }]
}

fn formula_lines(now: Formula, earlier: Formula?, titles: (Str, Str)) -> List<Run> {
  var lines = List<Run>()
  if earlier is not none {
    lines.push(Run { text: columns("", [titles.0, titles.1, "Change"]), style: look.strong })
  }

  for role in Role.all {
    present = Oxide.all.filter(oxide => {
      oxide.role == role
        and (now.moles_of(oxide) > 0.0 or (earlier?.moles_of(oxide) else 0.0) > 0.0)
    })

    if not present.is_empty() { lines.push(Run { text: role.title, style: look.muted }) }
    for oxide in present { lines.push(oxide_line(oxide, now, earlier)) }
  }

  var ratios = List<Text>()
  if earlier is some(before) { ratios.push(silica_to_alumina(before)) }
  ratios.push(silica_to_alumina(now))
  lines.push(Run { text: "" })
  lines.push(Run { text: columns(" Si:Al", ratios.map(ratio => ratio[..])) })
  lines
}

fn oxide_line(oxide: Oxide, now: Formula, earlier: Formula?) -> Run {
  moles = now.moles_of(oxide)
  before = earlier?.moles_of(oxide)
    else return Run { text: columns(" {oxide.symbol}", [moles.to_fixed(3)]) }
  change = if (moles - before).abs() < 0.0005 { "" } else { signed(moles - before) }
  Run {
    text: columns(" {oxide.symbol}", [before.to_fixed(3), moles.to_fixed(3), change]),
    style: if change.is_empty() { look.plain } else { look.changed },
  }
}

// The ratio of SiO2 to Al2O3, which potters watch as a guide to how glossy a glaze may be.
fn silica_to_alumina(found: Formula) -> Text {
  alumina = found.moles_of(:alumina)
  if alumina == 0.0 { "-" } else { (found.moles_of(:silica) / alumina).to_fixed(1) }
}

fn signed(moles: F64) -> Text { "{if moles > 0.0 { "+" } else { "" }}{moles.to_fixed(3)}" }

fn columns(heading: Str, cells: [Str]) -> Text {
  var line = heading.pad_end(7)
  for cell in cells { line.add(" {cell.pad_start(6)}") }
  line
}
