// The lines that warn her of what the weights leave out.
import extra/term_ui as ui
import extra/tui { Run }
import ./bench { Bench }
import ./look
import ./mix { Mix }

// Of 24 rows, this many leave room for the longest verdict.
const max_rows = 8

pub fn unweighable_line(weights: Mix, on: Bench) -> Text? {
  names = mix.too_little_to_weigh(weights, on.batch, on.step)
  if names.is_empty() { return none }
  "{names.join(", ")} {if names.size == 1 { "is" } else { "are" }} too little to weigh."
}

// A recipe can have any number of additives, with names of any length. Lines that would crowd out
// the verdict and the weights scroll instead, and leave the focus on the list that's named.
pub fn show(lines: Str, list_name: Str) {
  ui.with_size(height: :fit, (columns, _) => {
    if tui.wrap([Run { text: lines }], columns).size <= max_rows {
      return ui.text(lines, style: look.changed)
    }

    ui.scroll("remarks", height: :fixed(max_rows), () => ui.text(lines, style: look.changed))
    ui.autofocus(list_name)
  })
}
