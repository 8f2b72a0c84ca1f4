// The lines that warn her of what the weights leave out.
import extra/term_ui as ui
import extra/tui { Run }
import ./bench { Bench }
import ./formula { Formula, is_close_in, off_oxides }
import ./look
import ./mix { Mix }
import ./oxide { Oxide }

// Of 24 rows, this many leave room for the longest verdict.
const max_rows = 8

pub fn unweighable_line(weights: Mix, on: Bench) -> Text? {
  names = mix.too_little_to_weigh(weights, on.batch, on.step)
  if names.is_empty() { return none }
  "{names.join(", ")} {if names.size == 1 { "is" } else { "are" }} too little to weigh."
}

// A formula and a verdict go by the weights. The grams are rounded again, which matters in a small
// test batch or with a coarse step. The oxides that she's been `told` are off aren't named again.
pub fn rounding_line(weights: Mix, target: Formula, told: [Oxide], on: Bench) -> Text? {
  weighed = Formula.from_mix(on.grams_of(weights), on.shelf)
    else return "In so small a batch, the flux rounds to nothing."
  spoiled_line(target, weighed, told)
}

fn spoiled_line(target: Formula, weighed: Formula, told: [Oxide]) -> Text? {
  claim every oxide in Oxide.all {
    if not is_close_in(oxide, target, weighed) and not told.has(oxide) {
      result is some(line) and line.contains(oxide.symbol)
    }
  }

  spoiled = off_oxides(target, weighed).filter(oxide => not told.has(oxide))
  if spoiled.is_empty() { return none }
  puts_off(spoiled.map(oxide => Text(oxide.symbol)))
}

fn puts_off(symbols: [Text]) -> Text {
  claim every symbol in symbols { result.contains(symbol) }

  "In a batch of this size, rounding the grams puts {symbols.join(", ")} off."
}

// A recipe can have any number of ingredients, with names of any length. Lines that would crowd out
// the verdict and the weights scroll instead, and leave the focus on the list that's named.
pub fn show(lines: Str, list_name: Str) {
  ui.with_size(height: :fit, (columns, _) => {
    if tui.wrap([Run { text: lines }], columns).size <= max_rows {
      return ui.text(lines, style: look.changed)
    }

    ui.scroll("remarks", height: :fixed(max_rows), () => ui.text(lines, style: look.changed))
    ui.autofocus(list_name)
  })
}
