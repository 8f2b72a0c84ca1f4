// The lines on the recipe and on the substitute that warn her of what the weights leave out.
import extra/term_ui as ui
import extra/tui { Run }
import ./bench { Bench }
import ./drift
import ./formula { Formula, is_close_in, off_oxides }
import ./look
import ./mix { Mix }
import ./oxide { Oxide }
import ./substitute { Substitute }

// Of 24 rows, this many leave room for the longest verdict.
const max_rows = 8

// `list_name` is the screen's list of weights, which keeps the focus.
pub fn show_for_recipe(on: Bench, list_name: Str) {
  weights = on.recipe().current()
  rounding = if Formula.from_mix(weights, on.shelf) is some(target) {
    rounding_line(weights, target, [], on)
  } else {
    none
  }

  show(none, unweighable_line(weights, on), rounding, list_name)
}

pub fn show_for_substitute(found: Substitute, on: Bench, list_name: Str) {
  claim if drift.sentence(found, on.recipe().current(), on.shelf) is some(line) {
    show(drifted: some(line)) called
  }

  drifted = drift.sentence(found, on.recipe().current(), on.shelf)
  rounding = rounding_line(found.weights, found.target, found.off(), on)
  show(drifted, unweighable_line(found.weights, on), rounding, list_name)
}

fn show(drifted: Text?, unweighable: Text?, rounding: Text?, list_name: Str) {
  naming_materials = [drifted, unweighable].filter_map(line => line).join("\n")
  if not naming_materials.is_empty() { show_or_scroll(naming_materials, list_name) }
  if rounding is some(line) { ui.text(line, style: look.bad) }
}

// A recipe can have any number of ingredients, with names of any length. Lines that would crowd out
// the verdict and the weights scroll instead.
fn show_or_scroll(lines: Str, list_name: Str) {
  ui.with_size(height: :fit, (columns, _) => {
    if tui.wrap([Run { text: lines }], columns).size <= max_rows {
      return ui.text(lines, style: look.changed)
    }

    ui.scroll("warnings", height: :fixed(max_rows), () => ui.text(lines, style: look.changed))
    ui.autofocus(list_name)
  })
}

fn unweighable_line(weights: Mix, on: Bench) -> Text? {
  names = mix.too_little_to_weigh(weights, on.batch, on.step)
  if names.is_empty() { return none }
  "{names.join(", ")} {if names.size == 1 { "is" } else { "are" }} too little to weigh."
}

// A formula and a verdict go by the weights. The grams are rounded again, which matters in a small
// test batch or with a coarse step. The oxides that she's been `told` are off aren't named again.
fn rounding_line(weights: Mix, target: Formula, told: [Oxide], on: Bench) -> Text? {
  weighed = Formula.from_mix(on.grams_of(weights), on.shelf)
    else return "In so small a batch, the flux rounds to nothing."
  spoiled_line(target, weighed, told)
}

fn spoiled_line(target: Formula, weighed: Formula, told: [Oxide]) -> Text? {
  claim every oxide in Oxide.all {
    if not is_close_in(oxide, target, weighed) and not told.has(oxide) {
      result is some(line) and line.contains(oxide.symbol)
    }
  }

  spoiled = off_oxides(target, weighed).filter(oxide => not told.has(oxide))
  if spoiled.is_empty() { return none }
  puts_off(spoiled.map(oxide => Text(oxide.symbol)))
}

fn puts_off(symbols: [Text]) -> Text {
  claim every symbol in symbols { result.contains(symbol) }

  "In a batch of this size, rounding the grams puts {symbols.join(", ")} off."
}
