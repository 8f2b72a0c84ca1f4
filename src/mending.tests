import ./formula { off_oxides }
import ./material { starter_shelf }
import ./mix { to_float }
import ./samples { brief_for, holding, mix_of }

const exact: Mix = mix_of([("Whiting", 20), ("Silica", 60), ("Kaolin", 20)])
const just_off: Mix = mix_of([("Whiting", 19.72), ("Silica", 60.28), ("Kaolin", 20)])

fn off_in(weights: Mix) -> List<Oxide> {
  formulas = [exact, weights].filter_map(each => Formula.from_mix(each, starter_shelf()))
  off_oxides(formulas[0], formulas[1])
}

// Mends the weights that are just off, as if these had been rounded to them.
fn mended_from(unrounded: Mix, held: [Text]) -> Mix? {
  (shelf, steers) = (starter_shelf(), holding(held))
  proportions = Map.of(unrounded.keys(), name => (copy name, to_float(unrounded[name])))
  mended(just_off, proportions, brief_for(exact, shelf, steers))
}

test "weights that are just off are moved until they fit, and keep their total" {
  expect off_in(just_off) == [:silica]
  expect mended_from(exact, []) is some(close) and mix.total(close) == 100 and off_in(close) == []
}

test "a weight that isn't free stays as it is" {
  expect mended_from(exact, ["Silica"])?.get("Silica") == 60.28
  expect mended_from(exact, ["Silica", "Kaolin"]) is none
}

test "what rounding didn't spoil isn't mended" { expect mended_from(just_off, []) is none }
