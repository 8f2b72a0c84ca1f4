import ./formula { off_oxides }
import ./material { starter_shelf }
import ./mix { to_float }
import ./samples { mix_of }

const names: List<Text> = ["Whiting", "Silica", "Kaolin"]

fn formula_of(weights: [Weight]) -> Formula {
  lines = List.filled_by(names.size, at => (copy names[at], weights[at]))
  Formula.from_mix(mix_of(lines), starter_shelf()) else panic("it has whiting")
}

fn ingredients_for(unrounded: [Weight], fixed: [Text]) -> List<Ingredient> {
  List.filled_by(names.size, at => Ingredient {
    amount: to_float(unrounded[at]),
    moles: starter_shelf()[names[at]].analysis.moles_per_gram(),
    is_free: not fixed.has(names[at]),
  })
}

const exact: List<Weight> = [20, 60, 20]
const just_off: List<Weight> = [19.72, 60.28, 20]

test "weights that are just off are moved until they fit, and keep their total" {
  expect off_oxides(formula_of(exact), formula_of(just_off)) == [:silica]
  weights = mended(just_off, ingredients_for(exact, []), formula_of(exact))
  expect weights is some(close)
    and close.sum() == 100
    and off_oxides(formula_of(exact), formula_of(close)) == []
}

test "a weight that isn't free stays as it is" {
  weights = mended(just_off, ingredients_for(exact, ["Silica"]), formula_of(exact))
  expect weights is some([_, silica, _]) and silica == 60.28
  expect mended(just_off, ingredients_for(exact, ["Silica", "Kaolin"]), formula_of(exact)) is none
}

test "what rounding didn't spoil isn't mended" {
  expect mended(just_off, ingredients_for(just_off, []), formula_of(exact)) is none
}
