import random
import ./by_hand
import ./material { Material, starter_shelf }
import ./mix { Weight }
import ./samples { Pick, leach, mix_of, picked_mix, random_sheet, supplied }

fn written(weights: Mix) -> Text? {
  found = try Formula.from_mix(weights, starter_shelf())
  present = Oxide.all.filter(oxide => found.moles_of(oxide) > 0.0)
  present.map(oxide => "{oxide.symbol} {found.moles_of(oxide).to_fixed(3)}").join(", ")
}

test "Leach's 4321 has the formula that's worked out by hand" {
  // 40 / 556.66 moles of feldspar, 30 / 60.08 of silica, 20 / 100.09 of whiting and 10 / 258.16 of
  // kaolin, divided by the 0.2717 moles of flux.
  expect written(leach()) == "K2O 0.264, CaO 0.736, Al2O3 0.407, SiO2 3.710"
}

test "a material by itself has its ideal formula" {
  expect written(mix_of([("Soda feldspar", 7)])) == "Na2O 1.000, Al2O3 1.000, SiO2 6.000"
  expect written(mix_of([("Dolomite", 7)])) == "MgO 0.500, CaO 0.500"
  expect written(mix_of([("Colemanite", 7)])) == "CaO 1.000, B2O3 1.500"
}

test "what burns away isn't counted" {
  // A mole each of whiting and silica fires to a mole of wollastonite, though it weighs 44 g more.
  expect written(mix_of([("Whiting", 100.09), ("Silica", 60.08)])) == "CaO 1.000, SiO2 1.000"
  expect written(mix_of([("Wollastonite", 116.16)])) == "CaO 1.000, SiO2 1.000"
}

test "a colorant leaves the rest of the formula alone" {
  var blue = leach()
  blue["Cobalt carbonate"] = 1
  expect written(blue) == "K2O 0.264, CaO 0.736, Al2O3 0.407, SiO2 3.710, CoO 0.031"
}

test "a mix with no flux has no formula" {
  expect written(Map()) is none
  expect written(mix_of([("Silica", 50), ("Kaolin", 50), ("Whiting", 0)])) is none
}

test "the fluxes total one" (lines: [(Pick, Weight)]) {
  found = Formula.from_mix(picked_mix(lines), starter_shelf()) else return
  fluxes: List<Oxide> = [
    :lithia,
    :soda,
    :potash,
    :magnesia,
    :calcia,
    :strontia,
    :baria,
    :zinc,
    :lead,
  ]
  expect (fluxes.sum(oxide => found.moles_of(oxide)) - 1.0).abs() < 1e-12
}

// A formula with a ninth of a mole of everything, apart from this change to one oxide. If that's a
// flux, the other eight share the opposite change.
fn ninths(changed: Oxide, change: F64) -> Formula {
  Formula {
    moles: Oxide.all.map(oxide => {
      if oxide == changed { return 1.0 / 9.0 + change }
      if oxide.is_flux() and changed.is_flux() { 1.0 / 9.0 - change / 8.0 } else { 1.0 / 9.0 }
    }),
  }
}

test "an oxide is off once it's just past its tolerance, whether high or low" {
  oxide = each(Oxide.all)
  miss = each(-1.0, 1.0) * by_hand.allowed_miss(oxide.symbol)
  expect not off_oxides(ninths(oxide, 0.0), ninths(oxide, 0.999 * miss)).has(oxide)
  expect off_oxides(ninths(oxide, 0.0), ninths(oxide, 1.001 * miss)).has(oxide)
}

test "the largest weights don't overflow, and the least trace beside them isn't lost" {
  var shelf: Shelf = Map(), weights: Mix = Map()
  for number in 0..100 {
    shelf["Lime {number}"] = supplied([(:calcia, 100)])
    weights["Lime {number}"] = 1_000_000
  }

  shelf["Trace"] = supplied([(:lead, 0.001)])
  weights["Trace"] = 0.01
  found = Formula.from_mix(weights, shelf) else panic("it has lime")
  expect (found.moles_of(:lead) / (1e-7 / 223.199) * (1e8 / 56.077) - 1.0).abs() < 1e-12
}

test "any mix of suppliers' materials has the formula that's worked out by hand" (
  amounts: List<Weight>,
  seed: u32,
) {
  var rng = random.new(seed), shelf: Shelf = Map(), weights: Mix = Map()
  for at, weight in amounts {
    shelf["M{at}"] = Material { analysis: random_sheet(edit rng), is_out: at % 2 == 0 }
    weights["M{at}"] = weight
  }

  found = Formula.from_mix(weights, shelf)
  expected = by_hand.unity(weights, shelf)
  expect (found is none) == (expected is none)
  if found is some(actual) and expected is some(moles) {
    for oxide in Oxide.all {
      expect by_hand.agrees(actual.moles_of(oxide), moles[Int(oxide)])
    }
  }
}
