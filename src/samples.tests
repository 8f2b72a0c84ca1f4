// Mixes for the tests of other modules.
import random
import ./analysis { Analysis, Percent }
import ./brief { Brief }
import ./by_hand
import ./material { Material, Shelf, starter_shelf }
import ./mix { Mix, Weight }
import ./oxide { Oxide }
import ./scale { Step }
import ./steering { Steer, Steers }

pub const steps: List<Step> = [0.01, 0.1, 0.5, 1, 2, 5]

// Picks one of the starter materials by its position.
pub type Pick = Int where 0 <= it < 26

pub fn mix_of(lines: [(Text, Weight)]) -> Mix { Map.of_pairs(copy lines) }

pub fn picked_mix(lines: [(Pick, Weight)]) -> Mix {
  names = starter_shelf().keys()
  mix_of(lines.map(((pick, weight)) => (copy names[pick], weight)))
}

pub fn leach() -> Mix {
  mix_of([("Potash feldspar", 40), ("Silica", 30), ("Whiting", 20), ("Kaolin", 10)])
}

pub fn shelf_without(out: [Str]) -> Shelf {
  var shelf = starter_shelf()
  for name in out { shelf[name].is_out = true }
  shelf
}

pub fn shelf_with(stocked: [Text]) -> Shelf {
  var shelf = starter_shelf()
  for name in shelf.keys() { shelf[name].is_out = not stocked.has(name) }
  shelf
}

pub fn brief_for(original: Mix, shelf: Shelf, steers: Steers = Map()) -> Brief {
  Brief.new(original, shelf, steers) else panic("it has flux")
}

pub fn holding(names: [Text]) -> Steers { Map.of(names, name => (copy name, Steer.held)) }

// A supplier's material, whose loss is whatever the oxides leave of 100.
pub fn supplied(oxides: [(Oxide, Percent)]) -> Material {
  loss = Percent(100 - oxides.sum(((_, percent)) => percent))
  Material {
    analysis: Analysis.new(Map.of_pairs(copy oxides), loss) catch _ { panic("it totals 100") },
  }
}

// A material whose oxides are in these proportions, by moles, in the order of `Oxide.all`.
pub fn frit(moles: [F64]) -> Material {
  grams = Oxide.all.map(oxide => moles[Int(oxide)] * oxide.molar_mass)
  supplied(Oxide.all.map(oxide => {
    units =
      (grams[Int(oxide)] / grams.sum() * 99_000.0).to_int(0, 99_000) else panic("it's a share")
    (oxide, Percent.units(units))
  }))
}

// A supplier's sheet with three main oxides and some traces. It may be for the raw powder or for
// the fired material, and seldom totals exactly 100.
pub fn random_sheet(edit rng: random.Rng) -> Analysis {
  var sizes = Oxide.all.map(_ => if rng.below(4) == 0 { rng.below(500) } else { 0 })
  for _ in 0..3 { sizes[rng.below(sizes.size)] = 5000 + rng.below(50_000) }
  loss = rng.below(2) * rng.below(45_000)
  listed = 99_100 + rng.below(900) - rng.below(2) * loss
  oxides = Oxide.all.map(oxide => (oxide, Percent.units(sizes[Int(oxide)] * listed / sizes.sum())))
  Analysis.new(Map.of_pairs(oxides), Percent.units(loss)) catch _ { panic("it totals about 100") }
}

// A weight from 0.01 to 99, as likely to be a small addition as a main ingredient.
pub fn random_weight(edit rng: random.Rng) -> Weight {
  Weight.units((1 + rng.below(99)) * 10.pow(rng.below(3)))
}

// The ideal material, with a twentieth of it given over to the usual impurities.
pub fn impure(edit rng: random.Rng, ideal: Analysis) -> Material {
  supplied(Oxide.all.map(oxide => {
    is_usual = oxide is :soda | :potash | :magnesia | :calcia | :iron
    impurity = if is_usual { rng.below(1000) } else { 0 }
    (oxide, Percent.units((ideal.oxides.get(oxide) else 0).units * 19 / 20 + impurity))
  }))
}

pub data Studio { original: Mix, shelf: Shelf, steers: Steers }

pub fn Studio.brief(self) -> Brief { brief_for(@original, @shelf, @steers) }

// A glaze in round numbers from the starter shelf, with one ingredient out and some held. Many have
// a close match that needs all of some tolerance.
pub fn everyday_studio(edit rng: random.Rng) -> Studio {
  var shelf = starter_shelf(), original: Mix = Map()
  names = shelf.keys()
  while original.size < 3 or by_hand.unity(original, shelf) is none or rng.below(2) == 0 {
    original[names[rng.below(8)]] = Weight.units(500 * (1 + rng.below(8)))
  }

  // This is a colorant, an opacifier or the like.
  if rng.below(3) == 0 {
    original[names[10 + rng.below(7)]] = Weight.units(25 * (1 + rng.below(12)))
  }

  shelf[original.keys()[rng.below(original.size)]].is_out = true
  Studio { steers: holding(original.keys().filter(_ => rng.below(4) == 0)), original, shelf }
}
