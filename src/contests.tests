// Draws recipes of every kind, each with a rival that can be made from the shelf. Tests with fixed
// seeds rely on the order of these draws.
import random
import ./formula { Formula }
import ./material { Material, Shelf, starter_shelf }
import ./mix { Mix, Weight }
import ./oxide { Oxide }
import ./samples { frit, mix_of, random_sheet, random_weight }
import ./steering { Steers }

pub data Contest { original: Mix, rival: Mix, shelf: Shelf }

// Up to eight of the shelf's materials. Half of the time, the ones that have flux are cut to small
// additions, as in a slip or an engobe, where a hundredth more or less moves the whole formula.
fn random_mix(edit rng: random.Rng, shelf: Shelf) -> Mix {
  names = shelf.keys()
  is_lean = rng.below(2) == 0
  loop {
    var weights: Mix = Map()
    for _ in 0..=rng.below(8) {
      name = names[rng.below(names.size)]
      has_flux = formula.flux_total(shelf[name].analysis.moles_per_gram()) > 0.0
      weights[name] = if is_lean and has_flux {
        Weight.units(1 + rng.below(300))
      } else {
        random_weight(edit rng)
      }
    }

    if is_lean {
      weights[if rng.below(2) == 0 { "Kaolin" } else { "Silica" }] = 90
    }

    if Formula.from_mix(weights, shelf) is not none { return weights }
  }
}

// The starters and six suppliers' materials. The rival's are in stock, and so are some others.
pub fn random_contest(edit rng: random.Rng) -> Contest {
  var shelf = starter_shelf()
  for number in 0..6 {
    shelf["Supplied {number}"] = Material { analysis: random_sheet(edit rng) }
  }

  original = random_mix(edit rng, shelf)
  rival = random_mix(edit rng, shelf)
  others = rng.below(4)
  for name in shelf.keys() {
    shelf[name].is_out = not rival.has(name) and rng.below(3) >= others
  }

  Contest { original, rival, shelf }
}

pub fn formula_of(weights: Mix, shelf: Shelf) -> Formula {
  Formula.from_mix(weights, shelf) else panic("it has flux")
}

// The original is the rival itself, with some of its materials under other names, and out.
pub fn renamed(edit rng: random.Rng) -> Contest {
  var contest = random_contest(edit rng)
  contest.original = Map()
  for name, weight in contest.rival {
    if rng.below(2) == 0 {
      contest.original[name] = weight
    } else {
      contest.shelf["Old {name}"] = Material { ..contest.shelf[name], is_out: true }
      contest.original["Old {name}"] = weight
    }
  }

  contest
}

// The original is a frit that's out, whose oxides are up to this much of their tolerances from
// the rival's.
pub fn nudged(edit rng: random.Rng, reach: F64) -> Contest {
  loop {
    var contest = random_contest(edit rng)
    near = formula_of(contest.rival, contest.shelf)
    moved = Oxide.all.map(oxide => {
      shift = F64(rng.below(3) - 1) * if oxide.is_flux() { rng.float() * 0.3 } else { reach }
      max(near.moles_of(oxide) + shift * oxide.tolerance, 0.0)
    })

    contest.shelf["Frit"] = Material { ..frit(moved), is_out: true }
    contest.original = mix_of([("Frit", 100)])

    // An analysis has just three decimals, which may take the frit too far.
    target = Formula.from_mix(contest.original, contest.shelf) else continue
    is_close = Oxide.all.all(oxide => {
      (target.moles_of(oxide) - near.moles_of(oxide)).abs() <= 0.999 * oxide.tolerance
    })

    if is_close { return contest }
  }
}

// About half of the recipe's ingredients, whether they're in stock or not.
pub fn random_holds(edit rng: random.Rng, original: Mix) -> Steers {
  Map.of(original.keys().filter(_ => rng.below(2) == 0), name => (copy name, steering.Steer.held))
}
