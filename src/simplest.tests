import random
import ./checks { expect_steers_kept }
import ./material { Material, starter_shelf }
import ./mix { Weight }
import ./samples { Studio, impure, leach, mix_of, shelf_without, supplied }

test "a recipe that needs nothing that's out is its own simplest" {
  small = mix_of([("Whiting", 2), ("Silica", 3)])
  expect find(small, starter_shelf(), Map()).weights == small
}

test "of exact matches with equally few, the one that changes least is taken" {
  // The closest takes both of the suppliers' materials, for the trace of iron.
  var shelf = shelf_without(["Whiting", "Red iron oxide"]), original = leach()
  shelf["Chalk"] = supplied([(:calcia, each(55.5, 55.7, 55.9, 56.1))])
  shelf["Sand"] = supplied([(:silica, 99), (:iron, 1)])
  original["Red iron oxide"] = 0.1
  expect new_count(closest.find(original, shelf), original) == 2
  expect find(original, shelf, Map()).weights.keys()
    == ["Potash feldspar", "Silica", "Kaolin", "Chalk"]
}

// A glaze of suppliers' materials, of which some are out, held or barred, and some other materials.
fn random_studio(edit rng: random.Rng) -> Studio {
  starters = starter_shelf()
  var studio = Studio { original: Map(), shelf: Map(), steers: Map() }
  for kind in starters.keys().first_items(9) {
    studio.shelf["New {kind}"] = impure(edit rng, starters[kind].analysis)
    if rng.below(9) == 0 { studio.steers["New {kind}"] = :barred }
    if kind != "Whiting" and rng.below(3) == 0 { continue }

    studio.shelf[kind] = Material {
      ..impure(edit rng, starters[kind].analysis),
      is_out: rng.below(3) == 0,
    }

    studio.original[kind] = Weight.units(1 + rng.below(if rng.below(3) == 0 { 300 } else { 4000 }))
    if rng.below(4) == 0 {
      studio.steers[kind] = if rng.below(4) == 0 { :barred } else { :held }
    }
  }

  studio
}

// The closest from each shelf that has just this many of the new materials, where that's close.
fn close_rivals(studio: Studio, count: Int) -> List<Substitute> {
  others = studio.shelf.keys().filter(name => not studio.original.has(name))
  var rivals = List<Substitute>()
  for pattern in 0..2.pow(others.size) {
    gone = List.filled_by(others.size, at => at).filter(at => (pattern >> at) % 2 == 0)
    if others.size - gone.size != count { continue }

    var shelf = copy studio.shelf
    for at in gone { shelf[others[at]].is_out = true }
    rival = closest.find(studio.original, shelf, studio.steers) catch :no_flux_on_shelf(_)
        | :overheld(_) {
      continue
    }

    if rival.off().is_empty() { rivals.push(rival) }
  }

  rivals
}

fn expect_simplest(seed: u32) {
  var rng = random.new(seed)
  studio = random_studio(edit rng)
  Studio { original, shelf, steers } = studio
  found = find(original, shelf, steers)
  expect_steers_kept(found.weights, original, shelf, steers)

  opened = found.weights.count((name, _) => name.starts_with("New "))
  if opened > 2 or not found.off().is_empty() {
    expect found.weights == closest.find(original, shelf, steers).weights
    for count in 0..=2 { expect close_rivals(studio, count).is_empty() }
    return
  }

  for fewer in 0..opened { expect close_rivals(studio, fewer).is_empty() }

  // A twentieth of a tolerance is allowed for luck in rounding.
  for rival in close_rivals(studio, opened) { expect found.distance() < rival.distance() + 0.05 }
}

test "no choice of bags gives a close match with fewer, or a closer one with as few" (seed: u32) {
  expect_simplest(seed)
}

test "the closest may have as few new materials once its pinches are out, and yet not be the best" {
  expect_simplest(2306)
}
