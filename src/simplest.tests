// The simplest is the close match with the fewest new materials, and `v` switches to it.
import random
import ./analysis { Analysis, Percent }
import ./bench { Bench }
import ./checks { expect_steers_kept, new_materials }
import ./contests { Contest, nudged, random_holds, renamed }
import ./material { Material, starter_shelf }
import ./mix { Weight }
import ./oxide { Oxide }
import ./samples { Studio, impure, leach, mix_of, shelf_without, supplied }
import ./screens { Tester, after, down, escape, substitute_for, up }

test "a recipe that needs nothing that's out is its own simplest" {
  small = mix_of([("Whiting", 2), ("Silica", 3)])
  expect find(small, starter_shelf(), Map()).weights == small
}

test "of exact matches with equally few, the one that changes least is taken" {
  // The closest takes both of the suppliers' materials, for the trace of iron.
  var shelf = shelf_without(["Whiting", "Red iron oxide"]), original = leach()
  shelf["Chalk"] = supplied([(:calcia, each(55.5, 55.7, 55.9, 56.1))])
  shelf["Sand"] = supplied([(:silica, 99), (:iron, 1)])
  original["Red iron oxide"] = 0.1
  expect new_count(closest.find(original, shelf), original) == 2
  expect find(original, shelf, Map()).weights.keys()
    == ["Potash feldspar", "Silica", "Kaolin", "Chalk"]
}

// A glaze of suppliers' materials, of which some are out, held or barred, and some other materials.
fn random_studio(edit rng: random.Rng) -> Studio {
  starters = starter_shelf()
  var studio = Studio { original: Map(), shelf: Map(), steers: Map() }
  for kind in starters.keys().first_items(9) {
    studio.shelf["New {kind}"] = impure(edit rng, starters[kind].analysis)
    if rng.below(9) == 0 { studio.steers["New {kind}"] = :barred }
    if kind != "Whiting" and rng.below(3) == 0 { continue }

    studio.shelf[kind] = Material {
      ..impure(edit rng, starters[kind].analysis),
      is_out: rng.below(3) == 0,
    }

    studio.original[kind] = Weight.units(1 + rng.below(if rng.below(3) == 0 { 300 } else { 4000 }))
    if rng.below(4) == 0 {
      studio.steers[kind] = if rng.below(4) == 0 { :barred } else { :held }
    }
  }

  studio
}

// The closest from each shelf that has just this many of the new materials, where that's close.
fn close_rivals(studio: Studio, count: Int) -> List<Substitute> {
  others = studio.shelf.keys().filter(name => not studio.original.has(name))
  var rivals = List<Substitute>()
  for pattern in 0..2.pow(others.size) {
    gone = List.filled_by(others.size, at => at).filter(at => (pattern >> at) % 2 == 0)
    if others.size - gone.size != count { continue }

    var shelf = copy studio.shelf
    for at in gone { shelf[others[at]].is_out = true }
    rival = closest.find(studio.original, shelf, studio.steers) catch :no_flux_on_shelf(_)
        | :overheld(_) {
      continue
    }

    if rival.off().is_empty() { rivals.push(rival) }
  }

  rivals
}

fn expect_simplest(seed: u32) {
  var rng = random.new(seed)
  studio = random_studio(edit rng)
  Studio { original, shelf, steers } = studio
  found = find(original, shelf, steers)
  expect_steers_kept(found.weights, original, shelf, steers)

  opened = found.weights.count((name, _) => name.starts_with("New "))
  if opened > 2 or not found.off().is_empty() {
    expect found.weights == closest.find(original, shelf, steers).weights
    for count in 0..=2 { expect close_rivals(studio, count).is_empty() }
    return
  }

  for fewer in 0..opened { expect close_rivals(studio, fewer).is_empty() }

  // A twentieth of a tolerance is allowed for luck in rounding.
  for rival in close_rivals(studio, opened) { expect found.distance() < rival.distance() + 0.05 }
}

test "no choice of bags gives a close match with fewer, or a closer one with as few" (seed: u32) {
  expect_simplest(seed)
}

test "the closest may have as few new materials once its pinches are out, and yet not be the best" {
  expect_simplest(2306)
}

fn expect_no_simpler_rival(contest: Contest, steers: Steers) {
  found = find(contest.original, contest.shelf, steers)
  expect found.off() == []
  expect_steers_kept(found.weights, contest.original, contest.shelf, steers)

  needed = contest.rival.count((name, _) => not contest.original.has(name))
  expect needed > 2 or found.weights.count((name, _) => not contest.original.has(name)) <= needed
}

test "no close rival is simpler, for any kind of recipe" (seed: u32) {
  var rng = random.new(seed)
  contest = renamed(edit rng)
  expect_no_simpler_rival(contest, random_holds(edit rng, contest.original))
  expect_no_simpler_rival(nudged(edit rng, 0.998), Map())
}

// The rest switch between the closest and the simplest, for a celadon of suppliers' materials.
const columns: List<Oxide> = [
  :silica,
  :alumina,
  :soda,
  :potash,
  :calcia,
  :magnesia,
  :iron,
  :titania,
  :phosphorus,
]

// Each has its percent of those oxides, and then its LOI.
const sheets: List<(Text, List<Percent>, Percent)> = [
  ("Custer feldspar", [68.5, 17, 3, 10, 0.3, 0, 0.1, 0, 0], 0.3),
  ("G-200 feldspar", [66.3, 18.5, 3.04, 10.75, 0.81, 0, 0.08, 0, 0], 0.16),
  ("Minspar 200", [68.8, 18.2, 6.5, 4.1, 1.5, 0, 0.07, 0, 0], 0.3),
  ("EPK", [45.7, 37.4, 0.06, 0.33, 0.18, 0.1, 0.8, 0.4, 0.24], 13.9),
  ("OM4 ball clay", [55.2, 27.9, 0.3, 1, 0.3, 0.4, 1.1, 1.2, 0], 12.6),
  ("Bentonite", [62, 21, 2.5, 0.5, 1, 2.3, 3.5, 0, 0], 7),
]

const celadon: Mix = mix_of([
  ("Custer feldspar", 40),
  ("Silica", 30),
  ("Whiting", 20),
  ("EPK", 10),
  ("Red iron oxide", 1),
  ("Bentonite", 2),
])

// The celadon's substitute, once these materials have been marked out, or back in.
fn toggling(names: [Text]) -> Tester {
  var start = Bench.starter()
  for (name, percents, loss) in sheets {
    oxides = Map.of_pairs(List.filled_by(columns.size, at => (columns[at], percents[at])))
    start.add_material(name, Analysis.new(oxides, loss))
  }

  for name in ["Potash feldspar", "Soda feldspar", "Nepheline syenite", "Kaolin"] {
    start.toggle_out(name)
  }

  for name in names { start.toggle_out(name) }
  start.add_recipe("Celadon", celadon)
  substitute_for(start)
}

test "the simplest does without the bentonite, and the choice is saved for every recipe" {
  var tester = toggling(["Bentonite"])
  expect tester.shows("closest substitute") and tester.shows("Custer feldspar 40.00 -")
  expect tester.shows("G-200 feldspar - 36.62") and tester.shows("Minspar 200 - 2.18")
  closest = tester.proposed()

  tester.press("v")
  expect tester.shows("simplest substitute") and tester.shows("Close match")
  tester.expect_weights([
    ("Custer feldspar", 40.53),
    ("Silica", 30.43),
    ("Whiting", 20.12),
    ("EPK", 10.86),
    ("Red iron oxide", 1.06),
  ])

  var later = tester.restarted()
  later.press("f")
  expect later.proposed() == tester.proposed()

  // This shelf has no pure potash feldspar, so the search for Leach's simplest comes to nothing.
  later.press("{escape}r{up}\rf")
  expect later.shows("Leach 4321") and later.shows("two new materials or fewer")

  tester.press("v")
  expect tester.proposed() == closest and tester.shows("closest substitute")
}

test "the simplest keeps a hold, and k keeps both" {
  var tester = toggling(["EPK"])
  tester.press("v")
  tester.expect_weights([
    ("Custer feldspar", 39.09),
    ("Silica", 27.72),
    ("Whiting", 19.91),
    ("Red iron oxide", 0.98),
    ("OM4 ball clay", 15.30),
  ])

  tester.press("{down.repeat(5)}h")
  tester.expect_weights([
    ("Custer feldspar", 38.77),
    ("Silica", 27.48),
    ("Whiting", 19.79),
    ("Red iron oxide", 0.92),
    ("OM4 ball clay", 14.04),
    ("Bentonite", 2),
  ])
  expect tester.shows("= Bentonite 2.00 2.00")

  shown = tester.proposed()
  tester.press("kWith ball clay\r")
  expect tester.state.bench.recipe().original == shown and tester.shows("= Bentonite 2.00")
  expect tester.state.bench.recipes["Celadon"].current() == celadon
}

test "of two materials that would each do, the closer is taken unless it's barred" {
  var tester = toggling(["Kaolin", "EPK"])
  tester.press("v")
  expect new_materials(tester.proposed(), celadon) == ["Kaolin"] and tester.shows("Kaolin - 9.19")

  tester.press("{down.repeat(6)}x")
  expect new_materials(tester.proposed(), celadon) == ["OM4 ball clay"]
    and tester.shows("OM4 ball clay - 15.30")
}

test "the simplest may have two new materials, and past that the closest is shown" {
  too_many = "no close match has two new materials or fewer"
  var tester = toggling(["Custer feldspar", "Whiting"])
  expect new_materials(tester.proposed(), celadon).size == 3 and not tester.shows(too_many)

  tester.press("v")
  expect new_materials(tester.proposed(), celadon).size == 2 and not tester.shows(too_many)
  expect tester.shows("Wollastonite - 25.04") and tester.shows("G-200 feldspar - 41.57")

  tester.press("{down.repeat(3)}o")
  expect tester.shows(too_many)
    and tester.shows("Close match")
    and tester.shows("closest substitute")
  expect new_materials(tester.proposed(), celadon)
    == ["Wollastonite", "G-200 feldspar", "Minspar 200", "OM4 ball clay"]
  expect tester.shows("OM4 ball clay -") and not tester.screen.contains("…")
}

test "a poor match is never called the simplest, however few its new materials" {
  tester = after("ov")
  expect tester.proposed() == after("o").proposed() and not tester.shows("simplest substitute")
  expect tester.shows("No close match: Na2O") and tester.shows("two new materials or fewer")
}

test "s saves the one that's shown" {
  var tester = toggling(["Bentonite"])
  tester.press("v")
  shown = tester.proposed()
  tester.press("sy")
  expect tester.state.bench.recipe().original == shown
}
