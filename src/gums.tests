// A material with an LOI of 80 or more is a gum, whatever ash it leaves.
import random
import ./analysis { Analysis, Percent }
import ./bench { Bench }
import ./benches { stock_only }
import ./by_hand
import ./checks { expect_steers_kept }
import ./closest { find }
import ./contests { random_contest, random_holds }
import ./holds
import ./material { Material }
import ./mix { Weight, to_float }
import ./oxide { Oxide }
import ./samples { Studio, brief_for, everyday_studio, holding, mix_of, shelf_without, supplied }
import ./screens { Tester, after, close, down, escape, substitute_for, typed_form, up }
import ./simplest

// Enters a material, and stops on the list of materials with it selected.
fn entering(name: Str, oxide: Oxide, percent: Str, loss: Str) -> Tester {
  after("mn{typed_form(name, [(oxide, percent)], loss)}\r")
}

test "a gum with a little ash isn't brought in to make up weight, and is named when it's lost" {
  var tester = entering("CMC", :soda, "1", "99")
  tester.press("{escape}h{down}{down}o")
  expect tester.shows("Close match") and not tester.proposed().has("CMC")

  tester.press("{escape}om\r1\ro")
  expect tester.shows("CMC is lost.")
}

test "a gum with much ash keeps its proportion to the fluxes" {
  var tester = entering("CMC", :soda, "11", "89")
  tester.press("\r1\r{up.repeat(4)}h{down}{down}o")
  expect tester.shows("Close match") and 1.09 <= tester.proposed()["CMC"] <= 1.11
}

test "the limit is an LOI of 80" {
  (magnesia, loss, is_gum) = each(("20", "80", true), ("20.1", "79.9", false))
  var tester = entering("Salts", :magnesia, magnesia, loss)
  tester.press("\r0.2\ro")
  expect tester.shows("✗ Salts") and tester.shows("Salts is lost.") == is_gum
}

test "a gum's ash counts in the formula, but can't stand in for the fluxes" {
  var tester = entering("CMC", :soda, "11", "89")
  tester.press("\r1\r")
  expect tester.shows("Na2O 0.000 0.006")

  fluxless = tester.state.bench.shelf.filter((_, each) => not each.is_out and not each.has_flux())
  stock_only(edit tester.state.bench, fluxless.keys() + ["CMC"])
  tester.press("f{each("", "{down}h", "{down.repeat(4)}o")}")
  expect tester.shows("No close match: nothing on the shelf has any flux")
  expect tester.shows("flux, apart from gum.") == not tester.state.bench.shelf["CMC"].is_out
}

test "a gum that the recipe doesn't list is no source of flux either" {
  var shelf = shelf_without(["Whiting"])
  shelf.retain((name, _) => name == "Whiting")
  shelf["CMC"] = supplied([(:soda, 11)])
  expect find(mix_of([("Whiting", 10)]), shelf) fails :only_gum_has_flux([:calcia])
}

test "a slip whose only flux is its gum's ash has a substitute" {
  var shelf = shelf_without(["Kaolin"])
  shelf["CMC"] = supplied([(:soda, 11)])
  shelf["China clay"] = Material { ..shelf["Kaolin"], is_out: false }
  expect find(mix_of([("Kaolin", 98), ("CMC", 2)]), shelf).weights
    == mix_of([("China clay", 98), ("CMC", 2)])
}

test "gum follows the fluxes, and a hold waits while its ingredient is out" {
  var tester = after("mn{typed_form("Gum", [], "100")}\r\r1\r{up}h{up}o")
  expect tester.shows("= Kaolin 10.00 10.00") and tester.shows("Gum 1.00 1.10")

  tester.press("{down.repeat(3)}o")
  expect tester.shows("✗= Kaolin 10.00 -")

  tester.press("o")
  expect tester.shows("= Kaolin 10.00 10.00")

  tester.press("{down}h")
  expect tester.shows("= Gum 1.00 1.00")
}

test "gum doesn't make up the weight that would save the match" {
  var start = Bench.starter()
  for name in ["Gum", "Other gum"] { start.add_material(name, supplied([]).analysis) }
  start.set_weight("Gum", each(0, 1))
  var tester = Tester.new(start)
  tester.press("{down}h{down}o")
  weights = tester.proposed()
  expect tester.shows("No close match: SiO2") and not weights.has("Other gum")

  // The fluxes are matched, so they go by the feldspar.
  gum = mix.to_float(tester.state.weights()["Gum"]) * mix.to_float(weights["Potash feldspar"])
    / 40.0
  expect (mix.to_float(weights.get("Gum") else 0) - gum).abs() <= 0.01
}

test "a gum doesn't make up for a held weight that rounding has moved" {
  var shelf = shelf_without([])
  shelf["CMC"] = supplied([(:soda, 11)])
  original = mix_of([("Kaolin", 90), ("CMC", 6), ("Whiting", 4)])
  steers = holding(["Kaolin"])
  brief = brief_for(original, shelf, steers)
  rounded = mix_of([("Kaolin", 90.02), ("CMC", 6), ("Whiting", 3.98)])
  expect holds.restored(rounded, brief) == original
}

// The starter recipe, with this much of a gum.
fn with_gum(weight: Weight) -> Bench {
  var start = copy after("mn{typed_form("Gum", [], "100")}\r").state.bench
  start.set_weight("Gum", weight)
  start
}

test "a gum is named as lost if the recipe had some" {
  (weight, words) = each((Weight(1), "{close} Gum is lost."), (Weight(0), Text(close)))
  var start = with_gum(weight)
  start.toggle_out("Gum")
  expect substitute_for(start).said() == words
}

test "a gum that's in stock is kept, and isn't named" {
  var start = with_gum(1)
  start.toggle_out("Whiting")
  tester = substitute_for(start)
  expect tester.figures("Gum") is some([before, now, _, _]) and before == 1.0 and now > 0.0
  expect tester.said() == close
}

// What's said when the recipe has lost a material that has this much silica and this LOI.
fn said_without(silica: Percent, loss: Percent) -> Text {
  var start = Bench.starter()
  start.add_material("Extra", Analysis.new(Map.of_pairs([(:silica, silica)]), loss))
  start.set_weight("Extra", 1)
  start.toggle_out("Extra")
  substitute_for(start).said()
}

test "an ingredient is named only if its LOI is 80 or more" {
  expect said_without(0, 97) == "{close} Extra is lost."
  expect said_without(100, 100) == "{close} Extra is lost."
  expect said_without(0.001, 99.999) == "{close} Extra is lost."
  expect said_without(100, 80) == "{close} Extra is lost."
  expect said_without(20.001, 79.999) == close
}

// Its LOI is 80 to 100, and its ash is an oxide that a glaze could use.
fn random_gum(edit rng: random.Rng) -> Material {
  ashes: List<Oxide> = [:soda, :potash, :magnesia, :calcia, :alumina, :silica]
  ash = [0, 20_000, rng.below(20_000), rng.below(1000)][rng.below(4)]
  supplied([(ashes[rng.below(ashes.size)], Percent.units(ash))])
}

fn expect_gums_in_proportion(edit rng: random.Rng) {
  var studio = everyday_studio(edit rng)
  for name in ["Gum", "Other gum"] { studio.shelf[name] = random_gum(edit rng) }
  studio.original["Gum"] = Weight.units(rng.below(500))
  Studio { original, shelf, steers } = studio
  for found in [find(original, shelf, steers), simplest.find(original, shelf, steers)] {
    expect not found.weights.has("Other gum")

    // Rounding moves the gum by up to a hundredth, and the fluxes a little too.
    scale = by_hand.flux_left(found.weights, shelf) / by_hand.flux_left(original, shelf)
    due = to_float(original["Gum"]) * scale
    expect (to_float(found.weights.get("Gum") else 0) - due).abs() <= 0.01 + due / 100.0
  }
}

test "a gum is never new, and follows the fluxes, whatever its ash and the holds" (seed: u32) {
  var rng = random.new(seed)
  for _ in 0..4 { expect_gums_in_proportion(edit rng) }
}

test "no gum makes up the weight around holds, which are kept however poor the match" (seed: u32) {
  var rng = random.new(seed), contest = random_contest(edit rng)
  for name in ["Gum", "Other gum"] { contest.shelf[name] = supplied([]) }
  contest.original["Gum"] = 1
  steers = random_holds(edit rng, contest.original)

  // With these two free to make up the rest, some recipe keeps any holds.
  contest.shelf["Lime"] = supplied([(:calcia, 100)])
  contest.shelf["Sand"] = supplied([(:silica, 100)])
  found = find(contest.original, contest.shelf, steers)
  expect_steers_kept(found.weights, contest.original, contest.shelf, steers)
  expect not found.weights.has("Other gum")
}
