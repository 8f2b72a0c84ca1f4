// A material with an LOI of 80 or more is a gum, whatever ash it leaves.
import random
import ./analysis { Percent }
import ./by_hand
import ./material { Material }
import ./mix { Weight, to_float }
import ./oxide { Oxide }
import ./samples { Studio, everyday_studio, supplied }
import ./screens { Tester, after, down, escape, typed_form, up }
import ./simplest
import ./substitute

// Enters a material, and stops on the list of materials with it selected.
fn entering(name: Str, oxide: Oxide, percent: Str, loss: Str) -> Tester {
  after("mn{typed_form(name, [(oxide, percent)], loss)}\r")
}

test "a gum with a little ash isn't brought in to make up weight, and is named when it's lost" {
  var tester = entering("CMC", :soda, "1", "99")
  tester.press("{escape}h{down}{down}o")
  expect tester.shows("Close match") and not tester.proposed().has("CMC")

  tester.press("{escape}om\r1\ro")
  expect tester.shows("CMC is lost.")
}

test "a gum with much ash keeps its proportion to the fluxes" {
  var tester = entering("CMC", :soda, "11", "89")
  tester.press("\r1\r{up.repeat(4)}h{down}{down}o")
  expect tester.shows("Close match") and 1.09 <= tester.proposed()["CMC"] <= 1.11
}

test "the limit is an LOI of 80" {
  (magnesia, loss, is_gum) = each(("20", "80", true), ("20.1", "79.9", false))
  var tester = entering("Salts", :magnesia, magnesia, loss)
  tester.press("\r0.2\ro")
  expect tester.shows("✗ Salts") and tester.shows("Salts is lost.") == is_gum
}

// Its LOI is 80 to 100, and its ash is an oxide that a glaze could use.
fn random_gum(edit rng: random.Rng) -> Material {
  ashes: List<Oxide> = [:soda, :potash, :magnesia, :calcia, :alumina, :silica]
  ash = [0, 20_000, rng.below(20_000), rng.below(1000)][rng.below(4)]
  supplied([(ashes[rng.below(ashes.size)], Percent.units(ash))])
}

fn expect_gums_in_proportion(edit rng: random.Rng) {
  var studio = everyday_studio(edit rng)
  for name in ["Gum", "Other gum"] { studio.shelf[name] = random_gum(edit rng) }
  studio.original["Gum"] = Weight.units(rng.below(500))
  Studio { original, shelf, steers } = studio
  for found in [substitute.find(original, shelf, steers), simplest.find(original, shelf, steers)] {
    expect not found.weights.has("Other gum")

    // Rounding moves the gum by up to a hundredth, and the fluxes a little too.
    scale = by_hand.flux_left(found.weights, shelf) / by_hand.flux_left(original, shelf)
    due = to_float(original["Gum"]) * scale
    expect (to_float(found.weights.get("Gum") else 0) - due).abs() <= 0.01 + due / 100.0
  }
}

test "a gum is never new, and follows the fluxes, whatever its ash and the holds" (seed: u32) {
  var rng = random.new(seed)
  for _ in 0..4 { expect_gums_in_proportion(edit rng) }
}
