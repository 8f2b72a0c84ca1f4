import json
import ./bench { Bench }
import ./bench_file
import ./checks { expect_steers_kept }
import ./closest
import ./screens { Tester, after, clear, down, escape, up }
import ./simplest

test "a narrow terminal is told so" {
  expect Tester.new(Bench.starter(), (79, 24)).shows("Widen") and not after("").shows("Widen")
}

// Single keys, and a few runs of them that random keys would seldom find.
const strokes: List<Text> = [
  "+",
  "-",
  "]",
  "[",
  "\r",
  "\t",
  "a",
  "b",
  "d",
  "e",
  "f",
  "g",
  "h",
  "k",
  "m",
  "n",
  "o",
  "r",
  "s",
  "u",
  "v",
  "x",
  "y",
  "5",
  up,
  down,
  escape,
  "0\r",
  "1000000\r",
  "0.01\r",
  "g5\r",
  "g.5\r",
  "b12.5\r",
  "Gum\t100\r",
  "Spar\t100{"\t".repeat(22)}30\r",
  "me{"\t".repeat(22)}{clear}30\r",
  "+s",
  "rnOther\rr{up}d",
]

// Whether a recipe that had an original has lost it.
fn loses_original(before: Bench, now: Bench) -> Bool {
  before.recipes.any((name, recipe) => {
    not recipe.original.is_empty() and now.recipes.get(name)?.original != recipe.original
  })
}

// How many of the weights that she has entered are gone, from recipes that had no original to go
// back to.
fn entries_lost(before: Bench, now: Bench) -> Int {
  before.recipes
    .filter_map((name, recipe) => {
      if not recipe.original.is_empty() { return none }
      kept = now.recipes.get(name)?.current() else Map()
      some(recipe.current().count((material, weight) => kept.get(material) != weight))
    })
    .sum()
}

// Whether a sheet for the fired material is on the shelf that wasn't before.
fn gains_fired_sheet(before: Bench, now: Bench) -> Bool {
  now.shelf.any((name, material) => {
    material.analysis.basis() is :fired and before.shelf.get(name)?.analysis != material.analysis
  })
}

test "whatever is pressed, the rules hold" (choices: List<u8>, size: (u8, u8), is_typed_in: Bool) {
  var tester = Tester.new(Bench.starter(), (Int(size.0), Int(size.1 % 40)))
  if is_typed_in { tester.press("rnTenmoku\ra\r45\ra{down}\r27\ra{down}\r17\r") }
  for choice in choices.first_items(60) {
    before = copy tester.state

    // Half of the questions get a yes, which chance alone would seldom give them.
    is_yes = before.question is not none and choice % 2 == 0
    stroke = if is_yes { "y" } else { strokes[choice % strokes.size] }
    tester.press(stroke)
    now = tester.state.bench

    // One key may change one weight. Any greater loss takes a yes.
    if loses_original(before.bench, now) or entries_lost(before.bench, now) > 1 {
      expect stroke == "y" and before.question is some(:replace(_) | :delete_recipe(_))
    }

    if gains_fired_sheet(before.bench, now) {
      expect stroke == "y" and before.question is some(:fired_sheet(_, _))
    }

    // The substitute that's shown is never left over from another recipe or another shelf.
    if tester.state.screen is :substitute(:found(shown)) {
      recipe = now.recipe()
      expect shown.weights == match now.aim {
        :closest => closest.find(recipe.current(), now.shelf, recipe.steers).weights
        :simplest => simplest.find(recipe.current(), now.shelf, recipe.steers).weights
      }

      expect_steers_kept(shown.weights, recipe.current(), now.shelf, recipe.steers)
    }

    expect not now.has_stray_steer()
    expect now.batch.units % now.step.units == 0
  }

  expect json.decode_saved<Bench>(bench_file.encode(tester.state.bench)) == tester.state.bench
}
