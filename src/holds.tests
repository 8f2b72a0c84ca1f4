// A held ingredient keeps its share of the total.
import random
import ./bench { Bench }
import ./benches { stock_only }
import ./checks { expect_steers_kept }
import ./closest { find }
import ./contests { random_holds, renamed }
import ./oxide { Oxide }
import ./samples { brief_for, holding, leach, mix_of, shelf_without }
import ./screens { Tester, after, down, escape, up }

const kaolin_held = "{down}{down}{down}h"

test "the rest is solved around a held ingredient, even if that costs the match" {
  var tester = after("{kaolin_held}{up}o")
  tester.expect_weights([
    ("Potash feldspar", 44.10),
    ("Silica", 20.31),
    ("Kaolin", 10),
    ("Wollastonite", 25.59),
  ])
  expect tester.shows("Close match") and tester.shows("= Kaolin 10.00 10.00 100.00 100.00")

  tester.press(kaolin_held)
  expect tester.shows("│ Kaolin 10.00 10.96")

  tester.press("{up}{up}h")
  tester.expect_weights([
    ("Potash feldspar", 38.24),
    ("Silica", 30),
    ("Kaolin", 9.56),
    ("Wollastonite", 22.19),
  ])
  expect tester.shows("= Silica 30.00 30.00")
    and tester.shows("No close match: SiO2 is 0.820 high.")
}

test "the share is that of the adjusted recipe, whatever the total" {
  tester = after("\r4\r{down}\r3\r{down}\r2\r{down}\r1.5\rh{up}o")
  expect mix.total(tester.proposed()) == 100 and tester.proposed()["Kaolin"] == 14.29
}

test "a hold is marked on the recipe, is saved, and changes no weight" {
  tester = after(kaolin_held).restarted()
  expect tester.shows("= Kaolin 10.00 100.00") and tester.state.bench.recipe().adjusted is none
}

test "saving a substitute over the original keeps just the holds on what it lists" {
  var tester = after("{kaolin_held}{up}hosy")
  expect tester.state.bench.recipe().original == mix_of([
    ("Potash feldspar", 44.10),
    ("Silica", 20.31),
    ("Kaolin", 10),
    ("Wollastonite", 25.59),
  ])
  expect tester.shows("= Kaolin 10.00")

  tester.press("m{down.repeat(5)}o\r5\r")
  expect tester.shows("│ Whiting - 5.00") and tester.state.steers().keys() == ["Kaolin"]
}

test "a new material can't be held" {
  tester = after("{down}{down}o{down.repeat(4)}h")
  expect tester.shows("Only an ingredient of the recipe") and tester.state.steers().is_empty()
}

test "holds that leave no recipe with flux are named, and can be released there" {
  var start = Bench.starter()
  stock_only(edit start, leach().keys())
  var tester = Tester.new(start)
  tester.press("\r0\rh{down}h{down}o")
  expect tester.shows("No recipe with flux keeps these holds: Potash feldspar, Silica.")

  tester.press("h")
  expect tester.proposed().has("Potash feldspar")

  // With all that's in stock held, nothing is left to take the whiting's share.
  tester.press("{escape}ufh{kaolin_held}")
  expect tester.shows("No recipe with flux keeps these holds: Potash feldspar, Silica, Kaolin.")
}

test "a held weight that rounding has moved is noticed, and put back" {
  (original, shelf, steers) = (leach(), shelf_without([]), holding(["Kaolin"]))
  brief = brief_for(original, shelf, steers)
  for (kaolin, is_kept) in [(998, false), (999, true), (1001, true), (1002, false)] {
    weights = mix_of([("Talc", Weight.units(10_000 - kaolin)), ("Kaolin", Weight.units(kaolin))])
    expect are_kept(weights, brief) == is_kept
    expect restored(weights, brief) == mix_of([("Talc", 90), ("Kaolin", 10)])
  }
}

test "an exact match that keeps the holds is found" (seed: u32) {
  var rng = random.new(seed)
  for _ in 0..4 {
    contest = renamed(edit rng)
    steers = random_holds(edit rng, contest.original)
    found = find(contest.original, contest.shelf, steers)
    expect found.off() == []
    expect_steers_kept(found.weights, contest.original, contest.shelf, steers)
  }
}

test "holds are kept for weights from a hundredth to a million" (seed: u32) {
  var rng = random.new(seed), contest = renamed(edit rng)
  for name in contest.original.keys() {
    contest.original[name] = Weight.units((1 + rng.below(100)) * 10.pow(rng.below(7)))
  }

  steers = random_holds(edit rng, contest.original)
  found = find(contest.original, contest.shelf, steers)
  expect found.off() == [] or found.target.total_of(Oxide.all) > 50_000.0
  expect_steers_kept(found.weights, contest.original, contest.shelf, steers)
}
