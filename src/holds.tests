import ./bench { Bench }
import ./benches { stock_only }
import ./samples { brief_for, holding, leach, mix_of, shelf_without, supplied }
import ./screens { Tester, after, down, escape, typed_form, up }

const kaolin_held = "{down}{down}{down}h"

test "the rest is solved around a held ingredient, even if that costs the match" {
  var tester = after("{kaolin_held}{up}o")
  tester.expect_weights([
    ("Potash feldspar", 44.10),
    ("Silica", 20.31),
    ("Kaolin", 10),
    ("Wollastonite", 25.59),
  ])
  expect tester.shows("Close match") and tester.shows("= Kaolin 10.00 10.00 100.00 100.00")

  tester.press(kaolin_held)
  expect tester.shows("│ Kaolin 10.00 10.96")

  tester.press("{up}{up}h")
  tester.expect_weights([
    ("Potash feldspar", 38.24),
    ("Silica", 30),
    ("Kaolin", 9.56),
    ("Wollastonite", 22.19),
  ])
  expect tester.shows("= Silica 30.00 30.00")
    and tester.shows("No close match: SiO2 is 0.820 high.")
}

test "gum follows the fluxes, and a hold waits while its ingredient is out" {
  var tester = after("mn{typed_form("Gum", [], "100")}\r\r1\r{up}h{up}o")
  expect tester.shows("= Kaolin 10.00 10.00") and tester.shows("Gum 1.00 1.10")

  tester.press("{down.repeat(3)}o")
  expect tester.shows("✗= Kaolin 10.00 -")

  tester.press("o")
  expect tester.shows("= Kaolin 10.00 10.00")

  tester.press("{down}h")
  expect tester.shows("= Gum 1.00 1.00")
}

test "gum doesn't make up the weight that would save the match" {
  var start = Bench.starter()
  for name in ["Gum", "Other gum"] { start.add_material(name, supplied([]).analysis) }
  start.set_weight("Gum", each(0, 1))
  var tester = Tester.new(start)
  tester.press("{down}h{down}o")
  weights = tester.proposed()
  expect tester.shows("No close match: SiO2") and not weights.has("Other gum")

  // The fluxes are matched, so they go by the feldspar.
  gum = mix.to_float(tester.state.weights()["Gum"]) * mix.to_float(weights["Potash feldspar"])
    / 40.0
  expect (mix.to_float(weights.get("Gum") else 0) - gum).abs() <= 0.01
}

test "the share is that of the adjusted recipe, whatever the total" {
  tester = after("\r4\r{down}\r3\r{down}\r2\r{down}\r1.5\rh{up}o")
  expect mix.total(tester.proposed()) == 100 and tester.proposed()["Kaolin"] == 14.29
}

test "a hold is marked on the recipe, is saved, and changes no weight" {
  tester = after(kaolin_held).restarted()
  expect tester.shows("= Kaolin 10.00 100.00") and tester.state.bench.recipe().adjusted is none
}

test "saving a substitute over the original keeps just the holds on what it lists" {
  var tester = after("{kaolin_held}{up}hosy")
  expect tester.state.bench.recipe().original == mix_of([
    ("Potash feldspar", 44.10),
    ("Silica", 20.31),
    ("Kaolin", 10),
    ("Wollastonite", 25.59),
  ])
  expect tester.shows("= Kaolin 10.00")

  tester.press("m{down.repeat(5)}o\r5\r")
  expect tester.shows("│ Whiting - 5.00") and tester.state.steers().keys() == ["Kaolin"]
}

test "a new material can't be held" {
  tester = after("{down}{down}o{down.repeat(4)}h")
  expect tester.shows("Only an ingredient of the recipe") and tester.state.steers().is_empty()
}

test "holds that leave no recipe with flux are named, and can be released there" {
  var start = Bench.starter()
  stock_only(edit start, leach().keys())
  var tester = Tester.new(start)
  tester.press("\r0\rh{down}h{down}o")
  expect tester.shows("No recipe with flux keeps these holds: Potash feldspar, Silica.")

  tester.press("h")
  expect tester.proposed().has("Potash feldspar")

  // With all that's in stock held, nothing is left to take the whiting's share.
  tester.press("{escape}ufh{kaolin_held}")
  expect tester.shows("No recipe with flux keeps these holds: Potash feldspar, Silica, Kaolin.")
}

test "a held weight that rounding has moved is noticed, and put back" {
  (original, shelf, steers) = (leach(), shelf_without([]), holding(["Kaolin"]))
  brief = brief_for(original, shelf, steers)
  for (kaolin, is_kept) in [(998, false), (999, true), (1001, true), (1002, false)] {
    weights = mix_of([("Talc", Weight.units(10_000 - kaolin)), ("Kaolin", Weight.units(kaolin))])
    expect are_kept(weights, brief) == is_kept
    expect restored(weights, brief) == mix_of([("Talc", 90), ("Kaolin", 10)])
  }
}
