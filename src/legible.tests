// Whatever the names and the weights, a terminal of 80 columns shows all of each.
import random
import ./bench { Bench }
import ./mix { Batch, Mix, Weight }
import ./samples { mix_of, random_sheet, supplied }
import ./screens { Tester, escape }
import ./steering { Steers }

// Up to 100 columns of words, some of them wide. As with suppliers' names, only the end may differ.
fn random_name(edit rng: random.Rng, number: Int) -> Text {
  words = ["Ferro", "Frit", "3134", "(Laguna)", "長石", "calcined"]
  start = List.filled_by(rng.below(12), _ => words[rng.below(words.size)])
  (start + ["lot{number}"]).join(" ")
}

// From 0.01 to a million, with any number of digits as likely as another.
fn random_units(edit rng: random.Rng) -> Int { (1 + rng.below(100)) * 10.pow(rng.below(7)) }

// A recipe of three suppliers' materials and whiting, with a weight adjusted and the first one out.
fn random_bench(edit rng: random.Rng) -> Bench {
  var start = Bench.starter(), weights: Mix = Map(), steers: Steers = Map()
  for number in 0..6 {
    name = random_name(edit rng, number)
    start.add_material(name, random_sheet(edit rng))
    if number < 3 { weights[name] = Weight.units(random_units(edit rng)) }
    if number == 0 { start.toggle_out(name) }
    if rng.below(2) == 0 { steers[name] = steering.Steer.all[rng.below(2)] }
  }

  weights["Whiting"] = 1
  start.add_recipe(random_name(edit rng, 6), weights, steers)
  start.set_weight("Whiting", Weight.units(random_units(edit rng)))
  start.set_weighing(Batch.units(random_units(edit rng)), 0.01)

  start
}

// Checks that nothing in a panel is cut short, and that this panel has each name in full.
fn expect_legible(tester: Tester, panel: Size, names: [Text]) {
  rows = tester.screen.lines().filter(line => line.starts_with("│"))
  expect rows.filter(row => row.contains("…")) == []

  // A name may go on in the next row, even between two wide characters. Its first row may end in
  // a weight, or in "supplier's".
  cells = rows.map(row => row.split_text("│").get(1 + 2 * panel) else "")
  letters =
    cells.join(" ").words().filter(word => not word.has('.') and word != "supplier's").join("")
  for name in names { expect letters.contains(name.replace(" ", "")) }
}

test "no name or figure is cut short, on any screen" (seed: u32) {
  var rng = random.new(seed), tester = Tester.new(random_bench(edit rng), (80, 100))
  shown = copy tester.state.bench
  ingredients = shown.recipe().current().keys()
  expect_legible(tester, 0, ingredients)

  tester.press("f")
  if tester.state.screen is :substitute(:found(found)) {
    expect_legible(tester, 0, ingredients + found.weights.keys())
  }

  tester.press("{escape}m")
  expect_legible(tester, 0, shown.shelf.keys())

  tester.press("{escape}r")
  expect_legible(tester, 0, shown.recipes.keys())
  expect_legible(tester, 1, ingredients)
}

test "two frits can be told apart in a recipe that's written in grams" {
  var start = Bench.starter()
  sheet = supplied([(:soda, 10.3), (:calcia, 20.1), (:boria, 23.1), (:silica, 46.5)]).analysis
  start.add_material("Ferro Frit 3134", sheet)
  start.add_material("Ferro Frit 3124", sheet)
  start.replace_original(mix_of([("Ferro Frit 3134", 3000), ("Kaolin", 2000)]))
  start.set_weighing(5000, 0.01)
  var tester = Tester.new(start)
  tester.press("o")
  expect tester.shows("✗ Ferro Frit 3134") and tester.shows("Ferro Frit 3124")
}
