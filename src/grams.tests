// The warning that rounding a batch to the scale's step spoils the glaze.
import ./bench { Bench }
import ./screens { Tester, after, down, up }

const cobalt_off = "In a batch of this size, rounding the grams puts CoO off."

fn Tester.grams(self) -> List<F64> {
  @state.weights().keys().filter_map(name => @figures(name)?.last())
}

test "a substitute that's kept still says that its grams put the cobalt off" {
  var start = Bench.starter()
  start.set_weight("Cobalt carbonate", 0.25)
  var tester = Tester.new(start)
  tester.press("g5\r{down}{down}o")
  expect tester.shows(cobalt_off)

  tester.press("kWith wollastonite\r")
  expect tester.grams() == [435.0, 195.0, 110.0, 5.0, 255.0] and tester.shows(cobalt_off)

  tester.press("g0.1\r")
  expect not tester.shows("batch of this size")

  tester.press("g5\rr{up}\r")
  expect tester.state.bench.open == "Leach 4321" and tester.grams().last() == 0.0
  expect tester.shows("Cobalt carbonate is too little to weigh.") and tester.shows(cobalt_off)
}

test "the recipe says so when a small batch's grams put its oxides off" {
  var tester = after("g5\r")
  expect not tester.shows("batch of this size")

  tester.press("b25\r")
  expect tester.grams() == [10.0, 10.0, 5.0, 0.0] and tester.shows("Kaolin is too little to weigh.")
  expect tester.shows("In a batch of this size, rounding the grams puts Al2O3, SiO2 off.")
}
