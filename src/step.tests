// The scale's step, as she sets it and sees it.
import ./bench { Bench }
import ./samples { mix_of, steps }
import ./screens { after, clear, down, escape, whiting_out }

test "whole grams leave the parts in hundredths, after a restart and in a recipe that's kept" {
  for tester in [after("g1\r"), after("g1\r").restarted(), after("g1\rkCopy\r")] {
    expect tester.shows("steps of 1 g.")
    tester.expect_rows([
      "Potash feldspar 40.00 400",
      "Silica 30.00 300",
      "Whiting 20.00 200",
      "Kaolin 10.00 100",
    ])
  }
}

test "the step can be changed beside the substitute" {
  var tester = after("b2000\r{whiting_out}g1\r")
  expect tester.shows("Close match") and tester.shows("steps of 1 g.")
  tester.expect_rows([
    "Potash feldspar 40.00 43.86 800 877",
    "Silica 30.00 19.73 600 395",
    "✗ Whiting 20.00 - 400 -",
    "Kaolin 10.00 10.96 200 219",
    "Wollastonite - 25.45 - 509",
  ])

  tester.press("g0.1\rb200\r")
  tester.expect_rows([
    "Potash feldspar 40.00 43.86 80.0 87.7",
    "Silica 30.00 19.73 60.0 39.5",
    "Kaolin 10.00 10.96 20.0 21.9",
    "Wollastonite - 25.45 - 50.9",
  ])
}

test "a substitute that's kept has its parts in hundredths, and shows the same grams" {
  var tester = after("b10000\rg5\r{whiting_out}")
  tester.expect_rows([
    "Potash feldspar 40.00 43.86 4000 4385",
    "Silica 30.00 19.73 3000 1975",
    "Kaolin 10.00 10.96 1000 1095",
    "Wollastonite - 25.45 - 2545",
  ])

  tester.press("kBucket\r")
  tester.expect_rows([
    "Potash feldspar 43.86 4385",
    "Silica 19.73 1975",
    "Kaolin 10.96 1095",
    "Wollastonite 25.45 2545",
  ])
}

test "the formula and the weights that are saved are the same at any step" {
  var tester = after("b10\rg{each(steps)}\r{whiting_out}")
  expect tester.state.bench.recipes == Bench.starter().recipes
  expect tester.shows("Close match") and tester.shows("SiO2 3.710 3.710")

  tester.press(each("kBucket\r", "sy"))
  expect tester.state.bench.recipe().original == mix_of([
    ("Potash feldspar", 43.86),
    ("Silica", 19.73),
    ("Kaolin", 10.96),
    ("Wollastonite", 25.45),
  ])
}

test "any other step is refused with the six named, and the question stays" {
  var tester = after("g{each("0", "0.3", "10", "-1", "fine", "", "0.011", "1e99")}\r")
  expect tester.shows("0.01, 0.1, 0.5, 1, 2 or 5") and tester.state.question is some(:step)

  tester.press(escape)
  expect tester.state.bench == Bench.starter() and tester.shows("steps of 0.01 g.")
}

test "a step can be typed like any other number" {
  expect after("g{each("1.0", " 1.00 ")}\r").state.bench.step == 1
  expect after("g.5\r").state.bench.step == 0.5
}

test "a batch that isn't a whole number of steps is refused" {
  var tester = after("{each("", "f")}g5\rb1002\r")
  expect tester.shows("A batch of 1002 g can't be weighed in steps of 5 g.")
  expect tester.state.bench.batch == 1000 and tester.state.question is some(:batch)

  tester.press("{clear}1005\r")
  expect tester.state.bench.batch == 1005
}

test "a step that doesn't go into the batch is refused, until the batch is changed" {
  var tester = after("{each("", "f")}b12.5\rg1\r")
  expect tester.shows("A batch of 12.5 g can't be weighed in steps of 1 g.")
  expect tester.state.bench == after("b12.5\r").state.bench and tester.state.question is some(:step)

  tester.press("{escape}b13\rg1\r")
  expect tester.state.bench.step == 1
}

test "both screens say the step and list its key, even with nothing to weigh" {
  tester = after("b999999.99\r{each("", "dddd")}{each("", "f")}")
  expect tester.shows("steps of 0.01 g.") and tester.shows("g\u{a0}step")
  expect not tester.screen.contains("…")
}

test "the step can be changed when there's no substitute" {
  tester = after("d{down}dhfg2\r")
  expect tester.shows("No substitute") and tester.shows("steps of 2 g.")
  tester.expect_rows(["Silica 30.00 - 750 -"])
}
