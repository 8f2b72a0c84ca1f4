// Whether she's told that the match is close, which oxides are off, and why there's no substitute.
import ./bench { Bench }
import ./benches { stock_only }
import ./by_hand
import ./material { Material }
import ./samples { frit, mix_of }
import ./screens { after, opening, substitute_for, swapping }

test "a poor match says so, and names the oxides that are off" {
  tester = after("o")
  expect tester.shows("No close match: Na2O is 0.198 high, K2O is 0.198 low.")
  expect tester.shows("! K2O 0.264 0.066 -0.198") and tester.shows("together still match")
  expect not tester.shows("! CaO")
}

// Four fluxes in equal parts, so that a little more of one moves the others less, and some more of
// this oxide.
fn base_with(extra: Oxide, tolerances: F64) -> Material {
  frit(Oxide.all.map(oxide => {
    base = if oxide is :soda | :magnesia | :calcia | :strontia { 0.25 } else { 0.0 }
    if oxide == extra { base + tolerances * by_hand.allowed_miss(oxide.symbol) } else { base }
  }))
}

test "one oxide that's off is enough to spoil the match, and only it is named" {
  oxide = each(Oxide.all)
  (plain, rich) = (base_with(oxide, 0.0), base_with(oxide, 1.5))
  for (tester, way) in [(swapping(plain, rich), "high"), (swapping(rich, plain), "low")] {
    words = tester.screen.lines()[1].words().list()
    expect words.size == 7 and tester.shows("No close match: {oxide.symbol} is {words[5]} {way}.")
    expect tester.shows("! {oxide.symbol} ") and tester.screen.count("!") == 1
    expect not tester.shows("Close match") and not tester.shows("together still match")
  }
}

test "an oxide that's within its tolerance doesn't spoil the match" {
  oxide = each(Oxide.all)
  tester = swapping(base_with(oxide, 0.0), base_with(oxide, 0.9))
  expect tester.shows("Close match") and not tester.shows("No close") and not tester.shows("!")
}

test "all 22 oxides can be off, and are all named on the smallest screen" {
  lime = frit(Oxide.all.map(oxide => if oxide is :calcia { 1.0 } else { 0.0 }))
  tester = swapping(frit(Oxide.all.map(_ => 1.0)), lime)
  for oxide in Oxide.all {
    miss = if oxide is :calcia { "0.889 high" } else { "0.111 low" }
    expect tester.shows(" {oxide.symbol} is {miss}")
  }

  expect tester.shows("Stocked - 100.00 - 1000.00")
}

test "soda and potash are said to match together only if they do" {
  tester = swapping(base_with(:potash, 20.0), base_with(:soda, 5.0))
  expect tester.shows("! Na2O") and tester.shows("! K2O") and not tester.shows("together")
}

test "a bare shelf names the fluxes that are missing" {
  var bare = Bench.starter()
  stock_only(edit bare, [])
  tester = substitute_for(bare)
  expect tester.shows("No close match: nothing on the shelf has any flux. Missing: K2O, CaO.")
}

test "a recipe with no flux, or too little to weigh, is told so" {
  var tester = opening(mix_of([("Silica", 50), ("Kaolin", 50)]))
  tester.press("f")
  expect tester.shows("This recipe has no flux, so it has no unity formula to match.")

  tester = opening(mix_of([("Silica", 1_000_000), ("Potash feldspar", 0.01)]))
  stock_only(edit tester.state.bench, ["Silica", "Pearl ash"])
  tester.press("f")
  expect tester.shows("The closest recipe has too little flux to weigh, under 0.01 parts.")
}
