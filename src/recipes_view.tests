import ./bench { Bench }
import ./screens { after, down, escape, up }

test "a recipe is entered from nothing, and saved with no question" {
  var tester = after("rnChalk wash\r")
  expect tester.shows("Chalk wash") and tester.shows("Press a to add a material.")
  tester.press("a" + down.repeat(5) + "\r60\ra{up}{up}\r40\rs")
  expect tester.state.question is none and tester.shows("CaO 1.000")
  expect tester.state.bench.recipe().original.keys() == ["Whiting", "Silica"]
}

test "u doesn't wipe a recipe that's been typed in, but has no original yet" {
  tester = after("rnChalk wash\ra" + down.repeat(5) + "\r60\ra{up}{up}\r40\r+u")
  expect tester.state.weights().keys() == ["Whiting", "Silica"]
  expect tester.shows("There's no original to go back to.")
}

test "a new recipe asks to be kept as the original, until it is" {
  var tester = after("rnSpar\ra\r60\r")
  expect tester.shows("Spar (new)") and tester.shows("press s to keep it as the original")
  tester.press("s+u")
  expect not tester.shows("(new)") and not tester.shows("press s")
  expect tester.state.weights()["Potash feldspar"] == 60
}

test "a recipe's adjustments wait while another is open" {
  tester = after("+rnOther\rr{up}\r")
  expect tester.shows("Leach 4321 (adjusted)") and tester.shows("Potash feldspar 40.00 41.00")
}

test "a recipe is deleted only at a yes, and not while it's open" {
  expect after("rdy").state.bench == Bench.starter() and after("rd").shows("That recipe is open.")
  expect after("rnOther\rr{up}d\r{escape}").state.bench.recipes.size == 2
  expect after("rnOther\rr{up}dy").state.bench.recipes.keys() == ["Other"]
}

test "the list marks the open recipe, and shows its adjusted weights and what's out" {
  tester = after("kSecond\r{down}{down}o{escape}+r")
  expect tester.shows("│ • Second") and tester.shows("│ Leach 4321")
  expect tester.shows("✗ Whiting 21.00")
}
