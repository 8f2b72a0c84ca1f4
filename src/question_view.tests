import ./bench { Bench }
import ./samples { leach }
import ./screens { after, down, escape }

test "a weight can be typed" {
  tester = after("{down}\r{each("12.5", " 12.50 ")}\r")
  expect tester.state.weights()["Silica"] == 12.5 and tester.state.question is none
}

test "a weight may start at its decimal point" {
  expect after("\r.5\r").state.weights()["Potash feldspar"] == 0.5
}

test "a weight that's out of range is refused, and the dialog stays" {
  tester = after(
    "\r{each("", ".", "-1", "q", "1,5", "0.001", "1000000.01", "1e99", "99999999999999999999")}\r"
  )
  expect tester.shows("Type a number from 0") and tester.state.bench == Bench.starter()
  expect not tester.session.has_quit()
}

test "the batch size sets the grams" {
  expect after("b2500\r").shows("Potash feldspar 40.00 1000.00")
  expect after("b0\r").shows("Type a number from 0.01")
}

test "only y replaces the original" {
  expect after("+sy").state.bench.recipe().original["Potash feldspar"] == 41
  expect after("+s{each("n", escape, "\r", "s")}").state.bench.recipe().original == leach()
}

test "adjustments can be kept as a new recipe" {
  tester = after("+kLeach 4321\r")
  expect tester.shows("That name is taken.")

  kept = after("+kStiffer\r").state.bench
  expect kept.open == "Stiffer" and kept.recipe().original["Potash feldspar"] == 41
  expect kept.recipes["Leach 4321"].original == leach()
}
