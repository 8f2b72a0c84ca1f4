import ./bench { Bench }
import ./screens { after, clear, down, escape, typed_form }

test "a supplier's feldspar makes a close match" {
  spar = typed_form(
    "New spar",
    [
      (:soda, ".6"),
      (:potash, "15.5"),
      (:calcia, "0.2"),
      (:alumina, "18"),
      (:silica, "65.3"),
      (:iron, "0.08"),
    ],
    "0.3",
  )
  var tester = after("mn{spar}")
  expect tester.shows("Total 99.98%.")
  tester.press("\r")
  expect tester.shows("K2O 15.500") and tester.shows("New spar supplier's")
  tester.press("{escape}o")
  expect tester.shows("Close match") and tester.shows("New spar -")
}

test "an analysis takes the place of an ideal formula" {
  var tester = after("me\t3\t{clear}13.922\r")
  expect tester.shows("Potash feldspar supplier's")
  tester.press(escape)
  expect tester.shows("Na2O 0.070") and tester.shows("K2O 0.212")
}

test "saving a form as it was opened changes nothing" {
  expect after("m{down.repeat(each(0..26))}e\r").state.bench == Bench.starter()
}

test "a mistake is named, and nothing is saved" {
  (form, message) = each(
    (typed_form("Chalk", [(:calcia, "56")], ""), "Total 56%."),
    (typed_form("Chalk", [(:calcia, "-56")], "44"), "CaO has to be from 0 to 100"),
    (typed_form("Chalk", [(:calcia, "56")], "lots"), "LOI has to be from 0 to 100"),
    (typed_form("whiting", [(:calcia, "56")], "44"), "That name is taken."),
    (typed_form("", [(:calcia, "56")], "44"), "It needs a name."),
  )
  tester = after("mn{form}\r")
  expect tester.shows(message) and tester.state.bench == Bench.starter()
}

test "the form says when it reads a sheet as one for the fired material" {
  expect after("mn{typed_form("Clay", [(:alumina, "45"), (:silica, "55")], "14")}")
    .shows("Total 114%, so the oxides")
}

test "Esc drops what was typed" {
  tester = after("me1{escape}")
  expect tester.state.form is none and tester.state.bench == Bench.starter()
}
