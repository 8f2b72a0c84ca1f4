import json
import ./analysis { Analysis }
import ./bench { Bench }
import ./bench_file
import ./screens { Tester, after, clear, down, escape, typed_form, whiting_as_fired }

test "a supplier's feldspar makes a close match" {
  spar = typed_form(
    "New spar",
    [
      (:soda, ".6"),
      (:potash, "15.5"),
      (:calcia, "0.2"),
      (:alumina, "18"),
      (:silica, "65.3"),
      (:iron, "0.08"),
    ],
    "0.3",
  )
  var tester = after("mn{spar}")
  expect tester.shows("Total 99.98%.")
  tester.press("\r")
  expect tester.shows("K2O 15.500") and tester.shows("New spar supplier's")
  tester.press("{escape}o")
  expect tester.shows("Close match") and tester.shows("New spar -")
}

test "an analysis takes the place of an ideal formula" {
  var tester = after("me\t3\t{clear}13.922\r")
  expect tester.shows("Potash feldspar supplier's")
  tester.press(escape)
  expect tester.shows("Na2O 0.070") and tester.shows("K2O 0.212")
}

test "saving a form as it was opened changes nothing" {
  expect after("m{down.repeat(each(0..26))}e\r").state.bench == Bench.starter()
}

test "a mistake is named, and nothing is saved" {
  (form, message) = each(
    (typed_form("Chalk", [(:calcia, "56")], ""), "Total 56%."),
    (typed_form("Chalk", [(:calcia, "-56")], "44"), "CaO has to be from 0 to 100"),
    (typed_form("Chalk", [(:calcia, "56")], "lots"), "LOI has to be from 0 to 100"),
    (typed_form("whiting", [(:calcia, "56")], "44"), "That name is taken."),
    (typed_form("", [(:calcia, "56")], "44"), "It needs a name."),
  )
  tester = after("mn{form}\r")
  expect tester.shows(message) and tester.state.bench == Bench.starter()
}

test "the form says when it reads a sheet as one for the fired material" {
  expect after("mn{typed_form("Clay", [(:alumina, "45"), (:silica, "55")], "14")}")
    .shows("Total 114%, so the oxides")
}

test "Esc drops what was typed" {
  tester = after("me1{escape}")
  expect tester.state.form is none and tester.state.bench == Bench.starter()
}

const minspar: List<(Oxide, Str)> = [
  (:soda, "6.5"),
  (:potash, "4.1"),
  (:calcia, "1.5"),
  (:alumina, "18.2"),
  (:silica, "68.8"),
]

test "a slipped LOI is asked about, and can be corrected" {
  var tester = after("mn{typed_form("Minspar", minspar, "30")}")
  typed = copy tester.screen
  tester.press("\r")
  expect tester.shows("30% would burn away") and tester.state.bench == Bench.starter()

  tester.press(each("n", escape))
  expect tester.screen == typed and tester.state.bench == Bench.starter()

  tester.press("{clear}.30\r")
  expect tester.state.question is none and tester.state.form is none
  expect tester.state.bench.shelf["Minspar"].analysis.loss == 0.3
}

test "only y saves a sheet for the fired material, new or edited" {
  (keys, name) = each(
    ("mn{typed_form("Lime", [(:calcia, "100")], "44")}", "Lime"),
    (whiting_as_fired, "Whiting"),
  )
  var tester = after("{keys}\r")
  asked = copy tester.screen
  expect tester.shows("44% would burn away")

  tester.press(each("\r", "\r\r", "\t\r", " ", "Y", "s", "q", "5", "\x1b[200~y\x1b[201~"))
  expect tester.screen == asked and tester.state.bench == Bench.starter()
  expect not tester.session.has_quit()

  tester.press("y")
  expect tester.state.question is none and tester.state.form is none
  expect tester.state.bench.shelf[name].analysis == Analysis.new(Map.of_pairs([(:calcia, 100)]), 44)
}

test "a sheet that's been agreed to is counted as fired, and isn't asked about when it's opened" {
  tester = after("{whiting_as_fired}\ry{escape}")
  reopened = Tester.new(json.decode_saved<Bench>(bench_file.encode(tester.state.bench)))
  expect tester.shows("K2O 0.265") and tester.shows("CaO 0.735")
  expect reopened.screen == tester.screen and reopened.state.question is none
}

test "a no isn't remembered as an answer, and nor is a yes" {
  expect after("{whiting_as_fired}\r{each("n", "ye")}\r").shows("44% would burn away")
}

test "just the sheets that would be read as fired are asked about" {
  (silica, alumina, loss, is_asked) = each(
    ("99", "", "2", false),
    ("99", "", "2.001", true),
    ("98.999", "", "2.002", false),
    ("100", "1", "0", false),
    ("100", "1", "0.001", true),
    ("", "", "100", false),
  )
  tester = after("mn{typed_form("Sand", [(:silica, silica), (:alumina, alumina)], loss)}\r")
  expect tester.shows("{loss}% would burn away") == is_asked
  expect tester.state.bench.shelf.has("Sand") != is_asked
}

test "a name is refused before the sheet is asked about" {
  (name, message) = each(("whiting", "That name is taken."), ("", "It needs a name."))
  tester = after("mn{typed_form(name, minspar, "30")}\r")
  expect tester.shows(message) and tester.state.question is none
}
