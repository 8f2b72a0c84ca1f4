import ./analysis { Analysis, Percent }
import ./bench { Bench }
import ./benches { add_gums, long_names }
import ./by_hand
import ./material { Material }
import ./mix { Weight }
import ./samples { frit, supplied }
import ./screens { Tester, after, down, escape, substitute_for, swapping, typed_form }

// All that's said between the title and the panels, as one line.
fn said(tester: Tester) -> Text {
  rows = tester.screen.lines()
  panels = rows.find_where(row => row.contains("Old recipe and")) else panic("there's a substitute")
  rows[1..panels].map(row => row.trim()).join(" ")
}

const close = "Close match: every oxide is within its tolerance."

test "with nothing lost or gained there's no line" {
  expect said(after("o"))
    == "No close match: Na2O is 0.198 high, K2O is 0.198 low. "
      + "Na2O and K2O together still match, so one is standing in for the other."
  expect after("f").screen.lines()[2].contains("Old recipe and")
}

fn pink(chrome: Weight) -> Bench {
  var start = Bench.starter()
  start.toggle_out("Tin oxide")
  start.set_weight("Tin oxide", 5)
  start.set_weight("Chrome oxide", chrome)
  start
}

test "chrome that's lost is named once, by the verdict or below it" {
  expect said(substitute_for(pink(0.04))) == "{close} Cr2O3 is lost."
  expect said(substitute_for(pink(0.1))) == "No close match: Cr2O3 is 0.002 low."
}

test "a loss is named when the match isn't close, too" {
  var start = pink(0.04)
  start.toggle_out("Potash feldspar")
  words = said(substitute_for(start))
  expect words.starts_with("No close match: Na2O") and words.ends_with("other. Cr2O3 is lost.")
}

// The starter bench, with a lime that has a trace of lead in place of the other sources of CaO.
fn with_leaded_lime() -> Bench {
  tester = after("mn{typed_form("Lime", [(:calcia, "56"), (:lead, "0.15")], "43.85")}\r{escape}")
  var start = copy tester.state.bench
  start.toggle_out("Wollastonite")
  start.toggle_out("Whiting")
  start
}

test "lead that's gained is named, though the table rounds it away" {
  tester = substitute_for(with_leaded_lime())
  expect tester.shows("Lime - 20.00") and tester.shows("PbO 0.000 0.000")
  expect said(tester) == "{close} PbO is gained."
}

test "four times the lead is a gain, and 1.67 times isn't" {
  (lime, words) = each((Weight(5), "{close} PbO is gained."), (Weight(12), Text(close)))
  var start = with_leaded_lime()
  start.set_weight("Whiting", Weight(20 - lime))
  start.set_weight("Lime", lime)
  expect said(substitute_for(start)) == words
}

// A lime with these traces, in thousandths of a percent. Up to 60 is within every tolerance.
fn lime_with(traces: [(Oxide, Int)]) -> Material {
  percents = traces.map(((oxide, units)) => (oxide, Percent.units(units)))
  supplied([(Oxide.calcia, Percent(56))] + percents)
}

test "just the eight watched oxides are named, at under half or over twice" {
  oxide = each(Oxide.all.filter(other => other != :calcia))
  (before, now) = each((1, 0), (0, 1), (41, 20), (20, 41), (39, 20), (20, 39), (20, 20))
  words = said(swapping(lime_with([(oxide, before)]), lime_with([(oxide, now)])))
  expect words == match by_hand.drift(oxide.symbol, F64(before), F64(now)) {
    some(way) => "{close} {oxide.symbol} is {way}."
    none => close
  }
}

test "exactly half or twice isn't a loss or a gain" {
  (before, now) = each((40, 20), (20, 40))
  expect said(swapping(lime_with([(:copper, before)]), lime_with([(:copper, now)]))) == close
}

test "all eight can be lost or gained at once" {
  gone = lime_with([(:baria, 9), (:tin, 9), (:copper, 9), (:cobalt, 9)])
  stocked = lime_with([(:lead, 9), (:manganese, 9), (:nickel, 9), (:chromia, 9)])
  expect said(swapping(gone, stocked))
    == "{close} BaO is lost, PbO is gained, SnO2 is lost, MnO is gained, CuO is lost, "
      + "NiO is gained, CoO is lost, Cr2O3 is gained."
}

// The starter recipe, with this much of a gum.
fn with_gum(weight: Weight) -> Bench {
  var start = copy after("mn{typed_form("Gum", [], "100")}\r").state.bench
  start.set_weight("Gum", weight)
  start
}

test "a gum is named as lost if the recipe had some" {
  (weight, words) = each((Weight(1), "{close} Gum is lost."), (Weight(0), Text(close)))
  var start = with_gum(weight)
  start.toggle_out("Gum")
  expect said(substitute_for(start)) == words
}

test "a gum that's in stock is kept, and isn't named" {
  var start = with_gum(1)
  start.toggle_out("Whiting")
  tester = substitute_for(start)
  expect tester.figures("Gum") is some([before, now, _, _]) and before == 1.0 and now > 0.0
  expect said(tester) == close
}

// What's said when the recipe has lost a material that has this much silica and this LOI.
fn said_without(silica: Percent, loss: Percent) -> Text {
  var start = Bench.starter()
  start.add_material("Extra", Analysis.new(Map.of_pairs([(:silica, silica)]), loss))
  start.set_weight("Extra", 1)
  start.toggle_out("Extra")
  said(substitute_for(start))
}

test "an ingredient is named only if its LOI is 80 or more" {
  expect said_without(0, 97) == "{close} Extra is lost."
  expect said_without(100, 100) == "{close} Extra is lost."
  expect said_without(0.001, 99.999) == "{close} Extra is lost."
  expect said_without(100, 80) == "{close} Extra is lost."
  expect said_without(20.001, 79.999) == close
}

const watched: List<Oxide> = [:baria, :lead, :tin, :manganese, :copper, :nickel, :cobalt, :chromia]

// A frit of every oxide and these gums are out, and only lime is left. So the watched oxides are
// lost, and all of the others are off.
fn losing_everything(gums: [Text]) -> Tester {
  gone = frit(Oxide.all.map(oxide => if watched.has(oxide) { 0.003 } else { 1.0 }))
  var start = copy swapping(gone, lime_with([])).state.bench
  add_gums(edit start, gums, 1)
  for name in gums { start.toggle_out(name) }
  substitute_for(start)
}

test "at 80 by 24, a long line is shown in full below a long verdict" {
  gums = long_names(each(0..=9))
  tester = losing_everything(gums)
  lost = watched.map(oxide => Text(oxide.symbol)) + gums
  expect said(tester).ends_with("low. {lost.join(" is lost, ")} is lost.")
  expect tester.shows("✗ Gone 100.00") and not tester.screen.contains("…")
}

test "a line that the screen can't hold scrolls, and leaves the verdict and the weights in view" {
  var tester = losing_everything(long_names(40))
  expect tester.shows("Fe2O3 is 0.143 low. BaO is lost") and tester.shows("Cr2O3 is lost")
  expect tester.shows("✗ Gone 100.00") and not tester.screen.contains("…")

  tester.press(down)
  expect tester.state.proposal_row == 1
  tester.press("\t\t{down.repeat(40)}")
  expect tester.shows("lot 39 is lost.") and tester.shows("Fe2O3 is 0.143 low.")
}

test "a weight stays in view when every line has something to say" {
  var tester = losing_everything(long_names(40))
  tester.press("vh")
  expect tester.shows("Fe2O3 is 0.143 low.") and tester.shows("two new materials or fewer")
  expect tester.shows("✗= Gone 100.00") and not tester.screen.contains("…")
}
