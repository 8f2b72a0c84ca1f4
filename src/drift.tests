// The watched oxides that a substitute loses or gains. Lost gums are in src/gums.tests.
import ./analysis { Percent }
import ./bench { Bench }
import ./by_hand
import ./material { Material }
import ./mix { Weight }
import ./samples { supplied }
import ./screens { after, close, escape, substitute_for, swapping, typed_form }

test "with nothing lost or gained there's no line" {
  expect after("o").said()
    == "No close match: Na2O is 0.198 high, K2O is 0.198 low. "
      + "Na2O and K2O together still match, so one is standing in for the other."
  expect after("f").screen.lines()[2].contains("Old recipe and")
}

fn pink(chrome: Weight) -> Bench {
  var start = Bench.starter()
  start.toggle_out("Tin oxide")
  start.set_weight("Tin oxide", 5)
  start.set_weight("Chrome oxide", chrome)
  start
}

test "chrome that's lost is named once, by the verdict or below it" {
  expect substitute_for(pink(0.04)).said() == "{close} Cr2O3 is lost."
  expect substitute_for(pink(0.1)).said() == "No close match: Cr2O3 is 0.002 low."
}

test "a loss is named when the match isn't close, too" {
  var start = pink(0.04)
  start.toggle_out("Potash feldspar")
  words = substitute_for(start).said()
  expect words.starts_with("No close match: Na2O") and words.ends_with("other. Cr2O3 is lost.")
}

// The starter bench, with a lime that has a trace of lead in place of the other sources of CaO.
fn with_leaded_lime() -> Bench {
  tester = after("mn{typed_form("Lime", [(:calcia, "56"), (:lead, "0.15")], "43.85")}\r{escape}")
  var start = copy tester.state.bench
  start.toggle_out("Wollastonite")
  start.toggle_out("Whiting")
  start
}

test "lead that's gained is named, though the table rounds it away" {
  tester = substitute_for(with_leaded_lime())
  expect tester.shows("Lime - 20.00") and tester.shows("PbO 0.000 0.000")
  expect tester.said() == "{close} PbO is gained."
}

test "four times the lead is a gain, and 1.67 times isn't" {
  (lime, words) = each((Weight(5), "{close} PbO is gained."), (Weight(12), Text(close)))
  var start = with_leaded_lime()
  start.set_weight("Whiting", Weight(20 - lime))
  start.set_weight("Lime", lime)
  expect substitute_for(start).said() == words
}

// A lime with these traces, in thousandths of a percent. Up to 60 is within every tolerance.
fn lime_with(traces: [(Oxide, Int)]) -> Material {
  percents = traces.map(((oxide, units)) => (oxide, Percent.units(units)))
  supplied([(Oxide.calcia, Percent(56))] + percents)
}

test "just the eight watched oxides are named, at under half or over twice" {
  oxide = each(Oxide.all.filter(other => other != :calcia))
  (before, now) = each((1, 0), (0, 1), (41, 20), (20, 41), (39, 20), (20, 39), (20, 20))
  words = swapping(lime_with([(oxide, before)]), lime_with([(oxide, now)])).said()
  expect words == match by_hand.drift(oxide.symbol, F64(before), F64(now)) {
    some(way) => "{close} {oxide.symbol} is {way}."
    none => close
  }
}

test "exactly half or twice isn't a loss or a gain" {
  (before, now) = each((40, 20), (20, 40))
  expect swapping(lime_with([(:copper, before)]), lime_with([(:copper, now)])).said() == close
}

test "all eight can be lost or gained at once" {
  gone = lime_with([(:baria, 9), (:tin, 9), (:copper, 9), (:cobalt, 9)])
  stocked = lime_with([(:lead, 9), (:manganese, 9), (:nickel, 9), (:chromia, 9)])
  expect swapping(gone, stocked).said()
    == "{close} BaO is lost, PbO is gained, SnO2 is lost, MnO is gained, CuO is lost, "
      + "NiO is gained, CoO is lost, Cr2O3 is gained."
}
