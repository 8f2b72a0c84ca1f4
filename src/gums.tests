// A material with an LOI of 80 or more is a gum, whatever ash it leaves.
import ./analysis { Percent }
import ./bench { Bench }
import ./oxide { Oxide }
import ./samples { supplied }
import ./screens { Tester, after, down, escape, typed_form, up }

// Enters a material, and stops on the list of materials with it selected.
fn entering(name: Str, oxide: Oxide, percent: Str, loss: Str) -> Tester {
  after("mn{typed_form(name, [(oxide, percent)], loss)}\r")
}

test "a gum with a little ash isn't brought in to make up weight, and is named when it's lost" {
  var tester = entering("CMC", :soda, "1", "99")
  tester.press("{escape}h{down}{down}o")
  expect tester.shows("Close match") and not tester.proposed().has("CMC")

  tester.press("{escape}om\r1\ro")
  expect tester.shows("CMC is lost.")
}

test "a gum with much ash keeps its proportion to the fluxes" {
  var tester = entering("CMC", :soda, "11", "89")
  tester.press("\r1\r{up.repeat(4)}h{down}{down}o")
  expect tester.shows("Close match") and 1.09 <= tester.proposed()["CMC"] <= 1.11
}

test "the limit is an LOI of 80" {
  (magnesia, loss, is_gum) = each(("20", "80", true), ("20.1", "79.9", false))
  var tester = entering("Salts", :magnesia, magnesia, loss)
  tester.press("\r0.2\ro")
  expect tester.shows("✗ Salts") and tester.shows("Salts is lost.") == is_gum
}
