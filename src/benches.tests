// Ways to set up a bench, for the tests of each screen.
import ./bench { Bench }
import ./mix { Weight }
import ./samples { supplied }

// Leaves just these materials in stock.
pub fn stock_only(edit on: Bench, names: [Text]) {
  for name in on.shelf.keys() {
    if on.shelf[name].is_out == names.has(name) { on.toggle_out(name) }
  }
}

// Names for gums, of which a few fill a row of the screen.
pub fn long_names(count: Size) -> List<Text> {
  List.filled_by(count, number => "Carboxymethyl cellulose (Laguna) lot {number}")
}

// Puts gums that leave no ash on the shelf, and this weight of each in the open recipe.
pub fn add_gums(edit on: Bench, names: [Text], weight: Weight) {
  for name in names {
    on.add_material(name, supplied([]).analysis)
    on.set_weight(name, weight)
  }
}
