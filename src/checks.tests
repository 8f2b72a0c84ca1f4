// What the tests of several rules ask of a substitute's weights.
import ./by_hand
import ./material { Shelf }
import ./mix { Mix }
import ./steering { Steers }

pub fn new_materials(weights: Mix, original: Mix) -> List<Text> {
  weights.keys().filter(name => not original.has(name))
}

// What's held keeps its share, unless it's out. What's barred is left out.
pub fn expect_steers_kept(weights: Mix, original: Mix, shelf: Shelf, steers: Steers) {
  for name, steer in steers {
    if steer is :barred or shelf[name].is_out {
      expect not weights.has(name)
    } else {
      expect by_hand.keeps_share(name, original, weights)
    }
  }
}
