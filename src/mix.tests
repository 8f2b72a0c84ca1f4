import ./material { starter_shelf }
import ./samples { leach, mix_of }

test "a batch is shared out in the recipe's proportions" {
  expect batch_weights(leach(), 2500) == [1000, 750, 500, 250]
  expect batch_weights(mix_of([("a", 1), ("b", 0), ("c", 1), ("d", 1)]), 100)
    == [33.34, 0, 33.33, 33.33]
}

test "a mix that weighs nothing has no batch" {
  expect batch_weights(mix_of([("Silica", 0)]), 100) is none
  expect fired_fraction(Map(), starter_shelf()) is none
}

test "whiting and clay lose weight in the firing" {
  // The whiting loses 44% of its 20 parts, and the kaolin 14% of its 10.
  expect fired_fraction(leach(), starter_shelf())?.to_fixed(3) == "0.898"
}
