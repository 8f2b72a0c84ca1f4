import ./material { starter_shelf }
import ./samples { Pick, leach, mix_of, picked_mix }

test "a batch is shared out in the recipe's proportions" {
  expect batch_weights(leach(), 2500, 0.01) == [1000, 750, 500, 250]
  expect batch_weights(mix_of([("a", 1), ("b", 0), ("c", 1), ("d", 1)]), 100, 0.01)
    == [33.34, 0, 33.33, 33.33]
}

test "the steps that are left over go to those that lost most, or to the earlier of two" {
  expect batch_weights(leach(), 15, 5) == [5, 5, 5, 0]
  expect batch_weights(mix_of([("a", 0), ("b", 1), ("c", 1), ("d", 1)]), 100, 2) == [0, 34, 34, 32]
}

test "at a step of 0.01, the batch is split to the hundredth" (
  lines: List<(Pick, Weight)>,
  batch: Batch,
) {
  weights = picked_mix(lines)
  expect batch_weights(weights, batch, 0.01)
    == batch.split_by_weights(weights.values().map(weight => weight.units))
}

test "a mix that weighs nothing has no batch" {
  expect batch_weights(mix_of([("Silica", 0)]), 100, 0.01) is none
  expect fired_fraction(Map(), starter_shelf()) is none
}

test "whiting and clay lose weight in the firing" {
  // The whiting loses 44% of its 20 parts, and the kaolin 14% of its 10.
  expect fired_fraction(leach(), starter_shelf())?.to_fixed(3) == "0.898"
}
