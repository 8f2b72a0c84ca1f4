const lean = [Portion { amount: 90.0, flux: 0.0 }, Portion { amount: 1.73, flux: 0.002 }]

test "the exact total comes first, and then weights that follow the flux" {
  // The second's exact share is 1.886, and 1.89 is to 98.32 as 1.73 is to 90.
  expect choices(lean, 100).first_items(3) == [[98.11, 1.89], [98.32, 1.89], [981.14, 18.86]]
}

test "the totals grow tenfold, and stop at a million" {
  totals = choices([Portion { amount: 1.0, flux: 1.0 }], 25_000).map(weights => weights[0])
  expect totals == [25_000, 25_000, 250_000, 250_000, 1_000_000, 1_000_000]
}

test "following the flux never makes a weight too large" {
  portions = [Portion { amount: 1e6, flux: 0.0 }, Portion { amount: 0.006, flux: 1.0 }]
  expect choices(portions, max_amount) == [[999_999.99, 0.01]]
}

test "nothing can't be weighed" {
  expect choices([], 100).all(weights => weights.is_empty())
  expect choices([Portion { amount: 0.0, flux: 1.0 }], 100) == []
}
