import ./candidate { Candidate }
import ./oxide { Oxide }

// Each line has an amount, and the moles of flux in a gram. The weights come in the same order.
fn choices_for(lines: [(F64, F64)], total: Weight) -> List<List<Weight>> {
  var proportions: Proportions = Map(), candidates: Candidates = Map()
  for at, (amount, flux) in lines {
    moles = Oxide.all.map(oxide => if oxide is :calcia { flux } else { 0.0 })
    proportions["M{at}"] = amount
    candidates["M{at}"] = Candidate { moles, old_weight: 0, leeway: :free }
  }

  choices(proportions, candidates, total).map(weights => {
    proportions.keys().map(name => Weight(weights.get(name) else 0))
  })
}

test "the exact total comes first, and then weights that follow the flux" {
  // The second's exact share is 1.886, and 1.89 is to 98.32 as 1.73 is to 90.
  expect choices_for([(90.0, 0.0), (1.73, 0.002)], 100).first_items(3)
    == [[98.11, 1.89], [98.32, 1.89], [981.14, 18.86]]
}

test "the totals grow tenfold, and stop at a million" {
  totals = choices_for([(1.0, 1.0)], 25_000).map(weights => weights[0])
  expect totals == [25_000, 25_000, 250_000, 250_000, 1_000_000, 1_000_000]
}

test "following the flux never makes a weight too large" {
  expect choices_for([(1e6, 0.0), (0.006, 1.0)], max_amount) == [[999_999.99, 0.01]]
}

test "nothing can't be weighed" {
  expect choices(Map(), Map(), 100).all(weights => weights.is_empty())
  expect choices_for([(0.0, 1.0)], 100) == []
}
