type Small = Int where 0 <= it <= 4
type Sample { terms: [Small; 3], target: Small, under_cost: Small, over_cost: Small }

fn goal_from(sample: Sample) -> Goal {
  Goal {
    terms: sample.terms.map(term => F64(term)),
    target: F64(sample.target),
    under_cost: F64(sample.under_cost),
    over_cost: F64(sample.over_cost),
  }
}

fn total_cost(goals: [Goal], amounts: [F64]) -> F64 {
  goals.sum(goal => {
    var miss = -goal.target
    for at, amount in amounts { miss += goal.terms[at] * amount }
    if miss < 0.0 { -miss * goal.under_cost } else { miss * goal.over_cost }
  })
}

test "goals that can all be met are" {
  goals = [Goal { terms: [1.0, 1.0], target: 3.0 }, Goal { terms: [0.0, 2.0], target: 2.0 }]
  expect solve(2, [goals]) == [2.0, 1.0]
}

test "a goal is missed sooner than an amount is made negative" {
  goals = [Goal { terms: [1.0, 1.0], target: 1.0 }, Goal { terms: [0.0, 2.0], target: 6.0 }]
  expect solve(2, [goals]) == [0.0, 3.0]
}

test "a later rank only breaks ties, whatever it costs" {
  sum = Goal { terms: [1.0, 1.0], target: 1.0 }
  greedy = Goal { terms: [0.0, 1.0], target: 5.0, under_cost: 1000.0 }
  expect solve(2, [[sum], [greedy]]) == [0.0, 1.0]
}

test "there may be no amounts, or no goals" {
  expect solve(0, [[Goal { terms: [], target: 1.0 }]]) == []
  expect solve(2, []) == [0.0, 0.0]
}

test "no point on a grid does better" (first: List<Sample>, second: List<Sample>) {
  ranks = [first.map(goal_from), second.map(goal_from)]
  amounts = solve(3, ranks)
  expect amounts.all(amount => amount >= 0.0)

  for point in 0..9 * 9 * 9 {
    rival = [F64(point % 9) / 2.0, F64(point / 9 % 9) / 2.0, F64(point / 81) / 2.0]
    lead = total_cost(ranks[0], rival) - total_cost(ranks[0], amounts)
    expect lead > -1e-6
    if lead < 1e-9 {
      expect total_cost(ranks[1], rival) - total_cost(ranks[1], amounts) > -1e-6
    }
  }
}
