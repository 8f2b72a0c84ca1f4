// Finds the amounts, none of them negative, that come nearest to a list of linear goals.
//
// This is goal programming by the simplex method. Each goal is an equation with two extra
// variables, for how far it's under and over its target, so using nothing at all is a place to
// start from. Minimizing the sum of the misses, and not of their squares, gives answers that use
// few of the amounts.
import random

// Asks that the sum of `terms[i] * amounts[i]` be `target`. Each unit under or over it has a cost.
pub data Goal { terms: List<F64>, target: F64, under_cost: F64 = 1.0, over_cost: F64 = 1.0 }

pub fn Goal.cost(self, amounts: [F64]) -> F64 {
  var miss = -@target
  for at, amount in amounts { miss += @terms[at] * amount }
  if miss < 0.0 { -miss * @under_cost } else { miss * @over_cost }
}

pub fn Goal.depends_on(self, chosen: [Size]) -> Bool { chosen.any(at => @terms[at] != 0.0) }

// The same goal, for just the amounts at these positions.
pub fn Goal.only(self, chosen: [Size]) -> Goal {
  Goal { ..self, terms: chosen.map(at => @terms[at]) }
}

// Rounding errors kept the method from settling.
pub data Unsettled {}

// Anything smaller is taken for a rounding error.
const epsilon = 1e-9

// `rows[i]` is an equation that's solved for the variable `basis[i]`, whose value is `values[i]`.
// The other variables are zero. The columns are the amounts, and then an under and an over for each
// goal. `is_fixed` marks those that have to stay zero for the sake of an earlier rank.
type Tableau { rows: List<List<F64>>, values: List<F64>, basis: List<Size>, is_fixed: List<Bool> }

// Meets the first rank of goals as well as it can be met. Each later rank only chooses among the
// answers that are best for those before it. No target or cost may be negative.
pub fn solve(count: Size, ranks: [List<Goal>]) -> List<F64> {
  var tableau = Tableau.new(count, ranks.flat_map(rank => copy rank)), column = count
  for rank in ranks {
    var costs = List.filled(tableau.is_fixed.size, 0.0)
    for goal in rank {
      costs[column] = goal.under_cost
      costs[column + 1] = goal.over_cost
      column += 2
    }

    tableau.minimize(costs)
  }

  var amounts = List.filled(count, 0.0)
  for row, variable in tableau.basis {
    if variable < count { amounts[variable] = tableau.values[row] }
  }

  amounts
}

fn Tableau.new(count: Size, goals: [Goal]) -> Tableau {
  width = count + 2 * goals.size
  var rows = List<List<F64>>()
  for at, goal in goals {
    if goal.terms.size != count or goal.target < 0.0 { panic("a goal is malformed") }
    var row = copy goal.terms
    row.grow_to(width, 0.0)
    row[count + 2 * at] = 1.0
    row[count + 2 * at + 1] = -1.0
    rows.push(row)
  }

  Tableau {
    rows,
    values: goals.map(goal => goal.target),
    basis: List.filled_by(goals.size, at => Size(count + 2 * at)),
    is_fixed: List.filled(width, false),
  }
}

fn Tableau.minimize(edit self, take costs: List<F64>) {
  // Rounding errors grow with the costs. Fixing a variable for one of those would break a tie
  // that's for a later rank to settle.
  tie = epsilon * (costs.max() else 0.0)

  // From here on, a cost is what one more unit of that variable would add to the total.
  for row, variable in @basis { subtract(edit costs, @rows[row], costs[variable]) }

  var rng = random.new(0)
  for step in 1..=100 * (costs.size + 1) {
    if step % (2 * @rows.size + 1) == 0 { @shake(edit rng) }
    column = @entering(costs) else {
      for at, cost in costs {
        if cost > tie { @is_fixed[at] = true }
      }

      return
    }

    // The total can't fall for ever, so a column that nothing limits only looked like a gain.
    row = @leaving(column) else {
      costs[column] = 0.0
      continue
    }

    @pivot(row, column)
    subtract(edit costs, @rows[row], costs[column])
  }

  fail Unsettled {}
}

// While several values are zero, steps can gain nothing and go round in a circle. Lifting each by a
// different hair gets the method moving again.
fn Tableau.shake(edit self, edit rng: random.Rng) {
  for edit value in @values {
    if value < epsilon { value = 10.0 * epsilon * (1.0 + rng.float()) }
  }
}

// Chooses the variable that would lower the total fastest if it grew.
fn Tableau.entering(self, costs: [F64]) -> Size? {
  var best: Size? = none, best_cost = -epsilon
  for column, cost in costs {
    if cost < best_cost and not @is_fixed[column] { (best, best_cost) = (column, cost) }
  }

  best
}

// Finds the row whose variable is the first to reach zero as this column's grows. Of those that
// tie but for rounding errors, it takes the largest term, since dividing by a tiny one would spoil
// the whole tableau.
fn Tableau.leaving(self, column: Size) -> Size? {
  rows = List.filled_by(@rows.size, row => Size(row)).filter(row => @rows[row][column] > epsilon)
  limit = try rows.map(row => (@values[row] + epsilon) / @rows[row][column]).min()
  tied = rows.filter(row => @values[row] / @rows[row][column] <= limit)
  tied.max_by(row => @rows[row][column])
}

fn Tableau.pivot(edit self, row: Size, column: Size) {
  divisor = @rows[row][column]
  scaled = @rows[row].map(term => term / divisor)
  value = @values[row] / divisor
  for other in 0..@rows.size {
    factor = @rows[other][column]
    subtract(edit @rows[other], scaled, factor)

    // The choice of row keeps every value at zero or above, apart from rounding errors.
    @values[other] = max(difference(@values[other], factor * value), 0.0)
  }

  @rows[row] = scaled
  @values[row] = value
  @basis[row] = column
}

fn subtract(edit terms: [F64], other: [F64], factor: F64) {
  if factor == 0.0 { return }
  for at in 0..terms.size { terms[at] = difference(terms[at], factor * other[at]) }
}

// Two numbers that agree but for their last digits cancel exactly. What was left of them could be
// chosen as a pivot later, and dividing by it would spoil the whole tableau.
fn difference(a: F64, b: F64) -> F64 {
  if (a - b).abs() < 1e-11 * a.abs() { 0.0 } else { a - b }
}
