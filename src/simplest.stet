// Finds the close match that opens the fewest new bags, by trying each choice of them.
import ./attempts
import ./brief { Brief }
import ./closest
import ./material { Shelf }
import ./mix { Mix }
import ./search { Problem, Prospect }
import ./steering { Steers }
import ./substitute { Obstacle, Substitute, is_sound, meets }

type NewCount = Int where 0 <= it <= max_new

const max_new = 2

// Distances that differ by less than this many tolerances differ by the solver's rounding errors.
const tie = 1e-5

// Some new materials, and the best that can be done with them and the recipe's own.
type Choice { names: List<Text>, prospect: Prospect }

fn new_count(found: Substitute, original: Mix) -> Size {
  found.weights.keys().count(name => not original.has(name))
}

// Whether it's a close match with no more new materials than the simplest may have.
pub fn qualifies(found: Substitute, original: Mix) -> Bool {
  found.is_close() and new_count(found, original) <= max_new
}

// Returns the closest substitute if none qualifies.
pub fn find(original: Mix, shelf: Shelf, steers: Steers) -> Substitute fails Obstacle {
  claim if succeeds { is_sound(result, original, shelf, steers) }

  fallback = closest.find(original, shelf, steers)
  if new_count(fallback, original) == 0 and fallback.distance() == 0.0 { return fallback }

  brief = Brief.new(original, shelf, steers) else panic("it has a substitute, so it has flux")
  problem = Problem.new(brief, attempts.full_reach)
  for count in 0..=max_new {
    choices = promising_choices(problem, brief, count) catch _ { fail Obstacle.unsettled }
    if best_of(choices, brief) is some(found) { return found }

    // The closest may have been luckier in its rounding.
    if fallback.is_close() and new_count(fallback, original) == count { break }
  }

  fallback
}

// The choices of this many new materials that can make a close match, with the closest first.
fn promising_choices(problem: Problem, brief: Brief, count: NewCount) -> List<Choice> {
  names = brief.candidates.keys()
  everything = List.filled_by(names.size, at => Size(at))
  if problem.prospect(everything) is none { return [] }

  own = everything.filter(at => not brief.is_new(names[at]))
  var choices = List<Choice>()
  for added in subsets(everything.filter(at => brief.is_new(names[at])), count) {
    prospect = problem.prospect((copy own) + added) else continue
    choices.push(Choice { names: added.map(at => copy names[at]), prospect })
  }

  ranked(choices)
}

fn subsets(items: [Size], count: NewCount) -> List<List<Size>> {
  if count == 0 { return [[]] }

  var found = List<List<Size>>()
  for at, last in items {
    for earlier in subsets(items[..at], count - 1) { found.push(earlier + [last]) }
  }

  found
}

// Choices that tie are given the very same distance, and the one that changes least comes first.
fn ranked(take choices: List<Choice>) -> List<Choice> {
  choices.sort_by(choice => choice.prospect.distance)
  var level = -F64.infinity()
  for edit choice in choices {
    if choice.prospect.distance - level >= tie { level = choice.prospect.distance }
    choice.prospect.distance = level
  }

  choices.sort_by(choice => (choice.prospect.distance, choice.prospect.change))
  choices
}

// Weights in hundredths fall a little short of their prospect, or may not be close at all. So this
// goes on down the choices for as long as one might do better.
fn best_of(choices: [Choice], brief: Brief) -> Substitute? fails Obstacle {
  claim if succeeds and result is some(found) { meets(found, brief) }

  var best: Substitute? = none, best_prospect: F64? = none
  for choice in choices {
    invariant if best is some(found) { meets(found, brief) }

    to_beat = best?.distance() else F64.infinity()
    if choice.prospect.distance >= to_beat { break }

    // A tie has been settled already, and luck in rounding doesn't reopen it.
    if choice.prospect.distance == best_prospect { continue }

    found = attempts.best(brief.adding_only(choice.names)) catch :too_little_flux_to_weigh {
      continue
    }

    if found.is_close() and found.distance() < to_beat {
      best = found
      best_prospect = choice.prospect.distance
    }
  }

  best
}
