// What a substitute is asked for: the recipe to match, the materials that it may use, and her holds
// and bars. Every stage of the search works from this.
import ./candidate { Candidate, Candidates }
import ./formula { Formula }
import ./material { Shelf }
import ./mix { Mix, Weight, max_amount }
import ./steering { Steers, is_held, is_usable }

// `target` is the formula of `original`. `candidates` starts with the recipe's own, in its order.
pub type Brief {
  pub readonly original: read Mix,
  pub readonly shelf: read Shelf,
  pub readonly steers: read Steers,
  pub readonly target: Formula,
  pub readonly candidates: Candidates,
}
  claim Formula.from_mix(@original, @shelf) is some(target) and identical(@target, target)
  claim every name, _ in @candidates { is_allowed(name, @original, @shelf, @steers) }

// A new gum could only make up weight.
pub fn is_allowed(name: Str, original: Mix, shelf: Shelf, steers: Steers) -> Bool {
  is_usable(shelf, steers, name) and (original.has(name) or not shelf[name].analysis.is_gum())
}

// Allows all that the shelf and her bars do. It's none if the recipe has no flux.
pub fn Brief.new(original: Mix, shelf: Shelf, steers: Steers = Map()) -> Brief? {
  target = try Formula.from_mix(original, shelf)
  var candidates: Candidates = Map()
  for name in original.keys() + shelf.keys().filter(name => not original.has(name)) {
    if not is_allowed(name, original, shelf, steers) { continue }
    candidates[name] = Candidate.new(shelf[name], original.get(name) else 0, is_held(steers, name))
  }

  Brief { original, shelf, steers, target, candidates }
}

// The same brief, for just those of these materials that it allows, in this order.
pub fn Brief.only(self, names: [Text]) -> Brief {
  var candidates: Candidates = Map()
  for name in names {
    if @candidates.get(name) is some(kept) { candidates[name] = kept }
  }

  Brief { original: @original, shelf: @shelf, steers: @steers, target: @target, candidates }
}

// The same brief, for the recipe's own materials and no new ones but these.
pub fn Brief.adding_only(self, added: [Text]) -> Brief { @only(@original.keys() + added) }

pub fn Brief.is_new(self, name: Str) -> Bool { not @original.has(name) }

// The same total as the old recipe's makes the two easy to compare. But under 100, rounding to
// hundredths would spoil the match, and no one weight may pass `max_amount`.
pub fn Brief.usual_total(self) -> Weight { mix.total(@original).clamp(100, max_amount) }
