// A material that a substitute may use, as every stage of the search sees it.
import ./formula { flux_total }
import ./material { Material }
import ./mix { Weight }

// Only a free material's weight may be moved to match the formula or to make up a total. A held one
// keeps its share of the total. A gum that isn't held follows the fluxes, since it would otherwise
// make up weight at little cost to the formula.
pub type Leeway = free | held | follows_fluxes

// `moles` is what one gram leaves of each oxide, and `old_weight` is its weight in the old recipe.
pub data Candidate { moles: List<F64>, old_weight: Weight, leeway: Leeway }

pub type Candidates = Map<Text, Candidate>

// How much of each candidate to use, at any scale, before it's rounded to a weight.
pub type Proportions = Map<Text, F64>

pub fn Candidate.new(material: Material, old_weight: Weight, is_held: Bool) -> Candidate {
  leeway: Leeway = if is_held {
    :held
  } else if material.analysis.is_gum() {
    :follows_fluxes
  } else {
    :free
  }

  Candidate { moles: material.analysis.moles_per_gram(), old_weight, leeway }
}

// The moles of flux in a gram.
pub fn Candidate.flux(self) -> F64 { flux_total(@moles) }
