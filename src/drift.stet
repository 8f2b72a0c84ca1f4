// What a substitute loses or gains, though it may be too little for the verdict to notice.
import ./float_lemmas
import ./formula { Formula, is_gained_in, is_lost_in }
import ./material { Shelf }
import ./mix { Mix }
import ./oxide { Oxide }

pub type Drift = lost | gained

// A trace of one of these changes a glaze's color, or whether she'd put food on it.
fn is_watched(oxide: Oxide) -> Bool {
  oxide is :lead | :baria | :tin | :manganese | :copper | :nickel | :cobalt | :chromia
}

// It's none unless the oxide is watched, and `found` has under half or over twice as much of it.
pub fn of_oxide(oxide: Oxide, target: Formula, found: Formula) -> Drift? {
  claim (result is some(:lost)) == is_lost_in(oxide, target, found)
  claim (result is some(:gained)) == is_gained_in(oxide, target, found)

  // No trace of lead or barium, however small, comes unnoticed into a glaze that had none.
  spec had = target.moles_of(oxide) > 0.0
  spec has = found.moles_of(oxide) > 0.0
  claim if oxide is :lead | :baria and has and not had { result is some(:gained) }

  if not is_watched(oxide) { return none }
  (before, now) = (target.moles_of(oxide), found.moles_of(oxide))
  proof float_lemmas.half_and_twice(before)
  if now < before / 2.0 { :lost } else if now > before * 2.0 { :gained } else { none }
}

// The gums that `proposed` does without. Their ash may be too little for a formula to show it.
pub fn lost_gums(original: Mix, proposed: Mix, shelf: Shelf) -> List<Text> {
  claim every name: Text {
    result.has(name) == is_lost_gum(name, original, proposed, shelf)
  }

  original.keys().filter(name => {
    original[name] > 0 and not proposed.has(name) and shelf[name].analysis.is_gum()
  })
}

pub spec fn is_lost_gum(name: Str, original: Mix, proposed: Mix, shelf: Shelf) -> Bool {
  (original.get(name) else 0) > 0
    and not proposed.has(name)
    and shelf.get(name) is some(material)
    and material.analysis.counts_as_gum()
}
