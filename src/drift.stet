// What a substitute loses or gains, though it may be too little for the verdict to notice.
import ./formula { Formula }
import ./material { Shelf }
import ./mix { Mix }
import ./oxide { Oxide }

pub type Drift = lost | gained

// A trace of one of these changes a glaze's color, or whether she'd put food on it.
fn is_watched(oxide: Oxide) -> Bool {
  oxide is :lead | :baria | :tin | :manganese | :copper | :nickel | :cobalt | :chromia
}

// It's none unless the oxide is watched, and `found` has under half or over twice as much of it.
pub fn of_oxide(oxide: Oxide, target: Formula, found: Formula) -> Drift? {
  if not is_watched(oxide) { return none }
  (before, now) = (target.moles_of(oxide), found.moles_of(oxide))
  if now < before / 2.0 { :lost } else if now > before * 2.0 { :gained } else { none }
}

// The ingredients that `proposed` does without, and that no formula shows since they leave nothing.
pub fn lost_additives(original: Mix, proposed: Mix, shelf: Shelf) -> List<Text> {
  original.keys().filter(name => {
    original[name] > 0 and not proposed.has(name) and shelf[name].analysis.leaves_nothing()
  })
}
