// What a substitute loses or gains, though it may be too little for the verdict to notice.
import ./float_lemmas
import ./formula { Formula, is_close_in, is_gained_in, is_lost_in }
import ./material { Shelf }
import ./mix { Mix }
import ./oxide { Oxide }
import ./substitute { Substitute }

type Drift = lost | gained

// A trace of one of these changes a glaze's color, or whether she'd put food on it.
fn is_watched(oxide: Oxide) -> Bool {
  oxide is :lead | :baria | :tin | :manganese | :copper | :nickel | :cobalt | :chromia
}

// It's none unless the oxide is watched, and `found` has under half or over twice as much of it.
fn of_oxide(oxide: Oxide, target: Formula, found: Formula) -> Drift? {
  claim (result is some(:lost)) == is_lost_in(oxide, target, found)
  claim (result is some(:gained)) == is_gained_in(oxide, target, found)

  // No trace of lead or barium, however small, comes unnoticed into a glaze that had none.
  spec had = target.moles_of(oxide) > 0.0
  spec has = found.moles_of(oxide) > 0.0
  claim if oxide is :lead | :baria and has and not had { result is some(:gained) }

  if not is_watched(oxide) { return none }
  (before, now) = (target.moles_of(oxide), found.moles_of(oxide))
  proof float_lemmas.half_and_twice(before)
  if now < before / 2.0 { :lost } else if now > before * 2.0 { :gained } else { none }
}

// The gums that `proposed` does without. Their ash may be too little for a formula to show it.
fn lost_gums(original: Mix, proposed: Mix, shelf: Shelf) -> List<Text> {
  claim every name: Text {
    result.has(name) == is_lost_gum(name, original, proposed, shelf)
  }

  original.keys().filter(name => {
    original[name] > 0 and not proposed.has(name) and shelf[name].analysis.is_gum()
  })
}

spec fn is_lost_gum(name: Str, original: Mix, proposed: Mix, shelf: Shelf) -> Bool {
  (original.get(name) else 0) > 0
    and not proposed.has(name)
    and shelf.get(name) is some(material)
    and material.analysis.counts_as_gum()
}

// Names what's lost or gained, unless the verdict has named it as off.
pub fn sentence(found: Substitute, original: Mix, shelf: Shelf) -> Text? {
  claim every oxide in Oxide.all {
    if is_close_in(oxide, found.target, found.formula)
        and is_lost_in(oxide, found.target, found.formula) {
      result is some(line) and line.contains("{oxide.symbol} is lost")
    }
  }

  claim every oxide in Oxide.all {
    if is_close_in(oxide, found.target, found.formula)
        and is_gained_in(oxide, found.target, found.formula) {
      result is some(line) and line.contains("{oxide.symbol} is gained")
    }
  }

  gums = lost_gums(original, found.weights, shelf).map(name => phrase(name, :lost))
  joined(oxide_phrases(found) + gums)
}

fn oxide_phrases(found: Substitute) -> List<Text> {
  claim every oxide in Oxide.all {
    if is_close_in(oxide, found.target, found.formula)
        and of_oxide(oxide, found.target, found.formula) is some(way) {
      result.has(phrase(oxide.symbol, way))
    }
  }

  off = found.off()
  Oxide.all.filter_map(oxide => {
    way = try of_oxide(oxide, found.target, found.formula)
    if off.has(oxide) { none } else { some(phrase(oxide.symbol, way)) }
  })
}

fn phrase(name: Str, way: Drift) -> Text {
  match way {
    :lost => "{name} is lost"
    :gained => "{name} is gained"
  }
}

fn joined(phrases: [Text]) -> Text? {
  claim (result is none) == phrases.is_empty()
  claim if result is some(line) {
    every words in phrases { line.contains(words) }
  }

  if phrases.is_empty() { none } else { "{phrases.join(", ")}." }
}
