// Mixes for the tests of other modules.
import ./material { starter_shelf }
import ./mix { Mix, Weight }

// Picks one of the starter materials by its position.
pub type Pick = Int where 0 <= it < 26

pub fn mix_of(lines: [(Text, Weight)]) -> Mix { Map.of_pairs(copy lines) }

pub fn picked_mix(lines: [(Pick, Weight)]) -> Mix {
  names = starter_shelf().keys()
  mix_of(lines.map(((pick, weight)) => (copy names[pick], weight)))
}

pub fn leach() -> Mix {
  mix_of([("Potash feldspar", 40), ("Silica", 30), ("Whiting", 20), ("Kaolin", 10)])
}
