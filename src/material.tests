import ./by_hand
import ./oxide { Oxide }

// Each starter material by its atoms, as a mineralogy book gives it, and not by its oxides.
const minerals: List<(Str, Str)> = [
  ("Potash feldspar", "K Al Si3 O8"),
  ("Soda feldspar", "Na Al Si3 O8"),
  ("Nepheline syenite", "Na3 K Al4 Si4 O16"),
  ("Silica", "Si O2"),
  ("Kaolin", "Al2 Si2 O5 O4 H4"),
  ("Whiting", "Ca C O3"),
  ("Wollastonite", "Ca Si O3"),
  ("Dolomite", "Ca Mg C2 O6"),
  ("Talc", "Mg3 Si4 O10 O2 H2"),
  ("Colemanite", "Ca B3 O4 O3 H3 H2 O"),
  ("Zinc oxide", "Zn O"),
  ("Bone ash", "Ca3 P2 O8"),
  ("Titanium dioxide", "Ti O2"),
  ("Zircon", "Zr Si O4"),
  ("Red iron oxide", "Fe2 O3"),
  ("Copper carbonate", "Cu2 C O3 O2 H2"),
  ("Cobalt carbonate", "Co C O3"),
  ("Spodumene", "Li Al Si2 O6"),
  ("Lithium carbonate", "Li2 C O3"),
  ("Soda ash", "Na2 C O3"),
  ("Pearl ash", "K2 C O3"),
  ("Magnesite", "Mg C O3"),
  ("Strontium carbonate", "Sr C O3"),
  ("Alumina hydrate", "Al O3 H3"),
  ("Tin oxide", "Sn O2"),
  ("Chrome oxide", "Cr2 O3"),
]

test "each starter material has the analysis that its atoms give" {
  (name, atoms) = each(minerals)
  starter = starter_shelf()[name].analysis
  var left = 100.0
  for oxide in Oxide.all {
    expected = by_hand.oxide_percent(atoms, oxide.symbol)
    expect (by_hand.percent(starter.oxides.get(oxide) else 0) - expected).abs() < 0.005
    left -= expected
  }

  expect (by_hand.percent(starter.loss) - left).abs() < 0.005
}

test "no starter material is missing from that list" {
  expect starter_shelf().keys() == minerals.map(((name, _)) => Text(name))
}

test "only the common materials begin in stock" {
  for at, (name, _) in minerals { expect is_in_stock(starter_shelf(), name) == (at < 17) }
  expect not is_in_stock(starter_shelf(), "Unheard of")
}
