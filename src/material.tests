import ./analysis { Percent }
import ./by_hand
import ./oxide { Oxide }

// Each starter material by its atoms, as a mineralogy book gives it, and not by its oxides.
const minerals: List<(Str, Str)> = [
  ("Potash feldspar", "K Al Si3 O8"),
  ("Soda feldspar", "Na Al Si3 O8"),
  ("Nepheline syenite", "Na3 K Al4 Si9 O26"),
  ("Silica", "Si O2"),
  ("Kaolin", "Al2 Si2 O5 O4 H4"),
  ("Whiting", "Ca C O3"),
  ("Wollastonite", "Ca Si O3"),
  ("Dolomite", "Ca Mg C2 O6"),
  ("Talc", "Mg3 Si4 O10 O2 H2"),
  ("Colemanite", "Ca B3 O4 O3 H3 H2 O"),
  ("Zinc oxide", "Zn O"),
  ("Bone ash", "Ca3 P2 O8"),
  ("Titanium dioxide", "Ti O2"),
  ("Zircon", "Zr Si O4"),
  ("Red iron oxide", "Fe2 O3"),
  ("Copper carbonate", "Cu2 C O3 O2 H2"),
  ("Cobalt carbonate", "Co C O3"),
  ("Spodumene", "Li Al Si2 O6"),
  ("Lithium carbonate", "Li2 C O3"),
  ("Soda ash", "Na2 C O3"),
  ("Pearl ash", "K2 C O3"),
  ("Magnesite", "Mg C O3"),
  ("Strontium carbonate", "Sr C O3"),
  ("Alumina hydrate", "Al O3 H3"),
  ("Tin oxide", "Sn O2"),
  ("Chrome oxide", "Cr2 O3"),
]

test "each starter material has the analysis that its atoms give" {
  (name, atoms) = each(minerals)
  starter = starter_shelf()[name].analysis
  var left = 100.0
  for oxide in Oxide.all {
    expected = by_hand.oxide_percent(atoms, oxide.symbol)
    expect (by_hand.percent(starter.oxides.get(oxide) else 0) - expected).abs() < 0.005
    left -= expected
  }

  expect (by_hand.percent(starter.loss) - left).abs() < 0.005
}

test "no starter material is missing from that list" {
  expect starter_shelf().keys() == minerals.map(((name, _)) => Text(name))
}

// Typical percents of the main oxides in what's sold under each name. They owe nothing to a
// formula, so they show when a formula is for the wrong mineral.
table as_sold(name: Str) -> List<(Oxide, Percent)> {
  "Potash feldspar"     => [(:silica, 68.5), (:alumina, 17), (:potash, 10), (:soda, 3)]
  "Soda feldspar"       => [(:silica, 68.8), (:alumina, 18.2), (:soda, 6.5), (:potash, 4.1)]
  "Nepheline syenite"   => [(:silica, 60.7), (:alumina, 23.3), (:soda, 9.8), (:potash, 4.6)]
  "Silica"              => [(:silica, 99.5)]
  "Kaolin"              => [(:silica, 46), (:alumina, 37)]
  "Whiting"             => [(:calcia, 55)]
  "Wollastonite"        => [(:silica, 51), (:calcia, 46)]
  "Dolomite"            => [(:calcia, 30), (:magnesia, 21)]
  "Talc"                => [(:silica, 60), (:magnesia, 30)]
  "Colemanite"          => [(:boria, 40), (:calcia, 27), (:silica, 5)]
  "Zinc oxide"          => [(:zinc, 99.5)]
  "Bone ash"            => [(:calcia, 55), (:phosphorus, 42)]
  "Titanium dioxide"    => [(:titania, 99)]
  "Zircon"              => [(:zirconia, 65), (:silica, 33)]
  "Red iron oxide"      => [(:iron, 96)]
  "Copper carbonate"    => [(:copper, 70)]
  "Cobalt carbonate"    => [(:cobalt, 58)]
  "Spodumene"           => [(:silica, 65), (:alumina, 26), (:lithia, 7)]
  "Lithium carbonate"   => [(:lithia, 40)]
  "Soda ash"            => [(:soda, 58)]
  "Pearl ash"           => [(:potash, 67)]
  "Magnesite"           => [(:magnesia, 45)]
  "Strontium carbonate" => [(:strontia, 68)]
  "Alumina hydrate"     => [(:alumina, 65)]
  "Tin oxide"           => [(:tin, 99.5)]
  "Chrome oxide"        => [(:chromia, 99)]
  else                  => panic("{name} has no typical analysis")
}

test "each starter material comes near to what's sold under its name" {
  name = each(starter_shelf().keys())
  (starter, sold) = (starter_shelf()[name].analysis.oxides, Map.of_pairs(as_sold(name)))

  // Colemanite is sold as an ore, with about a fifth less boron than the pure mineral.
  allowed: Percent = if name == "Colemanite" { 11 } else { 7 }
  far = Oxide.all.filter(oxide => {
    ((starter.get(oxide) else 0) - (sold.get(oxide) else 0)).abs() > allowed
  })

  expect far == []
}

test "only the common materials begin in stock" {
  for at, (name, _) in minerals { expect is_in_stock(starter_shelf(), name) == (at < 17) }
  expect not is_in_stock(starter_shelf(), "Unheard of")
}
