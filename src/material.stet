// The materials that a potter keeps, and those that she starts with.
import ./analysis { Analysis }
import ./formula { flux_total }

// `ideal_formula` is what the analysis was worked out from. It's none for a supplier's analysis.
pub data Material { analysis: Analysis, ideal_formula: Text? = none, is_out: Bool = false }

pub fn Material.has_flux(self) -> Bool { flux_total(@analysis.moles_per_gram()) > 0.0 }

// Every material that she has described, by name, including those that have run out.
pub type Shelf = Map<Text, Material>

pub fn is_in_stock(shelf: Shelf, name: Str) -> Bool {
  shelf.get(name) is some(material) and not material.is_out
}

// The ones that few studios keep start as out, so that no substitute calls for them unasked.
pub fn starter_shelf() -> Shelf {
  Map.of_pairs([
    ideal("Potash feldspar", "K2O·Al2O3·6SiO2"),
    ideal("Soda feldspar", "Na2O·Al2O3·6SiO2"),
    ideal("Nepheline syenite", "K2O·3Na2O·4Al2O3·18SiO2"),
    ideal("Silica", "SiO2"),
    ideal("Kaolin", "Al2O3·2SiO2·2H2O"),
    ideal("Whiting", "CaO·CO2"),
    ideal("Wollastonite", "CaO·SiO2"),
    ideal("Dolomite", "CaO·MgO·2CO2"),
    ideal("Talc", "3MgO·4SiO2·H2O"),
    ideal("Colemanite", "2CaO·3B2O3·5H2O"),
    ideal("Zinc oxide", "ZnO"),
    ideal("Bone ash", "3CaO·P2O5"),
    ideal("Titanium dioxide", "TiO2"),
    ideal("Zircon", "ZrO2·SiO2"),
    ideal("Red iron oxide", "Fe2O3"),
    ideal("Copper carbonate", "2CuO·CO2·H2O"),
    ideal("Cobalt carbonate", "CoO·CO2"),
    ideal("Spodumene", "Li2O·Al2O3·4SiO2", is_out: true),
    ideal("Lithium carbonate", "Li2O·CO2", is_out: true),
    ideal("Soda ash", "Na2O·CO2", is_out: true),
    ideal("Pearl ash", "K2O·CO2", is_out: true),
    ideal("Magnesite", "MgO·CO2", is_out: true),
    ideal("Strontium carbonate", "SrO·CO2", is_out: true),
    ideal("Alumina hydrate", "Al2O3·3H2O", is_out: true),
    ideal("Tin oxide", "SnO2", is_out: true),
    ideal("Chrome oxide", "Cr2O3", is_out: true),
  ])
}

fn ideal(name: Str, formula: Str, is_out: Bool = false) -> (Text, Material) {
  (name, Material { analysis: Analysis.ideal(formula), ideal_formula: formula, is_out })
}
