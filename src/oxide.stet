// The oxides that a fired glaze is made of.

// Only the fluxes are scaled to total one. Colorants aren't counted among them, so that adding one
// leaves the rest of the formula as it was.
pub table Role | title: Str {
  flux         | "Flux"
  stabilizer   | "Stabilizer"
  glass        | "Glass"
  opacifier    | "Opacifier"
  colorant     | "Colorant"
}

// `molar_mass` is in grams. `tolerance` is how far a close match may be from the original, in moles
// of the unity formula. It's small for the oxides of which a little changes a glaze a lot.
pub table Oxide | symbol: Str | role: Role  | molar_mass: F64 | tolerance: F64 {
  lithia        | "Li2O"      | :flux       | 29.881          | 0.01
  soda          | "Na2O"      | :flux       | 61.979          | 0.02
  potash        | "K2O"       | :flux       | 94.196          | 0.02
  magnesia      | "MgO"       | :flux       | 40.304          | 0.02
  calcia        | "CaO"       | :flux       | 56.077          | 0.02
  strontia      | "SrO"       | :flux       | 103.619         | 0.02
  baria         | "BaO"       | :flux       | 153.326         | 0.005
  zinc          | "ZnO"       | :flux       | 81.379          | 0.01
  lead          | "PbO"       | :flux       | 223.199         | 0.001
  alumina       | "Al2O3"     | :stabilizer | 101.961         | 0.02
  boria         | "B2O3"      | :stabilizer | 69.620          | 0.02
  silica        | "SiO2"      | :glass      | 60.084          | 0.1
  phosphorus    | "P2O5"      | :glass      | 141.944         | 0.01
  titania       | "TiO2"      | :opacifier  | 79.866          | 0.01
  zirconia      | "ZrO2"      | :opacifier  | 123.223         | 0.01
  tin           | "SnO2"      | :opacifier  | 150.709         | 0.01
  iron          | "Fe2O3"     | :colorant   | 159.688         | 0.005
  manganese     | "MnO"       | :colorant   | 70.937          | 0.005
  copper        | "CuO"       | :colorant   | 79.545          | 0.002
  nickel        | "NiO"       | :colorant   | 74.693          | 0.002
  cobalt        | "CoO"       | :colorant   | 74.933          | 0.001
  chromia       | "Cr2O3"     | :colorant   | 151.990         | 0.001
}

// A file names an oxide by its symbol.
pub Oxide is Shown, FromText {
  misfit = "must be an oxide such as SiO2"
  fn text(self) -> Text { @symbol }
  fn read(text: Str) -> Oxide? { Oxide.from_symbol(text) }
}

pub fn Oxide.from_symbol(symbol: Str) -> Oxide? {
  Oxide.all.first_where(oxide => oxide.symbol == symbol)
}

pub fn Oxide.is_flux(self) -> Bool { @role is :flux }
