// What a material is made of, by weight.
import json { Json }
import ./oxide { Oxide }

pub type Share = Decimal(3)
pub type Percent = Share where 0 <= it <= 100

// The numbers on a supplier's sheet. `loss` is the loss on ignition (LOI), which is the part of the
// raw material that burns away.
pub type Analysis { pub readonly oxides: Map<Oxide, Percent>, pub readonly loss: Percent }
  where basis_of(oxides, loss) is not none, "the oxides and the loss have to total 97 to 103"

pub Analysis is Json

// Most sheets give each oxide as a share of the raw powder, so that the oxides and the loss total
// 100. Some give it as a share of what's left after firing, so that the oxides alone do.
pub type Basis = raw | fired

pub data BadTotal { total: Share }

fn oxide_total(oxides: Map<Oxide, Percent>) -> Share {
  Oxide.all.sum(oxide => oxides.get(oxide) else 0)
}

// Real sheets seldom total exactly 100. One that's far from it has a slip or a missing line.
fn basis_of(oxides: Map<Oxide, Percent>, loss: Percent) -> Basis? {
  total = oxide_total(oxides)
  if 99 <= total <= 101 and total + loss > 101 { return :fired }
  if 97 <= total + loss <= 103 { :raw } else { none }
}

pub fn Analysis.new(take oxides: Map<Oxide, Percent>, loss: Percent) -> Analysis {
  if basis_of(oxides, loss) is none { fail BadTotal { total: oxide_total(oxides) + loss } }
  Analysis { oxides, loss }
}

pub fn Analysis.total(self) -> Share { oxide_total(@oxides) + @loss }

pub fn Analysis.basis(self) -> Basis {
  claim (result is :fired) == @is_for_fired()

  basis_of(@oxides, @loss) else panic("every analysis has a basis")
}

fn fraction(percent: Percent) -> F64 { F64(percent.units) / 100_000.0 }

// The part of the raw material that's left after firing, from 0 to 1.
pub fn Analysis.fired_fraction(self) -> F64 { 1.0 - fraction(@loss) }

// Parts in ten billion, in which a percent of a percent is a whole number.
pub type Parts = Int where 0 <= it <= 10_000_000_000

// What NOTES.md means by a sheet for the fired material, written out apart from `basis_of`.
pub spec fn Analysis.is_for_fired(self) -> Bool {
  listed = Oxide.all.sum(each => (@oxides.get(each) else 0).units)
  99_000 <= listed <= 101_000 and listed + @loss.units > 101_000
}

// How much of the raw material stays in the glaze as this oxide. That's the number on the sheet,
// unless the sheet is for the fired material, when the loss has to come off first.
pub spec fn Analysis.parts_left(self, oxide: Oxide) -> Int {
  claim 0 <= result <= 10_000_000_000

  (@oxides.get(oxide) else 0).units * if @is_for_fired() { 100_000 - @loss.units } else { 100_000 }
}

// What the raw material leaves of each oxide, in the order of `Oxide.all`.
pub fn Analysis.fired_parts(self) -> List<Parts> {
  claim result.size == Oxide.all.size
  claim every at, oxide in Oxide.all { result[at] == @parts_left(oxide) }

  described: Percent = match @basis() {
    :raw => 100
    :fired => 100 - @loss
  }

  Oxide.all.map(oxide => Parts((@oxides.get(oxide) else 0).units * described.units))
}

// A gum all but burns away. It's in a recipe for what it does in the bucket, and not for its ash.
pub fn Analysis.is_gum(self) -> Bool { @loss >= 80 }

// What README.md means by a gum. The claims go by this, which is written out apart from `is_gum` so
// that the limit can't be changed unnoticed.
pub spec fn Analysis.counts_as_gum(self) -> Bool { @loss >= 80 }

// The moles of each oxide that one gram of the raw material leaves in the glaze, in the order of
// `Oxide.all`.
pub fn Analysis.moles_per_gram(self) -> List<F64> {
  parts = @fired_parts()
  Oxide.all.map(oxide => F64(parts[Int(oxide)]) / 1e10 / oxide.molar_mass)
}

table gas_molar_mass(symbol: Str) -> F64? {
  "CO2" => 44.009
  "H2O" => 18.015
  else  => none
}

// Works out the analysis of an ideal formula that's written as oxides, such as "Al2O3·2SiO2·2H2O".
// Its water and carbon dioxide burn away. This is for the program's own formulas, so a mistake in
// one is a panic.
pub fn Analysis.ideal(formula: Str) -> Analysis {
  var grams = Map<Oxide, F64>(), lost = 0.0, total = 0.0
  for term in formula.split_text("·") {
    digits = term.skip(0, ascii_set("0123456789"))
    moles = if digits == 0 { 1.0 } else { term[..digits].to_float() else panic("it's all digits") }
    if Oxide.from_symbol(term[digits..]) is some(oxide) {
      grams[oxide] = moles * oxide.molar_mass
      total += moles * oxide.molar_mass
    } else {
      gas = moles * (gas_molar_mass(term[digits..]) else panic("{term} is no oxide or gas"))
      lost += gas
      total += gas
    }
  }

  oxides = Map.of_pairs(grams.map((oxide, weight) => (oxide, percent_of(weight, total))))
  Analysis { oxides, loss: percent_of(lost, total) }
}

fn percent_of(part: F64, whole: F64) -> Percent {
  share = Share.from_float(100.0 * part / whole, :half_even) else panic("the whole isn't zero")
  Percent.of(share) else panic("a part is no more than the whole")
}
