// Facts about rounding, for the proofs in src/firing.stet, src/formula.stet and src/drift.stet.

pub proof fn grams_in_range(whole: Int, trillionths: Int) {
  require 0 <= whole <= 1 << 53, 0 <= trillionths < 1_000_000_000_000

  spec grams = F64(whole) + F64(trillionths) / 1e12
  claim 0.0 <= grams <= 1e17
  claim if whole == 0 and trillionths == 0 { grams == 0.0 }
  claim if whole > 0 { grams >= 9e-13 }
  claim if trillionths > 0 { grams >= 9e-13 }
}

// Dividing by the flux doesn't round an oxide away.
pub proof fn one_share(amount: F64, flux: F64) {
  require amount == 0.0 or 1e-15 <= amount <= 1e26, 1e-15 <= flux <= 1e27
  claim if amount == 0.0 { amount / flux == 0.0 }
  claim if amount != 0.0 { amount / flux > 0.0 }
}

// Nine amounts that are each divided by their sum add up to one.
pub proof fn nine_shares(a: F64, b: F64, c: F64, d: F64, e: F64, f: F64, g: F64, h: F64, i: F64) {
  require 0.0 <= a <= 1e26, 0.0 <= b <= 1e26, 0.0 <= c <= 1e26
  require 0.0 <= d <= 1e26, 0.0 <= e <= 1e26, 0.0 <= f <= 1e26
  require 0.0 <= g <= 1e26, 0.0 <= h <= 1e26, 0.0 <= i <= 1e26

  spec sum = 0.0 + a + b + c + d + e + f + g + h + i
  spec first_five = 0.0 + a / sum + b / sum + c / sum + d / sum + e / sum
  claim sum <= 1e27
  claim a <= sum and b <= sum and c <= sum and d <= sum and e <= sum
  claim f <= sum and g <= sum and h <= sum and i <= sum
  claim if sum >= 1e-15 {
    (first_five + f / sum + g / sum + h / sum + i / sum - 1.0).abs() <= 1e-12
  }
}

pub proof fn half_and_twice(amount: F64) {
  require amount >= 0.0
  claim amount / 2.0 <= amount * 2.0
}
