// What the potter's scale can show.
import ./mix { Amount }

// The grams that her scale reads to.
pub type Step = Amount where it == 0.01 or it == 0.1 or it == 0.5 or it == 1 or it == 2 or it == 5

pub fn can_show(step: Step, grams: Amount) -> Bool { grams.units % step.units == 0 }

// The grams with as many decimals as the step has. Only zeros are left off.
pub fn reading(step: Step, grams: Amount) -> Text {
  require can_show(step, grams)

  grams.text().trim_suffix(if step >= 1 { ".00" } else if step >= 0.1 { "0" } else { "" })
}
