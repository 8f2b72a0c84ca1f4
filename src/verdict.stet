// The words in which she's told how close a substitute is, or why there's none.
import ./formula { is_close_in, soda_and_potash }
import ./mix { Mix }
import ./oxide { Oxide }
import ./simplest
import ./steering { Aim, Steers }
import ./substitute { Obstacle, Substitute }

pub spec fn is_close(found: Substitute) -> Bool {
  every oxide in Oxide.all { is_close_in(oxide, found.target, found.formula) }
}

pub fn shown_as(wanted: Aim, found: Substitute, original: Mix) -> Aim {
  claim (result is :simplest)
    == (wanted is :simplest
      and is_close(found)
      and found.weights.keys().count(name => not original.has(name)) <= 2)

  if simplest.qualifies(found, original) { wanted } else { :closest }
}

pub fn headline(found: Substitute) -> Text {
  // She's told that it's close exactly when it is, and otherwise each oxide that's off is named.
  claim result.starts_with("Close match") == is_close(found)
  claim result.starts_with("No close match") != is_close(found)
  claim every oxide in Oxide.all {
    is_close_in(oxide, found.target, found.formula) or result.contains("{oxide.symbol} is ")
  }

  off = found.off()
  if off.is_empty() { return "Close match: every oxide is within its tolerance." }

  misses = off.map(oxide => {
    change = found.formula.moles_of(oxide) - found.target.moles_of(oxide)
    "{oxide.symbol} is {change.abs().to_fixed(3)} {if change < 0.0 { "low" } else { "high" }}"
  })

  "No close match: {misses.join(", ")}."
}

// Soda and potash are judged apart, so both can be off in a glaze that has the right total of them.
pub fn alkali_line(found: Substitute) -> Text? {
  off = found.off()
  if not off.has(:soda) or not off.has(:potash) { return none }
  if soda_and_potash.gap(found.target, found.formula) > 1.0 { return none }
  "Na2O and K2O together still match, so one is standing in for the other."
}

pub fn explanation(obstacle: Obstacle, steers: Steers) -> Text {
  match obstacle {
    :no_flux_in_recipe => "This recipe has no flux, so it has no unity formula to match."
    :no_flux_on_shelf(fluxes) => "{no_flux(steers)}. Missing: {symbols(fluxes)}."
    :only_gum_has_flux(fluxes) => "{no_flux(steers)}, apart from gum. Missing: {symbols(fluxes)}."
    :overheld(names) => "No recipe with flux keeps these holds: {names.join(", ")}."
    :too_little_flux_to_weigh =>
      "The closest recipe has too little flux to weigh, under 0.01 parts."
    :unsettled => "The solver couldn't settle on an answer for these weights and analyses."
  }
}

fn no_flux(steers: Steers) -> Text {
  allowed = if steers.values().has(:barred) { " that isn't barred" } else { "" }
  "No close match: nothing on the shelf{allowed} has any flux"
}

fn symbols(oxides: [Oxide]) -> Text { oxides.map(oxide => oxide.symbol).join(", ") }
