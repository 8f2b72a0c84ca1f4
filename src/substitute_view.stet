// The old recipe and its substitute together, under a verdict on how close they are.
import extra/term_ui as ui
import ./app { App, Proposal, keeps_originals }
import ./bench { Bench }
import ./drift { Drift }
import ./formula { Formula, is_close_in, is_gained_in, is_lost_in, off_oxides, soda_and_potash }
import ./formula_view
import ./look
import ./material { Shelf }
import ./mix { Mix, Weight, in_grams }
import ./oxide { Oxide }
import ./remarks
import ./simplest
import ./steering { Aim, Steers, is_barred }
import ./substitute { Obstacle, Substitute }
import ./weights_view { Line }

pub fn show(edit state: App, proposal: Proposal) {
  claim keeps_originals(old state.bench, state.bench)

  match proposal {
    :found(found) => comparison(edit state, found)
    :blocked(obstacle) => no_substitute(edit state, obstacle)
  }

  if ui.is_pressed(:char('v')) {
    state.bench.aim = state.bench.aim.other()
    state.find_substitute()
  }

  if ui.is_pressed(:char('g')) { state.ask(:step) }
  if ui.is_pressed(:escape) { state.screen = :recipe }
}

fn no_substitute(edit state: App, obstacle: Obstacle) {
  claim keeps_originals(old state.bench, state.bench)

  // Her steering may be what's in the way, so she has to be able to take it back here.
  is_steered = not state.steers().is_empty()
  ui.panel("No substitute", height: :fill, padding: (1, 1), () => {
    ui.text(explanation(obstacle, state.steers()), style: look.bad)
    if is_steered {
      ui.separator()
      ingredients(edit state, Map())
    }

    ui.text("Weigh in steps of {in_grams(state.bench.step)}.")
  })

  if is_steered { material_keys(edit state) }
}

fn comparison(edit state: App, found: Substitute) {
  claim verdict(found) called
  claim before ui.panel(title) {
    title != "Old recipe and simplest substitute" or is_close(found)
  }

  claim if drift_line(found, old state.weights(), old state.bench.shelf) is some(line) {
    show_remarks(drifted: some(line)) called
  }

  original = state.weights()
  verdict(found)
  unweighable = remarks.unweighable_line(found.weights, state.bench)
  show_remarks(drift_line(found, original, state.bench.shelf), unweighable)
  if remarks.rounding_line(found.weights, found.target, found.off(), state.bench) is some(line) {
    ui.text(line, style: look.bad)
  }

  shown = shown_as(state.bench.aim, found, original)
  if shown != state.bench.aim {
    ui.text("This is the closest, since no close match has two new materials or fewer.")
  }

  ui.row(height: :fill, () => {
    ui.panel("Old recipe and {shown.name} substitute", width: :fill, () => {
      ingredients(edit state, found.weights)
      ui.text(batch_summary(state, original, found.weights))
    })

    formula_view.show(found.formula, found.target, ("Old", "New"), found.off())
  })

  ui.text(
    "This is no promise of how it fires, or that it's food safe. Test it first.",
    style: look.muted,
  )

  if ui.is_pressed(:char('k')) { state.ask(:new_recipe(found.weights, state.steers())) }
  if ui.is_pressed(:char('s')) { state.ask(:replace(found.weights)) }
  if ui.is_pressed(:char('b')) { state.ask(:batch) }
  material_keys(edit state)
}

// The recipe's ingredients, then the substitute's new materials, and then any others that are
// barred.
fn listed_materials(state: App) -> List<Text> {
  var names = Set.of(state.weights().keys())
  if state.screen is :substitute(:found(found)) { names.extend(found.weights.keys()) }
  names.extend(state.bench.shelf.keys().filter(name => is_barred(state.steers(), name)))
  names.keys()
}

fn material_keys(edit state: App) {
  claim keeps_originals(old state.bench, state.bench)

  name = listed_materials(state).get(state.proposal_row) else return
  if ui.is_pressed(:char('o')) {
    state.toggle_out(name)
  } else if ui.is_pressed(:char('h')) {
    state.toggle_steer(name, :held)
  } else if ui.is_pressed(:char('x')) {
    state.toggle_steer(name, :barred)
  } else {
    return
  }

  state.find_substitute()

  // The selection follows the material, so that the same key takes the change back.
  if listed_materials(state).find(name) is some(row) { state.proposal_row = row }
}

spec fn is_close(found: Substitute) -> Bool {
  every oxide in Oxide.all { is_close_in(oxide, found.target, found.formula) }
}

fn shown_as(wanted: Aim, found: Substitute, original: Mix) -> Aim {
  claim (result is :simplest)
    == (wanted is :simplest
      and is_close(found)
      and found.weights.keys().count(name => not original.has(name)) <= 2)

  if simplest.qualifies(found, original) { wanted } else { :closest }
}

fn headline(found: Substitute) -> Text {
  // She's told that it's close exactly when it is, and otherwise each oxide that's off is named.
  claim result.starts_with("Close match") == is_close(found)
  claim result.starts_with("No close match") != is_close(found)
  claim every oxide in Oxide.all {
    is_close_in(oxide, found.target, found.formula) or result.contains("{oxide.symbol} is ")
  }

  off = found.off()
  if off.is_empty() { return "Close match: every oxide is within its tolerance." }

  misses = off.map(oxide => {
    change = found.formula.moles_of(oxide) - found.target.moles_of(oxide)
    "{oxide.symbol} is {change.abs().to_fixed(3)} {if change < 0.0 { "low" } else { "high" }}"
  })

  "No close match: {misses.join(", ")}."
}

fn verdict(found: Substitute) {
  claim ui.text(headline(found)) called
  claim before ui.text(words, style) {
    is_close(found) or (not words.starts_with("Close match") and style != look.good)
  }

  off = found.off()
  ui.text(headline(found), style: if off.is_empty() { look.good } else { look.bad })
  if off.has(:soda)
      and off.has(:potash)
      and soda_and_potash.gap(found.target, found.formula) <= 1.0 {
    ui.text("Na2O and K2O together still match, so one is standing in for the other.")
  }
}

// Names what's lost or gained, unless the verdict has named it as off.
fn drift_line(found: Substitute, original: Mix, shelf: Shelf) -> Text? {
  claim every oxide in Oxide.all {
    if is_close_in(oxide, found.target, found.formula)
        and is_lost_in(oxide, found.target, found.formula) {
      result is some(line) and line.contains("{oxide.symbol} is lost")
    }
  }

  claim every oxide in Oxide.all {
    if is_close_in(oxide, found.target, found.formula)
        and is_gained_in(oxide, found.target, found.formula) {
      result is some(line) and line.contains("{oxide.symbol} is gained")
    }
  }

  gums = drift.lost_gums(original, found.weights, shelf).map(name => phrase(name, :lost))
  sentence(oxide_phrases(found) + gums)
}

fn oxide_phrases(found: Substitute) -> List<Text> {
  claim every oxide in Oxide.all {
    if is_close_in(oxide, found.target, found.formula)
        and drift.of_oxide(oxide, found.target, found.formula) is some(way) {
      result.has(phrase(oxide.symbol, way))
    }
  }

  off = found.off()
  Oxide.all.filter_map(oxide => {
    way = try drift.of_oxide(oxide, found.target, found.formula)
    if off.has(oxide) { none } else { some(phrase(oxide.symbol, way)) }
  })
}

fn phrase(name: Str, way: Drift) -> Text {
  match way {
    :lost => "{name} is lost"
    :gained => "{name} is gained"
  }
}

fn sentence(phrases: [Text]) -> Text? {
  claim (result is none) == phrases.is_empty()
  claim if result is some(line) {
    every words in phrases { line.contains(words) }
  }

  if phrases.is_empty() { none } else { "{phrases.join(", ")}." }
}

fn show_remarks(drifted: Text?, unweighable: Text?) {
  lines = [drifted, unweighable].filter_map(line => line).join("\n")
  if not lines.is_empty() { remarks.show(lines, "comparison") }
}

fn ingredients(edit state: App, proposed: Mix) {
  original = state.weights()
  old_grams = state.bench.grams_of(original)
  new_grams = state.bench.grams_of(proposed)
  lines = listed_materials(state).map(name => Line {
    name,
    mark: look.material_mark(state.bench.shelf[name].is_out, state.steers().get(name)),
    figures: [
      look.amount(original.get(name)),
      look.amount(proposed.get(name), look.strong),
      look.grams(old_grams.get(name), state.bench.step),
      look.grams(new_grams.get(name), state.bench.step, look.strong),
    ],
  })

  state.proposal_row =
    weights_view.show("comparison", ["Old", "New", "Old g", "New g"], lines, state.proposal_row)
}

fn batch_summary(state: App, original: Mix, proposed: Mix) -> Text {
  batch = state.bench.batch
  fired = [original, proposed].map(weights => {
    fraction = mix.fired_fraction(weights, state.bench.shelf) else panic("it has a formula")
    (fraction * mix.to_float(batch)).to_fixed(1)
  })

  "Each batch is {in_grams(batch)}, in steps of {in_grams(state.bench.step)}.\nOld fires to {fired[0]} g, and new to {fired[1]} g."
}

fn explanation(obstacle: Obstacle, steers: Steers) -> Text {
  match obstacle {
    :no_flux_in_recipe => "This recipe has no flux, so it has no unity formula to match."
    :no_flux_on_shelf(fluxes) => "{no_flux(steers)}. Missing: {symbols(fluxes)}."
    :only_gum_has_flux(fluxes) => "{no_flux(steers)}, apart from gum. Missing: {symbols(fluxes)}."
    :overheld(names) => "No recipe with flux keeps these holds: {names.join(", ")}."
    :too_little_flux_to_weigh =>
      "The closest recipe has too little flux to weigh, under 0.01 parts."
    :unsettled => "The solver couldn't settle on an answer for these weights and analyses."
  }
}

fn no_flux(steers: Steers) -> Text {
  allowed = if steers.values().has(:barred) { " that isn't barred" } else { "" }
  "No close match: nothing on the shelf{allowed} has any flux"
}

fn symbols(oxides: [Oxide]) -> Text { oxides.map(oxide => oxide.symbol).join(", ") }
