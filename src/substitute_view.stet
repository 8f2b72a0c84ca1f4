// The old recipe and its substitute together, under a verdict on how close they are.
import extra/term_ui as ui
import ./app { App, Proposal, keeps_originals }
import ./formula_view
import ./look
import ./mix { Mix, in_grams }
import ./steering { is_barred }
import ./substitute { Obstacle, Substitute }
import ./verdict
import ./warnings
import ./weights_view { Line }

const list_name = "comparison"

pub fn show(edit state: App, proposal: Proposal) {
  claim keeps_originals(old state.bench, state.bench)

  match proposal {
    :found(found) => comparison(edit state, found)
    :blocked(obstacle) => no_substitute(edit state, obstacle)
  }

  if ui.is_pressed(:char('v')) {
    state.bench.aim = state.bench.aim.other()
    state.find_substitute()
  }

  if ui.is_pressed(:char('g')) { state.ask(:step) }
  if ui.is_pressed(:escape) { state.screen = :recipe }
}

fn no_substitute(edit state: App, obstacle: Obstacle) {
  claim keeps_originals(old state.bench, state.bench)

  // Her steering may be what's in the way, so she has to be able to take it back here.
  is_steered = not state.steers().is_empty()
  ui.panel("No substitute", height: :fill, padding: (1, 1), () => {
    ui.text(verdict.explanation(obstacle, state.steers()), style: look.bad)
    if is_steered {
      ui.separator()
      ingredients(edit state, Map())
    }

    ui.text("Weigh in steps of {in_grams(state.bench.step)}.")
  })

  if is_steered { material_keys(edit state) }
}

fn comparison(edit state: App, found: Substitute) {
  claim show_verdict(found) called
  claim before ui.panel(title) {
    title != "Old recipe and simplest substitute" or verdict.is_close(found)
  }

  claim warnings.show_for_substitute(found, old state.bench, _) called

  original = state.weights()
  show_verdict(found)
  warnings.show_for_substitute(found, state.bench, list_name)
  shown = verdict.shown_as(state.bench.aim, found, original)
  if shown != state.bench.aim {
    ui.text("This is the closest, since no close match has two new materials or fewer.")
  }

  ui.row(height: :fill, () => {
    ui.panel("Old recipe and {shown.name} substitute", width: :fill, () => {
      ingredients(edit state, found.weights)
      ui.text(batch_summary(state, original, found.weights))
    })

    formula_view.show(found.formula, found.target, ("Old", "New"), found.off())
  })

  ui.text(
    "This is no promise of how it fires, or that it's food safe. Test it first.",
    style: look.muted,
  )

  if ui.is_pressed(:char('k')) { state.ask(:new_recipe(found.weights, state.steers())) }
  if ui.is_pressed(:char('s')) { state.ask(:replace(found.weights)) }
  if ui.is_pressed(:char('b')) { state.ask(:batch) }
  material_keys(edit state)
}

// The recipe's ingredients, then the substitute's new materials, and then any others that are
// barred.
fn listed_materials(state: App) -> List<Text> {
  var names = Set.of(state.weights().keys())
  if state.screen is :substitute(:found(found)) { names.extend(found.weights.keys()) }
  names.extend(state.bench.shelf.keys().filter(name => is_barred(state.steers(), name)))
  names.keys()
}

fn material_keys(edit state: App) {
  claim keeps_originals(old state.bench, state.bench)

  name = listed_materials(state).get(state.proposal_row) else return
  if ui.is_pressed(:char('o')) {
    state.toggle_out(name)
  } else if ui.is_pressed(:char('h')) {
    state.toggle_steer(name, :held)
  } else if ui.is_pressed(:char('x')) {
    state.toggle_steer(name, :barred)
  } else {
    return
  }

  state.find_substitute()

  // The selection follows the material, so that the same key takes the change back.
  if listed_materials(state).find(name) is some(row) { state.proposal_row = row }
}

fn show_verdict(found: Substitute) {
  claim ui.text(verdict.headline(found)) called
  claim before ui.text(words, style) {
    verdict.is_close(found) or (not words.starts_with("Close match") and style != look.good)
  }

  ui.text(verdict.headline(found), style: if found.is_close() { look.good } else { look.bad })
  if verdict.alkali_line(found) is some(line) { ui.text(line) }
}

fn ingredients(edit state: App, proposed: Mix) {
  original = state.weights()
  old_grams = state.bench.grams_of(original)
  new_grams = state.bench.grams_of(proposed)
  lines = listed_materials(state).map(name => Line {
    name,
    mark: look.material_mark(state.bench.shelf[name].is_out, state.steers().get(name)),
    figures: [
      look.amount(original.get(name)),
      look.amount(proposed.get(name), look.strong),
      look.grams(old_grams.get(name), state.bench.step),
      look.grams(new_grams.get(name), state.bench.step, look.strong),
    ],
  })

  state.proposal_row =
    weights_view.show(list_name, ["Old", "New", "Old g", "New g"], lines, state.proposal_row)
}

fn batch_summary(state: App, original: Mix, proposed: Mix) -> Text {
  batch = state.bench.batch
  fired = [original, proposed].map(weights => {
    fraction = mix.fired_fraction(weights, state.bench.shelf) else panic("it has a formula")
    (fraction * mix.to_float(batch)).to_fixed(1)
  })

  "Each batch is {in_grams(batch)}, in steps of {in_grams(state.bench.step)}.\nOld fires to {fired[0]} g, and new to {fired[1]} g."
}
