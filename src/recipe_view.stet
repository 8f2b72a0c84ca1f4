// The main form: materials and weights on the left, and their formula on the right.
import extra/term_ui as ui
import extra/tui { Run }
import ./app { App, keeps_originals }
import ./formula { Formula }
import ./formula_view
import ./look
import ./mix
import ./warnings
import ./weights_view { Line }

const list_name = "ingredients"

pub fn show(edit state: App) {
  claim keeps_originals(old state.bench, state.bench)

  ui.row(height: :fill, () => {
    ui.panel("Recipe", width: :fill, () => {
      ingredients(edit state)
      ui.separator()
      ui.text(batch_summary(state))
      ui.text("Weigh in steps of {mix.in_grams(state.bench.step)}.")
    })

    formula_panel(state)
  })

  warnings.show_for_recipe(state.bench, list_name)
  out = state.weights().keys().filter(name => state.bench.shelf[name].is_out)
  if not out.is_empty() {
    ui.label("Out: {out.join(", ")}. Press f for a substitute.", style: look.bad)
  }

  if state.bench.recipe().is_new() and not state.weights().is_empty() {
    ui.label("When it's all typed in, press s to keep it as the original.", style: look.changed)
  }

  keys(edit state)
  steering_keys(edit state)
}

fn ingredients(edit state: App) {
  recipe = state.bench.recipe()
  weights = recipe.current()
  grams = state.bench.grams_of(weights)
  lines = weights.map((name, weight) => {
    is_changed = recipe.original.get(name) != weight
    figures: List<Run> = [
      if is_changed {
        look.amount(recipe.original.get(name), look.muted)
      } else {
        Run { text: "" }
      },
      look.amount(weight, if is_changed { look.changed } else { look.plain }),
      look.grams(grams.get(name), state.bench.step),
    ]
    mark = look.material_mark(state.bench.shelf[name].is_out, recipe.steers.get(name))
    Line { name, mark, figures }
  })

  titles: List<Str> = [if recipe.adjusted is none { "" } else { "Was" }, "Weight", "Batch g"]
  state.row = weights_view.show(list_name, titles, lines, state.row)
}

fn batch_summary(state: App) -> Text {
  weights = state.weights()
  fired = mix.fired_fraction(weights, state.bench.shelf)
    else return "There's nothing to weigh yet.\nPress a to add a material."
  lost = (100.0 * (1.0 - fired)).to_fixed(1)
  grams = (fired * mix.to_float(state.bench.batch)).to_fixed(1)
  batch = mix.in_grams(state.bench.batch)
  "Total {mix.total(weights)}, of which {lost}% burns away.\nA batch of {batch} fires to {grams} g."
}

fn formula_panel(state: App) {
  recipe = state.bench.recipe()
  shelf = state.bench.shelf
  earlier = if recipe.adjusted is none { none } else { Formula.from_mix(recipe.original, shelf) }
  formula_view.show(Formula.from_mix(recipe.current(), shelf), earlier, ("Was", "Now"))
}

fn keys(edit state: App) {
  claim keeps_originals(old state.bench, state.bench)

  if ui.is_pressed(:char('+')) or ui.is_pressed(:char('=')) or ui.is_pressed(:right) {
    state.nudge(1)
  }

  if ui.is_pressed(:char('-')) or ui.is_pressed(:left) { state.nudge(-1) }
  if ui.is_pressed(:char(']')) { state.nudge(0.1) }
  if ui.is_pressed(:char('[')) { state.nudge(-0.1) }
  if state.selected_ingredient() is some(name) and ui.is_pressed(:enter) {
    state.ask(:weight(name))
  }

  if state.selected_ingredient() is some(name) and ui.is_pressed(:char('o')) {
    state.toggle_out(name)
    if state.bench.shelf[name].is_out { state.find_substitute() }
  }

  if ui.is_pressed(:char('f')) { state.find_substitute() }
  if ui.is_pressed(:char('b')) { state.ask(:batch) }
  if ui.is_pressed(:char('g')) { state.ask(:step) }
  if ui.is_pressed(:char('a')) or ui.is_pressed(:char('m')) { state.screen = :shelf }

  if ui.is_pressed(:char('r')) { state.list_recipes() }
  if ui.is_pressed(:char('d')) { state.remove_ingredient() }
  if ui.is_pressed(:char('k')) { state.ask(:new_recipe(state.weights(), state.steers())) }
  if state.bench.recipe().adjusted is not none {
    if ui.is_pressed(:char('u')) { state.undo_adjustments() }
    if ui.is_pressed(:char('s')) { state.save_over_original() }
  }
}

fn steering_keys(edit state: App) {
  claim keeps_originals(old state.bench, state.bench)

  name = state.selected_ingredient() else return
  if ui.is_pressed(:char('h')) { state.toggle_steer(name, :held) }
  if ui.is_pressed(:char('x')) { state.toggle_steer(name, :barred) }
}
