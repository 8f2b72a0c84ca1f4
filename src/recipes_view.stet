// The list of recipes, with the ingredients of the one that's selected.
import extra/term_ui as ui
import ./app { App, keeps_originals }
import ./bench { Refusal }
import ./look
import ./mix { Mix }

pub fn show(edit state: App) {
  claim keeps_originals(old state.bench, state.bench)

  names = state.bench.recipes.keys()
  ui.row(height: :fill, () => {
    ui.panel("Recipes", width: :fill, () => {
      row = ui.list("recipes", names.size, state.recipes_row, at => {
        look.marked_name(if names[at] == state.bench.open { "•" } else { "" }, names[at])
      })

      state.recipes_row = row
    })

    ui.panel("Ingredients", width: :fill, () => {
      ingredients(state, state.bench.recipes[names[state.recipes_row]].current())
    })
  })

  name = names[state.recipes_row]
  if ui.is_pressed(:enter) { state.open_recipe(name) }
  if ui.is_pressed(:char('n')) { state.ask(:new_recipe(Map(), Map())) }
  if ui.is_pressed(:char('d')) {
    if name == state.bench.open {
      state.notice = Refusal.recipe_open.message
    } else {
      state.ask(:delete_recipe(name))
    }
  }

  if ui.is_pressed(:escape) { state.screen = :recipe }
}

fn ingredients(state: App, weights: Mix) {
  for name, weight in weights {
    ui.row(() => {
      look.material_name(name, look.material_mark(state.bench.shelf[name].is_out, none))
      ui.label(" {weight}", width: :fit)
    })
  }
}
