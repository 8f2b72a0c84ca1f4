// The frame around every screen: a title above it, and a notice and the keys below.
import extra/term_ui as ui
import extra/tui { Run }
import ./analysis_view
import ./app { App, keeps_originals }
import ./bench { Bench }
import ./legend
import ./look
import ./question_view
import ./recipe_view
import ./recipes_view
import ./shelf_view
import ./substitute_view

const min_columns = 80

// This runs again after every key or timer, so change the state only inside a handler, such as
// `if ui.is_pressed(…)`.
pub fn show(edit state: App) {
  // Whatever the screen and the key, no original is lost unless she has pressed y.
  claim keeps_originals(old state.bench, state.bench) or ui.is_pressed(:char('y')) returned true

  // Nor is a sheet for the fired material saved, as a new material or over an old one.
  claim before Bench.add_material(_, _, supplied) {
    not supplied.is_for_fired() or ui.is_pressed(:char('y')) returned true
  }

  claim before Bench.set_analysis(_, _, supplied) {
    not supplied.is_for_fired() or ui.is_pressed(:char('y')) returned true
  }

  ui.intercept_keys(_ => {
    state.notice.clear()
    state.complaint.clear()
    false
  })

  title(state)
  ui.with_size(height: :fit, (columns, _) => if columns < min_columns {
    ui.label("Widen to {min_columns} columns to see it all.", style: look.changed)
  })

  match state.screen {
    :recipe => recipe_view.show(edit state)
    :substitute(proposal) => substitute_view.show(edit state, proposal)
    :recipes => recipes_view.show(edit state)
    :shelf => shelf_view.show(edit state)
  }

  if state.save_problem is some(problem) { ui.text("Not saved: {problem}", style: look.bad) }
  if not state.notice.is_empty() { ui.text(state.notice, style: look.changed) }
  if ui.is_pressed(:char('q')) { ui.quit() }
  legend.show(state.screen, state.bench.aim)
  analysis_view.show(edit state)

  // This comes last, so that a question about the form is on top of it and gets the keys.
  if state.question is some(question) { question_view.show(edit state, question) }
}

fn title(state: App) {
  recipe = state.bench.recipe()
  mark = if recipe.is_new() {
    " (new)"
  } else if recipe.adjusted is none {
    ""
  } else {
    " (adjusted)"
  }

  ui.styled_text(
    runs: [
      Run { text: " Glaze Recipe Bench · ", style: look.muted },
      Run { text: state.bench.open, style: look.strong },
      Run { text: mark, style: look.changed },
    ],
    wraps: false,
  )
}
