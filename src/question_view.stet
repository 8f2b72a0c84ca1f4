// The dialog that asks for a number, a name or a yes.
import extra/term_ui as ui
import ./app { App, Question, keeps_originals }
import ./look

pub fn show(edit state: App, question: Question) {
  proved require state.question is some(asked) and identical(asked, question)
  claim keeps_originals(old state.bench, state.bench) or ui.is_pressed(:char('y')) returned true

  ui.dialog("question", title(question), width: :fixed(56), () => {
    ui.text(wording(state, question))
    match question {
      :weight(_) | :batch | :step | :new_recipe(_, _) => {
        if ui.text_input("answer", edit state.typed) { state.answer() }
        if not state.complaint.is_empty() { ui.text(state.complaint, style: look.bad) }
        ui.label("Enter accept  Esc cancel", style: look.muted)
      }
      // Enter doesn't count as a yes, since it's easily pressed twice.
      :replace(_) | :delete_recipe(_) | :delete_material(_) | :fired_sheet(_, _) => {
        if ui.is_pressed(:char('y'), help: "yes") { state.answer() }
        if ui.is_pressed(:char('n'), help: "no") { state.question = none }
        ui.key_help()
      }
    }

    if ui.is_pressed(:escape) { state.question = none }
  })
}

table title(question: Question) -> Str {
  :weight(_)          => "Weight"
  :batch              => "Batch"
  :step               => "Step"
  :new_recipe(_, _)   => "New recipe"
  :replace(_)         => "Replace the original?"
  :delete_recipe(_)   => "Delete the recipe?"
  :delete_material(_) => "Delete the material?"
  :fired_sheet(_, _)  => "Save as a sheet for the fired material?"
}

fn wording(state: App, question: Question) -> Text {
  match question {
    :weight(name) => "How many parts of {name}?"
    :batch => "How many grams of dry glaze are you mixing?"
    :step => "What step does your scale read in, in grams?"
    :new_recipe(_, _) => "What shall it be called?"
    :replace(_) => "The original weights of {state.bench.open} will be gone for good."
    :delete_recipe(name) | :delete_material(name) => "{name} will be gone for good."
    :fired_sheet(_, supplied) => {
      loss = supplied.loss.text().without_trailing_zeros()
      "{loss}% would burn away, and the oxides would be read as shares of what's left.\nIf the LOI is a slip, press n."
    }
  }
}
