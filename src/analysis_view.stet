// The dialog in which an analysis is entered.
import extra/term_ui as ui
import ./analysis_form { AnalysisForm }
import ./app { App, keeps_originals }
import ./look
import ./oxide { Oxide }

const fields_per_row = 4

pub fn show(edit state: App) {
  claim keeps_originals(old state.bench, state.bench)

  edit form = state.form else return
  var is_submitted = false, is_canceled = false
  title: Text = if form.is_new { "New material" } else { form.name }
  ui.dialog("analysis", title, width: :fixed(66), () => {
    ui.label("Percent by weight. LOI is what burns away in the firing.", style: look.muted)
    if form.is_new and field("Name", edit form.name, :fill) { is_submitted = true }
    for oxides in Oxide.all.chunks(fields_per_row) {
      ui.row(
        gap: 1,
        () => for oxide in oxides {
          if field(oxide.symbol, edit form.oxides[Int(oxide)]) { is_submitted = true }
        },
      )
    }

    if field("LOI", edit form.loss) { is_submitted = true }
    ui.separator()
    ui.text(running_total(form))
    if not state.complaint.is_empty() { ui.text(state.complaint, style: look.bad) }
    ui.label("Tab next field  Enter save  Esc cancel", style: look.muted)
    if ui.is_pressed(:escape) { is_canceled = true }
  })

  if is_submitted { state.submit_form() }
  if is_canceled { state.form = none }
}

// Returns true at Enter.
fn field(title: Str, edit value: Text, width: ui.Length = :fixed(14)) -> Bool {
  var is_submitted = false
  ui.row(width: width, gap: 1, () => {
    ui.label(
      title,
      style: if ui.has_focus(title) { ui.theme().focus } else { look.plain },
      width: :fixed(5),
    )
    is_submitted = ui.text_input(title, edit value, placeholder: "·")
  })

  is_submitted
}

fn running_total(form: AnalysisForm) -> Text {
  typed = form.read() catch mistake { return mistake.message }
  total = typed.total().text().without_trailing_zeros()
  match typed.basis() {
    :raw => "Total {total}%."
    :fired => "Total {total}%, so the oxides are read as shares of the fired material."
  }
}
