// The list of materials, with the analysis of the one that's selected.
import extra/term_ui as ui
import ./analysis { Percent }
import ./analysis_form { AnalysisForm }
import ./app { App, keeps_originals }
import ./look
import ./material { Material }
import ./oxide { Oxide }

pub fn show(edit state: App) {
  claim keeps_originals(old state.bench, state.bench)

  shelf = state.bench.shelf
  names = shelf.keys()
  ui.row(height: :fill, () => {
    ui.panel("Materials", width: :fill, () => {
      columns = [
        ui.TableColumn { title: "  Material" },
        ui.TableColumn { title: "Analysis", width: :fixed(24) },
      ]
      row = ui.table_list("shelf", columns, names.size, state.shelf_row, (at, column) => {
        name = names[at]
        if column == 0 {
          look.material_name(name, look.material_mark(shelf[name].is_out, state.steers().get(name)))
        } else {
          ui.label(shelf[name].ideal_formula else "supplier's", style: look.muted)
        }
      })

      state.shelf_row = row
    })

    ui.panel("Weight %", width: :fixed(22), () => {
      if names.get(state.shelf_row) is some(name) { details(shelf[name]) }
    })
  })

  if names.get(state.shelf_row) is some(name) {
    if ui.is_pressed(:enter) { state.ask(:weight(name)) }
    if ui.is_pressed(:char('o')) { state.toggle_out(name) }
    if ui.is_pressed(:char('x')) { state.toggle_steer(name, :barred) }
    if ui.is_pressed(:char('d')) { state.ask(:delete_material(name)) }
    if ui.is_pressed(:char('e')) { state.form = AnalysisForm.filled(name, shelf[name].analysis) }
  }

  if ui.is_pressed(:char('n')) { state.form = AnalysisForm.blank() }
  if ui.is_pressed(:escape) { state.screen = :recipe }
}

fn details(selected: Material) {
  ui.scroll("analysis", () => {
    for oxide in Oxide.all {
      if selected.analysis.oxides.get(oxide) is some(percent) {
        percent_line(oxide.symbol, percent)
      }
    }

    percent_line("Burns away", selected.analysis.loss)
    if selected.analysis.basis() is :fired {
      ui.text("The oxides are shares of the fired material.", style: look.muted)
    }
  })
}

fn percent_line(title: Str, percent: Percent) {
  ui.label(" {title.pad_end(10)}{percent.text().pad_start(8)}")
}
