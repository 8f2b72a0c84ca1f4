// A list of materials with columns of weights. She weighs from it, so nothing in it is cut short.
import extra/term_ui as ui
import extra/tui { Run, display_width }
import ./look

// `figures` has one for each of the list's titles.
pub data Line { name: Text, mark: Run, figures: List<Run> }

const name_title = "  Material"

// Returns the position of the line that's selected.
pub fn show(list_name: Str, titles: [Str], lines: [Line], selected: Size) -> Size {
  // Each figure has a space before it.
  widths = List.filled_by(titles.size, column => {
    1 + max(titles[column].size, lines.map(line => line.figures[column].text.size).max() else 0)
  })

  var chosen = selected
  ui.with_size((columns, _) => {
    // This is what the figures and the scrollbar leave for a name.
    room = max(columns - widths.sum() - 1, 0)
    heading = [ui.TableColumn { title: header(titles, widths, room) }]
    chosen = ui.table_list(list_name, heading, lines.size, selected, (at, _) => {
      show_line(lines[at], widths, room)
    })
  })

  chosen
}

fn header(titles: [Str], widths: [Int], room: Int) -> Text {
  var row = if room < name_title.size { " ".repeat(room) } else { name_title.pad_end(room) }
  for at, title in titles { row.add(title.pad_start(widths[at])) }
  row
}

// A name that has no room beside its figures goes above them.
fn show_line(line: Line, widths: [Int], room: Int) {
  is_beside = look.mark_width(line.mark.text) + display_width(line.name) <= room
  ui.column(() => {
    if not is_beside { look.material_name(line.name, line.mark) }
    ui.row(() => {
      if is_beside { look.material_name(line.name, line.mark) } else { ui.spacer() }
      for at, figure in line.figures {
        ui.label(figure.text.pad_start(widths[at]), style: figure.style, width: :fit)
      }
    })
  })
}
