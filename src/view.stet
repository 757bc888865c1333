// What the screen shows, and what each key does.
import extra/term_ui as ui
import extra/tui { Style }
import ./app { App }
import ./queue_table
import ./sheet

pub fn show(edit state: App) {
  if state.sheet is some(text) { sheet_page(edit state, copy text) } else { queue_page(edit state) }

  if ui.is_pressed(:char('q'), help: "quit") { ui.quit() }
}

fn sheet_page(edit state: App, text: Frozen<List<Text>>) {
  lines = text.value
  ui.scroll_list("sheet", lines.size, i => ui.label(lines[i], style: Style { bold: i == 0 }))
  ui.separator()
  if ui.is_pressed(:char('r'), help: "queue") or ui.is_pressed(:escape) { state.close_sheet() }
  ui.key_help()
}

fn queue_page(edit state: App) {
  heading(state)
  ui.separator()
  state.selected = queue_table.show(state.board.value, state.selected)
  ui.separator()
  status_line(state)
  if ui.is_pressed(:char('r'), help: "run sheet") { state.open_sheet() }
  ui.key_help()
}

fn heading(state: App) {
  plan = state.board.plan
  ui.row(() => {
    ui.label(sheet.summary(plan), style: Style { bold: true }, width: :fill)
    if not plan.left_out.is_empty() {
      ui.label("{plan.left_out.size} left out", style: Style { color: :red, bold: true })
    }
  })
}

fn status_line(state: App) {
  row = state.board.rows.get(state.selected) else return ui.label("The queue is empty.")
  ui.label(queue_table.explanation(state.board.value, row))
}
