// What the screen shows, and what each key does.
import extra/term_ui as ui
import extra/tui { Style }
import ./app { App }
import ./queue_table
import ./sheet

pub fn show(edit state: App) {
  if state.save_problem is some(problem) {
    ui.label("NOT SAVED: {problem}", style: Style { color: :red, bold: true, reverse: true })
  }

  if state.sheet is some(text) { sheet_page(edit state, copy text) } else { queue_page(edit state) }

  if ui.is_pressed(:char('q'), help: "quit") { ui.quit() }
}

fn sheet_page(edit state: App, text: Frozen<List<Text>>) {
  lines = text.value
  ui.scroll_list("sheet", lines.size, i => ui.label(lines[i], style: Style { bold: i == 0 }))
  ui.separator()
  if ui.is_pressed(:char('r'), help: "queue") or ui.is_pressed(:escape) { state.close_sheet() }
  ui.key_help()
}

fn queue_page(edit state: App) {
  heading(state)
  ui.separator()
  state.select(queue_table.show(state.board.value, state.selected))
  ui.separator()
  status_line(state)
  key_hints([
    ("K J", "move"),
    ("< >", "to next sample"),
    ("d", "delete"),
    ("u", "undo"),
    ("r", "run sheet"),
    ("q", "quit"),
  ])
  queue_keys(edit state)
}

fn queue_keys(edit state: App) {
  if ui.is_pressed(:char('k')) { state.step(:up) }
  if ui.is_pressed(:char('j')) { state.step(:down) }
  if ui.is_pressed(:char('K')) or ui.is_pressed(:up, mods: :shift) { state.move(:up) }
  if ui.is_pressed(:char('J')) or ui.is_pressed(:down, mods: :shift) { state.move(:down) }
  if ui.is_pressed(:char('<')) { state.transfer(:up) }
  if ui.is_pressed(:char('>')) { state.transfer(:down) }
  if ui.is_pressed(:char('d')) or ui.is_pressed(:delete) { state.remove() }
  if ui.is_pressed(:char('u')) { state.undo() }
  if ui.is_pressed(:char('r')) { state.open_sheet() }
}

// Unlike `ui.key_help`, this lets a pair of keys share a hint, so that they all fit.
fn key_hints(hints: [(Str, Str)]) {
  var runs = List<tui.Run>()
  for (keys, help) in hints {
    runs.push(tui.Run { text: keys, style: Style { bold: true } })
    runs.push(tui.Run { text: " {help}  ", style: Style { dim: true } })
  }

  ui.styled_text(runs, wraps: false)
}

fn heading(state: App) {
  plan = state.board.plan
  ui.row(() => {
    ui.label(sheet.summary(plan), style: Style { bold: true }, width: :fill)
    if not plan.left_out.is_empty() {
      ui.label("{plan.left_out.size} left out", style: Style { color: :red, bold: true })
    }
  })
}

fn status_line(state: App) {
  if not state.notice.is_empty() { return ui.label(state.notice, style: Style { color: :cyan }) }
  row = state.board.rows.get(state.selected) else return ui.label("The queue is empty.")
  ui.label(queue_table.explanation(state.board.value, row))
}
