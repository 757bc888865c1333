// What the screen shows, and what each key does.
import extra/term_ui as ui
import extra/tui { Style }
import ./app { App }
import ./queue_table
import ./sheet
import ./timeline

// A timer cuts short the wait for a key, so a much quicker one could keep keys from being read.
pub const search_interval = 5ms

pub fn show(edit state: App) {
  if state.file_status.warning() is some(warning) {
    ui.label(warning, style: Style { color: :red, bold: true, reverse: true })
  }

  match state.page {
    :queue => queue_page(edit state)
    :sheet => sheet_page(edit state)
    :searching(_) => search_page(edit state)
    :proposal(_) => proposal_page(edit state)
  }

  // This sees even the keys that do nothing, and those that the table takes.
  ui.intercept_keys(event => {
    if event is not :key(:char('q'), :plain) { state.dismiss_warning() }
    false
  })

  if ui.is_pressed(:char('q'), help: "quit") and state.ask_to_quit() { ui.quit() }
}

fn sheet_page(edit state: App) {
  scrolling_text("sheet", edit state)
  if ui.is_pressed(:char('r'), help: "queue") or ui.is_pressed(:escape) { state.show_queue() }
  ui.key_help()
}

fn proposal_page(edit state: App) {
  scrolling_text("proposal", edit state)
  key_hints([("Enter", "accept"), ("Esc", "drop"), ("q", "quit")])
  if ui.is_pressed(:enter) { state.accept_proposal() }
  if ui.is_pressed(:escape) { state.show_queue() }
}

fn scrolling_text(name: Str, edit state: App) {
  ui.with_size((columns, _) => {
    state.fit_page(max(columns - 1, 0))  // The list keeps a column for its scroll bar.
    text = state.page_text else panic("the page is open")
    lines = text.lines.value
    ui.scroll_list(name, lines.size, i => ui.label(lines[i], style: Style { bold: i == 0 }))
  })

  ui.separator()
}

// The queue, with only the keys that select.
fn overview(edit state: App) {
  heading(state)
  timeline.show(state.board.value, state.selected_runs())
  state.select(queue_table.show(state.board.value, state.selected))
  ui.separator()
  timeline.legend(state.board.value)
  if ui.is_pressed(:char('k')) { state.step(:up) }
  if ui.is_pressed(:char('j')) { state.step(:down) }
}

fn search_page(edit state: App) {
  overview(edit state)
  ui.spinner(title: "Searching for a better order.")
  key_hints([("Esc", "stop"), ("q", "quit")])
  ui.label("")  // The queue's page has two lines of hints, and the table shouldn't jump.
  if ui.is_pressed(:escape) { state.show_queue() }
  if ui.every("search", search_interval) { state.continue_search() }
}

fn queue_page(edit state: App) {
  overview(edit state)
  status_line(state)
  key_hints([
    ("s", "add sample"),
    ("e", "add experiment"),
    ("Enter", "edit"),
    ("d", "delete"),
    ("p", "pin"),
    ("i", "instrument"),
  ])
  key_hints([
    ("K J", "move"),
    ("< >", "to next sample"),
    ("o", "better order"),
    ("u", "undo"),
    ("r", "run sheet"),
    ("q", "quit"),
  ])
  queue_keys(edit state)
  form_dialog(edit state)
}

fn queue_keys(edit state: App) {
  if ui.is_pressed(:char('s')) { state.begin_sample() }
  if ui.is_pressed(:char('e')) { state.begin_experiment() }
  if ui.is_pressed(:enter) { state.begin_edit() }
  if ui.is_pressed(:char('i')) { state.begin_settings() }
  if ui.is_pressed(:char('K')) or ui.is_pressed(:up, mods: :shift) { state.move(:up) }
  if ui.is_pressed(:char('J')) or ui.is_pressed(:down, mods: :shift) { state.move(:down) }
  if ui.is_pressed(:char('<')) { state.transfer(:up) }
  if ui.is_pressed(:char('>')) { state.transfer(:down) }
  if ui.is_pressed(:char('d')) or ui.is_pressed(:delete) { state.remove() }
  if ui.is_pressed(:char('p')) { state.toggle_pin() }
  if ui.is_pressed(:char('u')) { state.retrace(:undo) }
  if ui.is_pressed(:char('U')) { state.retrace(:redo) }
  if ui.is_pressed(:char('r')) { state.show_sheet() }
  if ui.is_pressed(:char('o')) { state.begin_search() }
}

// Unlike `ui.key_help`, this lets a pair of keys share a hint, so that they all fit.
fn key_hints(hints: [(Str, Str)]) {
  var runs = List<tui.Run>()
  for (keys, help) in hints {
    runs.push(tui.Run { text: keys, style: Style { bold: true } })
    runs.push(tui.Run { text: " {help}  ", style: Style { dim: true } })
  }

  ui.styled_text(runs, wraps: false)
}

fn heading(state: App) {
  plan = state.board.plan
  ui.row(() => {
    ui.label(sheet.summary(plan), style: Style { bold: true }, width: :fill)
    if not plan.left_out.is_empty() {
      ui.label("{plan.left_out.size} left out", style: Style { color: :red, bold: true })
    }
  })
}

fn status_line(state: App) {
  if state.quit_warning is some(warning) {
    return ui.text(warning, style: Style { color: :red, bold: true })
  }

  if not state.notice.is_empty() { return ui.label(state.notice, style: Style { color: :cyan }) }
  row = state.board.rows.get(state.selected)
    else return ui.label("The queue is empty. Press s to add a sample.")
  ui.label(queue_table.explanation(state.board.value, row))
}

fn form_dialog(edit state: App) {
  edit form = state.form else return
  title = copy form.title
  var is_submitted = false, is_canceled = false
  ui.dialog("form", title, width: :fixed(64), () => {
    for edit entry in form.entries {
      ui.row(gap: 1, () => {
        ui.label(entry.field.label, align: :right, width: :fixed(20))
        hint = if entry.fallback.is_empty() { entry.field.hint } else { entry.fallback }
        if ui.text_input(entry.field.name, edit entry.typed, placeholder: hint) {
          is_submitted = true
        }
      })
    }

    if form.note() is some(note) { ui.text(note, style: Style { dim: true }) }
    problem = if form.problem is some(found) { "{found.field.label}: {found.advice}." } else { "" }
    ui.label(problem, style: Style { color: :red, bold: true })
    key_hints([("Tab", "next"), ("Ctrl-U", "clear"), ("Enter", "save"), ("Esc", "cancel")])
    is_canceled = ui.is_pressed(:escape)
  })

  if is_canceled { state.form = none }
  if is_submitted {
    state.submit_form()
    if state.form?.problem is some(found) { ui.focus(found.field.name) }
  }
}
