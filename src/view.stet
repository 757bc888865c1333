// What the screen shows, and what each key does.
import extra/term_ui as ui
import ./app { App }

pub fn show(edit state: App) {
  ui.panel("Queue", () => {
    samples = state.night.samples
    state.selected = ui.list("queue", samples.size, state.selected, i => ui.label(samples[i].name))
  })

  if ui.is_pressed(:char('q'), help: "quit") { ui.quit() }
  ui.key_help()
}
