// A Desk runs the real view, 80 columns by 24, with no terminal and no file.
import extra/term_ui as ui
import ../app { App }
import ../night { Night }
import ../view

pub data Desk { state: App, session: ui.Session }

pub fn Desk.new(take queue: Night) -> Desk {
  Desk { state: App.new(queue), session: ui.Session.new((80, 24)) }
}

// Types the keys, and returns the text on the screen.
pub fn Desk.press(edit self, keys: Str) -> Text {
  @session.send_keys(keys)
  @session.render((edit provider) => with ui.View = edit provider { view.show(edit @state) }).text()
}

// Walks to the first row with this name, by j or k, and returns the text on the screen.
pub fn Desk.select(edit self, name: Str) -> Text {
  target = @state.board.rows.find_where(row => @state.queue().name_of(row.item) == name)
    else panic("no row has that name")
  steps = target - @state.selected
  @press(if steps > 0 { "j".repeat(steps) } else { "k".repeat(-steps) })
}

// Presses o, and returns the screen once the search is over.
pub fn Desk.propose(edit self) -> Text {
  _ = @press("o")
  @wait_for_search()
}

pub fn Desk.wait_for_search(edit self) -> Text {
  while @press("").contains("Searching") { @session.advance(view.search_interval) }
  @press("")
}

// Returns the queue as "sample(experiment experiment) …".
pub fn Desk.outline(self) -> Text {
  @state.queue().samples
    .map(sample => {
      "{sample.name}({sample.experiments.map(item => item.name).join(", ")})"
    })
    .join(" ")
}
