// A Session runs the view with no terminal.
import ./fixtures { small_night }
import ./night { Night }

const down = "\x1b[B"
const escape = "\x1b"

type Desk { state: App, session: ui.Session }

fn Desk.new(take queue: Night) -> Desk {
  Desk { state: App.new(queue), session: ui.Session.new((80, 24)) }
}

// Types the keys, and returns the text on the screen.
fn Desk.press(edit self, keys: Str) -> Text {
  @session.send_keys(keys)
  @session.render((edit provider) => with ui.View = edit provider { show(edit @state) }).text()
}

// Whether a line of the screen is these words, however they're spaced.
fn has_line(screen: Str, words: Str) -> Bool {
  screen.lines().any(line => line.words().list().join(" ") == words)
}

test "experiments are nested under their samples, with their setup and times" {
  var desk = Desk.new(small_night())
  screen = desk.press("")
  expect has_line(screen, "18:00 to 08:00: 5h18 used, 1h38 of it setup, 8h42 free 1 left out")
  expect has_line(screen, "enzyme Lindqvist 4..30 02:00 20:58-23:18")
  expect has_line(screen, "├ HSQC 15N 20 +50m 1h30 20:58-23:18")
  expect has_line(screen, "└ melt 1H 45 30m too hot")
}

test "the selected row is explained" {
  var desk = Desk.new(small_night())
  expect has_line(desk.press(""), "Runs 2 of 2 experiments, in 2h58.")
  expect has_line(desk.press(down), "First of the night: 4m to load.")
  expect has_line(
    desk.press(down.repeat(3)),
    "After hot carbon: 40m from 80 to 20 °C, 4m to load, 6m to tune.",
  )
  expect has_line(desk.press(down), "Left out: too hot for the sample.")
}

test "r shows the run sheet, and goes back" {
  var desk = Desk.new(small_night())
  expect has_line(desk.press("r"), "21:38 4m Load enzyme at 20 °C Lindqvist")
  expect desk.press(each("r", escape)).contains("├ HSQC")
}
