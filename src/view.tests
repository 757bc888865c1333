// A Session runs the view with no terminal.
import ./fixtures { small_night }

test "the screen lists the samples" {
  var state = App.new(small_night()), session = ui.Session.new((80, 24))
  frame = session.render((edit provider) => with ui.View = edit provider { show(edit state) })
  expect frame.text().contains("polymer") and frame.text().contains("enzyme")
}
