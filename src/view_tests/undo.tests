// Undoing and redoing. quitting.tests has what q then says.
import ../testing/desk { Desk }
import ../testing/diary { Action, Work, desk_after }
import ../testing/fixtures { example_night, small_night }
import ../testing/keys { add_experiment, add_sample, enter }
import ../testing/reading { has_line }

test "a deletion can be undone" {
  var desk = Desk.new(small_night())
  _ = desk.press("jjjjjjjd")
  expect desk.outline() == "polymer(proton, hot carbon) enzyme(HSQC)" and desk.state.selected == 4
  _ = desk.press("kkkkkkddd")
  expect desk.outline() == ""
  expect has_line(desk.press("uuuu"), "There's nothing to undo.")
  expect desk.state.queue() == small_night() and desk.state.selected == 5
}

test "two undone additions are both brought back" {
  var desk = Desk.new(example_night())
  _ = desk.press(add_sample("new") + add_experiment("x"))
  added = copy desk.state.queue()
  expect has_line(desk.press("uuq"), "Undid adding new and 1 more. U brings it back, q quits.")
  screen = desk.press("UU")
  expect desk.state.queue() == added
  expect desk.press("U") == screen and desk.state.queue() == added
}

test "each kind of change is named when it's undone and redone" {
  var (desk, diary) = desk_after([each(Work.pin, :select)], [:work(each(Work.all))])
  for action in [Action.undo, :undo, :redo, :redo] { diary.act(edit desk, action) }
}

test "any other change ends redoing, so U can't replace later work" {
  var desk = Desk.new(small_night())
  _ = desk.press("J" + add_sample("new") + "u" + each("K", "d", "uJ", "U"))
  later = copy desk.state.queue()
  _ = desk.press("U")
  expect desk.state.queue() == later
}

test "what changes nothing doesn't end redoing, and U selects the row that u was pressed on" {
  var desk = Desk.new(example_night())
  _ = desk.press("p")
  _ = desk.select("kinase")
  _ = desk.press("u")
  expect desk.state.selected_item() == :sample(0)

  _ = desk.press(enter + enter + "K")
  screen = desk.press("U")
  expect has_line(screen, "Redid pinning polyolefin. Setup still 3h50, left out still 3.")
  expect desk.state.selected_item() == :sample(2)
  expect desk.press("U") == screen
}

test "whatever is undone can be redone, and q doesn't lose it without a warning" (
  work: List<Work>,
  actions: List<Action>,
) {
  set_time_limit(120s)
  var (desk, diary) = desk_after(work, actions)
  (queue, in_effect) = (copy desk.state.queue(), diary.in_effect)
  for _ in 0..in_effect { diary.act(edit desk, :undo) }
  for _ in 0..in_effect { diary.act(edit desk, :redo) }
  expect desk.state.queue() == queue

  loses_work = diary.changes[..in_effect].any(made => made.is_deletion())
    or diary.changes[in_effect..].any(made => not made.is_deletion())
  _ = desk.press("q")
  expect desk.session.has_quit() != loses_work
}
