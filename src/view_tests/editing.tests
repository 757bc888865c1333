// Moving, pinning and deleting, and what the status line then says.
import ../testing/desk { Desk }
import ../testing/fixtures { DrawnNight, example_night, small_night }
import ../testing/keys { add_sample, delete_key, extend_name, set_selected, shift_down, shift_up }
import ../testing/reading { experiment_names, has_line }

test "a sample moves with its experiments, and the screen says how the setup changed" {
  var desk = Desk.new(small_night())
  expect has_line(desk.press(each("J", shift_down)), "Moved. Setup 1h38 → 1h50, left out still 1.")
  expect desk.outline() == "enzyme(HSQC, melt) polymer(proton, hot carbon)"
  expect desk.state.selected == 3
}

test "Shift with the up arrow, twice, rescues the example's kinase" {
  var desk = Desk.new(example_night())
  _ = desk.select("kinase")
  screen = desk.press(shift_up + shift_up)
  expect has_line(screen, "18:00 to 08:00: 13h35 used, 4h15 of it setup, 25m free 2 left out")
}

test "an experiment leaves its sample only by < or >" {
  var desk = Desk.new(small_night())
  _ = desk.press("jJJJ")
  expect desk.outline() == "polymer(hot carbon, proton) enzyme(HSQC, melt)"
  expect desk.press(">>").contains("Now under enzyme.")
  expect desk.outline() == "polymer(hot carbon) enzyme(proton, HSQC, melt)"
  _ = desk.press("jj<<K")
  expect desk.outline() == "polymer(melt, hot carbon) enzyme(proton, HSQC)"
}

test "reordering loses no experiment, and can all be undone" (
  drawn: DrawnNight,
  choices: List<u8>,
) {
  set_time_limit(120s)
  var desk = Desk.new(drawn.night())
  keys = ["j", "j", "k", "J", "K", "<", ">", "u"]
  _ = desk.press(choices.map(choice => keys[choice % 8]).join(""))
  expect experiment_names(desk.state.queue()) == experiment_names(drawn.night())
  _ = desk.press("u".repeat(choices.size))
  expect desk.state.queue() == drawn.night()
}

test "p pins or unpins the selected sample or experiment's sample, and can be undone" {
  row = each(3, 4, 5)
  var desk = Desk.new(small_night())
  screen = desk.press("{"j".repeat(row)}p")
  expect has_line(screen, "*enzyme Lindqvist 4..30 02:00 20:58-23:18")
  expect has_line(screen, "polymer Okafor 18:00-20:58") and screen.contains("p pin")
  expect desk.state.selected == row and desk.state.has_unsaved_changes
  expect not desk.press(each("p", "u")).contains("*") and desk.state.queue() == small_night()
}

test "a pin stays with its sample when that's edited or moved by hand" {
  var desk = Desk.new(small_night())
  expect desk.press("p" + extend_name(" 2") + "JjJ").contains("*polymer 2")
  expect desk.outline() == "enzyme(HSQC, melt) polymer 2(hot carbon, proton)"
  expect desk.state.queue().samples.map(sample => sample.is_pinned) == [false, true]
}

test "d deletes what's selected, and nothing else" {
  (row, left) = each(
    (0, "enzyme(HSQC, melt)"),
    (1, "polymer(hot carbon) enzyme(HSQC, melt)"),
    (2, "polymer(proton) enzyme(HSQC, melt)"),
    (3, "polymer(proton, hot carbon)"),
    (4, "polymer(proton, hot carbon) enzyme(melt)"),
  )
  var desk = Desk.new(small_night())
  _ = desk.press("{"j".repeat(row)}d")
  expect desk.outline() == left
}

test "the Delete key deletes too, and says how to undo that" {
  var desk = Desk.new(example_night())
  _ = desk.select("fluoroarene")
  screen = desk.press(delete_key)
  expect has_line(screen, "Deleted fluoroarene (u undoes). Setup 3h50 → 3h40, left out still 3.")
}

test "pinning, unpinning, adding and editing each say what was done" {
  figures = "Setup still 3h50, left out still 3."
  var desk = Desk.new(example_night())
  expect has_line(desk.press("p"), "Pinned polyolefin. {figures}")
  expect has_line(desk.press("p"), "Unpinned polyolefin. {figures}")
  expect has_line(desk.press(add_sample("new")), "Added. {figures}")
  expect has_line(desk.press(set_selected(:name, "newer")), "Changed. {figures}")
  expect has_line(desk.press("u"), "Undid editing newer. {figures}")
}
