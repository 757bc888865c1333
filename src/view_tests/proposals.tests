// The keys and the screen during a search, and on a proposal's page.
import ../testing/desk { Desk }
import ../testing/fixtures { drawn_name, example_night, trial_evening }
import ../testing/keys { add_sample, ctrl_c, ctrl_z, end_key, enter, escape, every_key }
import ../testing/reading { has_line, sorted_marks }

fn Desk.selected_names(self) -> Text? {
  item = try @state.selected_item()
  "{@state.queue().samples[item.sample_position()].name}: {@state.queue().name_of(item)}"
}

test "the example's proposal is accepted as one change, and the same sample stays selected" {
  var desk = Desk.new(example_night())
  screen = desk.propose()
  expect screen.starts_with("Better order: left out 3 → 2, setup 3h50 → 3h40.")
  expect has_line(screen, "carbon polyolefin Okafor it wouldn't end by morning")
  expect desk.state.queue() == example_night() and not desk.state.has_unsaved_changes

  expect desk.press(enter).contains("14h00 used, 3h40 of it setup, 0m free")
  expect desk.outline()
    == "Pd catalyst(phosphorus, cold phosphorus, cold proton) kinase(HSQC, melt) "
      + "fluoroarene(fluorine) alkaloid(carbon, COSY, NOESY) polyolefin(proton, carbon)"
  expect desk.state.selected_item() == :sample(4) and desk.state.form is none
  expect has_line(desk.propose(), "No better order found.")
  _ = desk.press("u")
  expect desk.state.queue() == example_night() and desk.state.selected == 0
  expect has_line(desk.press("u"), "There's nothing to undo.")
}

test "whichever row is selected stays selected when a proposal is accepted" {
  var desk = Desk.new(example_night())
  _ = desk.press("j".repeat(each(0..16)))
  before = desk.selected_names()
  _ = desk.propose()
  _ = desk.press(enter)
  expect desk.state.queue() != example_night() and desk.selected_names() == before
}

test "on a proposal's page, no key but Enter changes the queue, and only Esc and q leave" {
  keys = every_key().filter(key => not [enter, "\n", ctrl_c, escape, "q"].has(key))
  var desk = Desk.new(example_night())
  _ = desk.press("J")
  before = copy desk.state.queue()
  _ = desk.propose()
  key = keys[each(0..keys.size)]
  expect desk.press(key).contains("Enter accept") and desk.state.queue() == before
  if key == ctrl_z { return }  // Ctrl-Z suspends a Session, which then takes no more keys.
  expect desk.press(escape).contains("├ HSQC") and desk.state.queue() == before
  _ = desk.press("u")
  expect desk.state.queue() == example_night()
}

test "q drops a proposal, and then warns as usual" {
  (keys, warning) = each(
    (add_sample("new") + "d", "Deleted new. u undoes, q quits."),
    (add_sample("new") + "u", "Undid adding new. U brings it back, q quits."),
  )
  var desk = Desk.new(example_night())
  _ = desk.press(keys)
  expect desk.propose().starts_with("Better order")
  expect has_line(desk.press("q"), warning) and not desk.session.has_quit()
  _ = desk.press(enter)
  expect desk.state.queue() == example_night()
}

test "at 80 columns or more, a proposal's page is wrapped and loses nothing" (
  names: (List<u8>, List<u8>, List<u8>),
  extra_columns: u8,
) {
  set_time_limit(120s)
  var queue = example_night()
  queue.samples[0].name = drawn_name(names.0)
  queue.samples[0].group = drawn_name(names.1)
  for edit item in queue.samples[0].experiments { item.name = drawn_name(names.2) }
  var desk = Desk.new(queue)
  desk.session.resize((3000, 30))
  unwrapped = desk.propose()
  desk.session.resize((80 + extra_columns / 4, 600))
  expect sorted_marks(desk.press("").cut_text("─").0) == sorted_marks(unwrapped.cut_text("─").0)
}

test "a long proposal scrolls to its end" {
  var queue = example_night()
  queue.samples[0].experiments[0].name = "{"long ".repeat(200)}finish"
  var desk = Desk.new(queue)
  expect not desk.propose().contains("finish")
  screen = desk.press(end_key)
  expect screen.contains("finish") and not screen.contains("…")
}

test "no key changes the queue during a search, or what the search finds" {
  set_time_limit(120s)
  queue = trial_evening(1, 30, 80)
  var busy = Desk.new(queue), quiet = Desk.new(queue)
  _ = busy.press("J")
  _ = quiet.press("J")
  _ = busy.press("o")
  for key in every_key().filter(key => not [ctrl_c, ctrl_z, escape, "q"].has(key)) {
    expect busy.press(key).contains("Searching for a better order.")
    expect busy.state.queue() == quiet.state.queue() and busy.state.form is none
  }

  expect busy.wait_for_search() == quiet.propose()
}

test "Esc stops a search for good, and q does so before it warns" {
  var desk = Desk.new(trial_evening(1, 30, 80))
  _ = desk.press("jd")
  before = copy desk.state.queue()
  expect has_line(desk.press("o"), "Esc stop q quit")
  key = each(escape, "q")
  screen = desk.press(key)
  expect screen.contains("o better order") and screen.contains("q quits.") == (key == "q")
  desk.session.advance(10s)
  expect desk.press("") == screen and desk.session.next_timeout() is none
  expect desk.state.queue() == before and not desk.session.has_quit()
}
