// A Session runs the view with no terminal.
import ./night { Experiment, Night, Sample }
import ./nucleus { Nucleus }
import ./testing/desk { Desk }
import ./testing/fixtures {
  DrawnNight, at, drawn_name, example_night, experiment, ice_night, small_night, trial_evening,
}
import ./testing/keys {
  add_experiment, add_sample, clear, ctrl_c, ctrl_z, end_key, enter, escape, every_key,
  set_instrument, tab,
}
import ./testing/reading { has_line, sorted_marks }
import ./units { Minutes }

test "any keys work on a screen of any size" (
  drawn: DrawnNight,
  size: (u8, u8),
  choices: List<u8>,
) {
  set_time_limit(120s)
  var desk = Desk.new(drawn.night())
  desk.session.resize((Int(size.0), Int(size.1) / 4))
  keys: List<Text> = [
    "j",
    "k",
    "J",
    "K",
    "<",
    ">",
    "d",
    "u",
    "r",
    "s",
    "e",
    "i",
    enter,
    tab,
    "5",
    escape,
    add_sample("a", group: "b"),
    add_experiment("a"),
    end_key,
    clear,
    "p",
    "o",
    "U",
  ]
  for choice in choices.first_items(40) {
    _ = desk.press(keys[choice % keys.size])
    expect desk.state.selected < desk.state.board.rows.size or desk.state.selected == 0
  }

  expect Night.from_json(desk.state.queue().to_json()) == desk.state.queue()
}

test "all the keys are in the hints at 80 columns" {
  var desk = Desk.new(small_night())
  screen = desk.press("")
  expect has_line(screen, "s add sample e add experiment Enter edit d delete p pin i instrument")
  expect has_line(screen, "K J move < > to next sample o better order u undo r run sheet q quit")
}

test "the example's proposal is accepted as one change, and the same sample stays selected" {
  var desk = Desk.new(example_night())
  screen = desk.propose()
  expect screen.starts_with("Better order: left out 3 → 2, setup 3h50 → 3h40.")
  expect has_line(screen, "carbon polyolefin Okafor it wouldn't end by morning")
  expect desk.state.queue() == example_night() and not desk.state.has_unsaved_changes

  expect desk.press(enter).contains("14h00 used, 3h40 of it setup, 0m free")
  expect desk.outline()
    == "Pd catalyst(phosphorus, cold phosphorus, cold proton) kinase(HSQC, melt) "
      + "fluoroarene(fluorine) alkaloid(carbon, COSY, NOESY) polyolefin(proton, carbon)"
  expect desk.state.selected_item() == :sample(4) and desk.state.form is none
  expect has_line(desk.propose(), "No better order found.")
  _ = desk.press("u")
  expect desk.state.queue() == example_night() and desk.state.selected == 0
  expect has_line(desk.press("u"), "There's nothing to undo.")
}

test "whichever row is selected stays selected when a proposal is accepted" {
  var desk = Desk.new(example_night())
  _ = desk.press("j".repeat(each(0..16)))
  before = desk.selected_names()
  _ = desk.propose()
  _ = desk.press(enter)
  expect desk.state.queue() != example_night() and desk.selected_names() == before
}

fn Desk.selected_names(self) -> Text? {
  item = try @state.selected_item()
  "{@state.queue().samples[item.sample_position()].name}: {@state.queue().name_of(item)}"
}

test "on a proposal's page, no key but Enter changes the queue, and only Esc and q leave" {
  keys = every_key().filter(key => not [enter, "\n", ctrl_c, escape, "q"].has(key))
  var desk = Desk.new(example_night())
  _ = desk.press("J")
  before = copy desk.state.queue()
  _ = desk.propose()
  key = keys[each(0..keys.size)]
  expect desk.press(key).contains("Enter accept") and desk.state.queue() == before
  if key == ctrl_z { return }  // Ctrl-Z suspends a Session, which then takes no more keys.
  expect desk.press(escape).contains("├ HSQC") and desk.state.queue() == before
  _ = desk.press("u")
  expect desk.state.queue() == example_night()
}

test "q drops a proposal, and then warns as usual" {
  (keys, warning) = each(
    (add_sample("new") + "d", "Deleted new. u undoes, q quits."),
    (add_sample("new") + "u", "Undid adding new. U brings it back, q quits."),
  )
  var desk = Desk.new(example_night())
  _ = desk.press(keys)
  expect desk.propose().starts_with("Better order")
  expect has_line(desk.press("q"), warning) and not desk.session.has_quit()
  _ = desk.press(enter)
  expect desk.state.queue() == example_night()
}

test "a pinned sample keeps its place in the example" {
  var desk = Desk.new(example_night())
  _ = desk.press("p")
  screen = desk.propose()
  expect screen.starts_with("Better order: left out 3 → 2, setup 3h50 → 3h57.")
  expect has_line(screen, "HSQC kinase Lindqvist") and has_line(screen, "NOESY alkaloid Moreau")
  expect has_line(screen, "carbon alkaloid Moreau it wouldn't end by morning")
  expect desk.press(enter).contains("*polyolefin")
  expect desk.outline()
    == "polyolefin(proton, carbon) kinase(HSQC, melt) "
      + "Pd catalyst(phosphorus, cold phosphorus, cold proton) alkaloid(COSY, carbon, NOESY) "
      + "fluoroarene(fluorine)"
}

// Its only experiment has the same name.
fn lone_sample(name: Str, group: Str, minutes: Minutes, nucleus: Nucleus = "1H") -> Sample {
  Sample { name, group, experiments: [experiment(name, minutes, nucleus)] }
}

test "a sample that spoils is rescued, but not if a pinned one then wouldn't run" {
  c = Sample { ..lone_sample("c", "C", 300), spoils_at: at(0) }
  var desk = Desk.new(Night { samples: [lone_sample("a", "A", 60), lone_sample("b", "B", 600), c] })
  expect desk.propose().contains("left out still 1, setup still 8m")
  _ = desk.press(enter)
  expect desk.outline() == "c(c) a(a) b(b)"
  _ = desk.press("ujjp")
  expect has_line(desk.propose(), "No better order found.")
}

test "an order isn't better if the morning temperature takes back what it saves" {
  a = Sample { name: "a", group: "A", experiments: [experiment("a", 60, "1H", 60)] }
  b = Sample { name: "b", group: "B", experiments: [experiment("b", 60, "1H", 40)] }
  var desk = Desk.new(Night { samples: [a, b] })
  expect desk.propose().contains("left out still 0, setup 56m → 46m")
  (key, order) = each((enter, "b(b) a(a)"), (escape, "a(a) b(b)"))
  _ = desk.press(key)
  expect desk.outline() == order
    and desk.press(set_instrument(:morning, "25")).contains("1h14 of it setup")
  expect has_line(desk.propose(), "No better order found.")
}

test "the example's proposal leaves time for the morning temperature" {
  var desk = Desk.new(example_night())
  _ = desk.press(set_instrument(:morning, "25"))
  expect desk.propose().starts_with("Better order: left out 3 → 2, setup 3h50 → 3h47.")
  expect desk.press(enter).contains("13h07 used, 3h47 of it setup, 53m free")
  expect desk.outline()
    == "Pd catalyst(phosphorus, cold phosphorus, cold proton) kinase(HSQC, melt) "
      + "polyolefin(carbon, proton) alkaloid(COSY, carbon, NOESY) fluoroarene(fluorine)"
}

test "an experiment stays after the heat that it follows, and empty lists are omitted" {
  experiments: List<Experiment> = [
    experiment("a", 10),
    experiment("b", 10, "13C"),
    experiment("c", 10),
    experiment("d", 10, "13C", 60),
    experiment("e", 10, "13C"),
  ]
  var desk = Desk.new(Night { samples: [Sample { name: "s", group: "g", experiments }] })
  screen = desk.propose()
  expect screen.contains("left out still 0, setup 1h18 → 1h06")
  expect not screen.contains("Now runs") and not screen.contains("No longer runs")
  _ = desk.press(enter)
  expect desk.outline() == "s(a, c, b, d, e)"
}

test "a group with no time gets some, even if more is then left out" {
  x = Sample { name: "x", group: "A", experiments: ["x1", "x2", "x3"].map(n => experiment(n, 270)) }
  y = Sample { name: "y", group: "B", experiments: [experiment("y1", 540)] }
  var desk = Desk.new(Night { samples: [x, y] })
  screen = desk.propose()
  expect screen.contains("left out 1 → 2, setup 4m → 8m") and has_line(screen, "y1 y B")
  expect ["x2", "x3"].all(name => has_line(screen, "{name} x A it wouldn't end by morning"))
  expect has_line(screen, "A 814 → 274") and has_line(screen, "B 0 → 544")
  _ = desk.press(enter)
  expect desk.outline() == "y(y1) x(x1, x2, x3)"
}

test "thirty samples on two nuclei by turns are put in two blocks" {
  samples =
    List.filled_by(30, i => lone_sample("s{i}", "g", 10, if i % 2 == 0 { "1H" } else { "13C" }))
  var desk = Desk.new(Night { samples })
  expect desk.propose().contains("left out still 0, setup 4h54 → 2h06")
  _ = desk.press(enter)
  expect desk.state.queue().samples[..15].all(sample => sample.experiments[0].nucleus == "1H")
}

// Nothing spoils only if the first three run in reverse.
fn three_that_spoil(short_samples: Size) -> Night {
  samples: List<Sample> = [
    Sample { ..lone_sample("a", "g", 120), spoils_at: at(1) },
    Sample { ..lone_sample("b", "g", 180), spoils_at: at(0) },
    Sample { ..lone_sample("c", "g", 60), spoils_at: at(22) },
  ]
  Night { samples: samples + List.filled_by(short_samples, i => lone_sample("s{i}", "g", 10)) }
}

test "among nine samples, two are swapped to save one, and it says that not every order was tried" {
  var desk = Desk.new(three_that_spoil(6))
  screen = desk.propose()
  expect screen.starts_with("Better order: left out 1 → 0, setup 32m → 36m.")
  expect screen.lines()[1].starts_with("Not every order was tried.")
  expect desk.press(enter).contains("7h36 used, 36m of it setup, 6h24 free")
  expect has_line(desk.propose(), "No better order found. Not every order was tried.")
}

test "among eight samples, every order is tried" {
  set_time_limit(120s)
  var desk = Desk.new(three_that_spoil(5))
  expect not desk.propose().contains("Not every order")
  _ = desk.press(enter)
  expect desk.outline() == "c(c) b(b) a(a) s0(s0) s1(s1) s2(s2) s3(s3) s4(s4)"
  expect has_line(desk.propose(), "No better order found.")
}

test "61 samples are too many to order, and 60 aren't" {
  var desk = Desk.new(Night { samples: List.filled_by(61, i => lone_sample("s{i}", "g", 10)) })
  expect has_line(desk.propose(), "Too many to order: the limit is 60 samples and 200 experiments.")
  _ = desk.press("d")
  expect has_line(desk.propose(), "No better order found. Not every order was tried.")
}

test "a queue with nothing to reorder has no better order" {
  var desk =
    Desk.new(each(Night {}, ice_night(20), Night { samples: [Sample { name: "s", group: "g" }] }))
  expect has_line(desk.propose(), "No better order found.") and not desk.state.has_unsaved_changes
}

test "at 80 columns or more, a proposal's page is wrapped and loses nothing" (
  names: (List<u8>, List<u8>, List<u8>),
  extra_columns: u8,
) {
  set_time_limit(120s)
  var queue = example_night()
  queue.samples[0].name = drawn_name(names.0)
  queue.samples[0].group = drawn_name(names.1)
  for edit item in queue.samples[0].experiments { item.name = drawn_name(names.2) }
  var desk = Desk.new(queue)
  desk.session.resize((3000, 30))
  unwrapped = desk.propose()
  desk.session.resize((80 + extra_columns / 4, 600))
  expect sorted_marks(desk.press("").cut_text("─").0) == sorted_marks(unwrapped.cut_text("─").0)
}

test "a long proposal scrolls to its end" {
  var queue = example_night()
  queue.samples[0].experiments[0].name = "{"long ".repeat(200)}finish"
  var desk = Desk.new(queue)
  expect not desk.propose().contains("finish")
  screen = desk.press(end_key)
  expect screen.contains("finish") and not screen.contains("…")
}

test "no key changes the queue during a search, or what the search finds" {
  set_time_limit(120s)
  queue = trial_evening(1, 30, 80)
  var busy = Desk.new(queue), quiet = Desk.new(queue)
  _ = busy.press("J")
  _ = quiet.press("J")
  _ = busy.press("o")
  for key in every_key().filter(key => not [ctrl_c, ctrl_z, escape, "q"].has(key)) {
    expect busy.press(key).contains("Searching for a better order.")
    expect busy.state.queue() == quiet.state.queue() and busy.state.form is none
  }

  expect busy.wait_for_search() == quiet.propose()
}

test "Esc stops a search for good, and q does so before it warns" {
  var desk = Desk.new(trial_evening(1, 30, 80))
  _ = desk.press("jd")
  before = copy desk.state.queue()
  expect has_line(desk.press("o"), "Esc stop q quit")
  key = each(escape, "q")
  screen = desk.press(key)
  expect screen.contains("o better order") and screen.contains("q quits.") == (key == "q")
  desk.session.advance(10s)
  expect desk.press("") == screen and desk.session.next_timeout() is none
  expect desk.state.queue() == before and not desk.session.has_quit()
}
