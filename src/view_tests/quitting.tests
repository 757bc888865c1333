// The warnings at q, when deleted or undone work would be lost.
import ../testing/desk { Desk }
import ../testing/diary { Action, Work, desk_after }
import ../testing/fixtures { example_night, small_night }
import ../testing/keys { add_experiment, add_sample, ctrl_c, enter, every_key, set_selected }
import ../testing/reading { has_line, item_names }

test "one stray key and then q never loses a sample or an experiment" {
  set_time_limit(120s)
  earlier = each(
    "",
    "j",
    "r",
    "J",
    "j>",
    "d",
    "dq",
    "du",
    add_sample("new"),
    add_experiment("new"),
    "d" + add_sample("new"),
  )
  var desk = Desk.new(small_night())
  _ = desk.press(earlier)
  before = item_names(desk.state.queue())
  keys = every_key()
  _ = desk.press(keys[each(0..keys.size)])
  _ = desk.press("q")
  after = item_names(desk.state.queue())
  if before.all(name => after.has(name)) { return }

  // The screen has to stay, and offer a key that brings it back.
  expect not desk.session.has_quit()
  _ = desk.press(if desk.press("").contains("U brings it back") { "U" } else { "u" })
  expect item_names(desk.state.queue()) == before
}

test "q names the latest deletion that isn't undone, and counts the others" (
  work: List<Work>,
  actions: List<Action>,
) {
  set_time_limit(120s)
  var (desk, diary) = desk_after(work, actions)
  screen = desk.press(each("q", "rq"))
  in_effect = diary.changes[..diary.in_effect]
  deleted = in_effect.filter_map(made => made.words.strip_prefix("deleting "))
  expect screen.contains(". u undoes") != deleted.is_empty()
  if deleted.last() is some(latest) {
    more = if deleted.size == 1 { "" } else { " and {deleted.size - 1} more" }
    first = match in_effect.reversed().find_where(made => made.is_deletion())
        else panic("there's one") {
      0 => ""
      1 => " 1 later change first"
      count => " {count} later changes first"
    }

    expect has_line(screen, "Deleted {latest}{more}. u undoes{first}, q quits.")
    _ = desk.press("q")
    expect desk.session.has_quit()
  }
}

test "q warns after an addition is undone, and U brings it back" {
  var desk = Desk.new(small_night())
  _ = desk.press(each(add_sample("new"), add_experiment("new")))
  added = copy desk.state.queue()
  expect has_line(desk.press("uq"), "Undid adding new. U brings it back, q quits.")
  expect not desk.session.has_quit()
  _ = desk.press("Uq")
  expect desk.state.queue() == added and desk.session.has_quit()
}

test "q warns after an edit is undone, and U brings it back" {
  var desk = Desk.new(example_night())
  _ = desk.press(set_selected(:highest, "50"))
  expect has_line(desk.press("u"), "Undid editing polyolefin. Setup 2h40 → 3h50, left out still 3.")
  expect has_line(desk.press("q"), "Undid editing polyolefin. U brings it back, q quits.")
  expect has_line(desk.press("U"), "Redid editing polyolefin. Setup 3h50 → 2h40, left out still 3.")
  _ = desk.press("q")
  expect desk.session.has_quit() and desk.state.queue().samples[0].allowed.high == 50
}

test "q warns after an accepted order is undone, and U brings it back" {
  var desk = Desk.new(example_night())
  _ = desk.propose()
  _ = desk.press(enter)
  accepted = copy desk.state.queue()
  expect has_line(desk.press("uq"), "Undid reordering. U brings it back, q quits.")
  expect desk.press("U").contains("Redid reordering.") and desk.state.queue() == accepted
}

test "q doesn't warn once another change has ended redoing, or if U would only delete" {
  var desk = Desk.new(example_night())
  _ = desk.press(each(add_sample("new") + add_experiment("x") + "uupU", "{"j".repeat(14)}du"))
  expect item_names(desk.state.queue()) == item_names(example_night())
  _ = desk.press("q")
  expect desk.session.has_quit()
}

test "an undone addition doesn't hide the warning of a deletion" {
  var desk = Desk.new(small_night())
  screen = desk.press("d" + add_sample("new") + "uq")
  expect has_line(screen, "Undid adding new. U brings it back, q quits.")
  expect has_line(screen, "Deleted polymer. u undoes, q quits.")
}

test "the warnings say how many other changes come before the one that they name" {
  var desk = Desk.new(example_night())
  warning = "Deleted fluoroarene. u undoes 1 later change first, q quits."
  _ = desk.select("fluoroarene")
  _ = desk.press("d")
  _ = desk.select("polyolefin")
  expect has_line(desk.press(set_selected(:highest, "50") + "q"), warning)
  expect desk.press("u").contains("Undid editing polyolefin. Setup ")
  expect desk.press("u").contains("Undid deleting fluoroarene. Setup ")
  expect has_line(
    desk.press("q"),
    "Undid editing polyolefin. U redoes 1 other change first, q quits.",
  )
  expect has_line(desk.press("UUq"), warning)
}

test "a warning counts the rest of its own kind apart from what comes first" {
  (keys, warning) = each(
    ("dpdpJq", "Deleted Pd catalyst and 1 more. u undoes 2 later changes first, q quits."),
    ("ddpdJuuuuuq", "Undid pinning kinase and 1 more. U redoes 2 other changes first, q quits."),
  )
  var desk = Desk.new(example_night())
  expect has_line(desk.press(keys), warning)
}

test "doing what a warning says brings back the change that it names" {
  set_time_limit(120s)
  var work = List<Work>()
  for _ in 0..4 { work.push(each(Work.delete, :rename, :add_sample)) }
  var (desk, _) = desk_after(work, List.filled(each(0..5), Action.undo))
  (opening, key, outcome) = each(("Deleted ", "u", "Undid deleting"), ("Undid ", "U", "Redid"))
  screen = desk.press("q")
  if desk.session.has_quit() { return }
  warning = screen.lines().first_where(line => line.starts_with(opening)) else return
  (named, some(advice)) = warning.trim_prefix(opening).cut('.') else panic("there's no advice")
  others_first = advice.words().filter_map(word => word.to_int()).sum()
  expect desk.press(key.repeat(others_first + 1)).contains("{outcome} {named.cut_text(" and ").0}.")
}

test "after a warning, any key but q does its usual job, and the next q warns again" {
  keys = every_key().filter(key => key != "q" and key != ctrl_c)
  key = keys[each(0..keys.size)]
  var warned = Desk.new(small_night()), usual = Desk.new(small_night())
  _ = warned.press("jddq")
  _ = usual.press("jdd")
  expect warned.press(key) == usual.press(key)
  expect warned.press("q") == usual.press("q") and not warned.session.has_quit()
}

test "a long name doesn't push the keys out of the warning" {
  var queue = small_night()
  queue.samples[0].name = "long ".repeat(20)
  var desk = Desk.new(queue)
  expect desk.press("dq").contains("u undoes, q quits.")
}
