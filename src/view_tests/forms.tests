// Typing into the forms for a sample, an experiment and the instrument.
import ../night { Instrument, Night, Range, Sample }
import ../testing/desk { Desk }
import ../testing/fixtures { at, example_night, small_night }
import ../testing/keys {
  add_experiment, add_sample, clear, delete_key, down, enter, escape, set_instrument, set_selected,
  shift_up, tab, type_in,
}
import ../testing/reading { has_line }

test "a night can be typed in from nothing" {
  var desk = Desk.new(Night {})
  expect desk.press("e").contains("An experiment needs a sample.")
  _ = desk.press(add_sample("polymer", group: "Okafor"))
  _ = desk.press(add_experiment("proton", length: "10"))
  carbon = type_in([(:name, "hot carbon"), (:length, "2h"), (:nucleus, "c"), (:temperature, "80")])
  _ = desk.press("e" + carbon + enter)
  enzyme = type_in([
    (:name, " enzyme "),
    (:group, "Lindqvist"),
    (:lowest, "4"),
    (:highest, "30"),
    (:spoils_at, "2:00"),
  ])
  _ = desk.press("s" + enzyme + enter)
  hsqc = type_in([(:name, "HSQC"), (:length, "1h30"), (:nucleus, "n15"), (:temperature, "20")])
  _ = desk.press("e" + hsqc + enter)

  // The down arrow also goes to the next field.
  melt = type_in([(:name, "melt"), (:length, "30"), (:temperature, "45")])
  _ = desk.press("e" + melt.replace(tab, down) + enter)
  expect desk.state.queue() == small_night()
}

test "a new experiment's empty nucleus and temperature are those that the instrument starts with" {
  var desk = Desk.new(Night {
    instrument: Instrument { nucleus: "19F", temperature: 40 },
    samples: [Sample { name: "s", group: "g" }],
  })

  expect has_line(desk.press(""), "Runs 0 of 0 experiments, in 0m.")
  expect has_line(desk.press(add_experiment("x", length: "10")), "└ x 19F 40 +4m 10m 18:00-18:14")
  expect has_line(desk.select("s"), "Runs 1 of 1 experiment, in 14m.")
  expect has_line(desk.press(add_experiment("y", length: "10") + "kj"), "After x: no setup.")
}

test "editing a sample keeps its experiments, and a blank limit is none" {
  var desk = Desk.new(small_night())
  expect desk.press("jjj" + set_selected(:highest, "")).contains("left out 1 → 0.")
  expect desk.outline() == "polymer(proton, hot carbon) enzyme(HSQC, melt)"
}

test "a sample's form says which times are today, whether or not one is typed" {
  var desk = Desk.new(small_night())
  screen = desk.press(each("s", "jjj" + enter))
  expect screen.contains("12:00 to 23:59 means today.")
  expect screen.contains("Leave the time empty if the sample lasts the night.")
}

test "each of the instrument's settings can be changed" {
  var desk = Desk.new(small_night())
  typed = type_in([
    (:start, clear + "19:30"),
    (:end, clear + "7:00"),
    (:first_nucleus, clear + "f"),
    (:first_temperature, clear + "22"),
    (:morning, clear + "28"),
    (:lowest_loading, clear + "-10"),
    (:highest_loading, clear + "50"),
    (:loading, clear + "3"),
    (:tuning, clear + "7"),
    (:rate, clear + "5"),
    (:settling, clear + "0"),
  ])
  screen = desk.press("i" + typed + enter)
  expect screen.contains("19:30 to 07:00")
    and desk.state.queue().instrument == Instrument {
      start: at(19, 30),
      end: at(7),
      nucleus: "19F",
      temperature: 22,
      morning_temperature: 28,
      loading_range: Range { low: -10, high: 50 },
      load_minutes: 3,
      tune_minutes: 7,
      degrees_per_minute: 5,
      settle_minutes: 0,
    }
}

test "the morning temperature starts empty, and can be set, cleared and undone" {
  degrees = each(-273, 0, 999)
  var desk = Desk.new(each(Night {}, example_night()))
  expect desk.press("i").contains("Morning °C wherever the night leaves it")
  _ = desk.press(escape)
  _ = desk.press(set_instrument(:morning, "{degrees}"))
  expect desk.state.queue().instrument.morning_temperature == degrees
  _ = desk.press(set_instrument(:morning, each("", " ")))
  expect desk.state.queue().instrument.morning_temperature is none
  expect desk.press("ui").contains("Morning °C {degrees} ")
}

test "a wrong field is named, and gets the cursor" {
  bad_morning = "Morning °C: must be a whole number from -273 to 999."
  (keys, field, message) = each(
    ("s" + type_in([(:group, "g")]), "name", "Name: can't be blank."),
    ("s" + type_in([(:name, "a")]), "group", "Research group: can't be blank."),
    (
      "s" + type_in([(:name, "a"), (:group, "g"), (:lowest, "cold")]) + tab,
      "lowest",
      "Lowest °C: must be a whole number",
    ),
    (
      "s" + type_in([(:name, "a"), (:group, "g"), (:lowest, "5"), (:highest, "4")]) + tab,
      "highest",
      "Highest °C: can't be below 5.",
    ),
    (
      "s" + type_in([(:name, "a"), (:group, "g"), (:spoils_at, "2am")]),
      "spoils_at",
      "Spoils at: must be a 24-hour time",
    ),
    (
      "e" + type_in([(:name, "a"), (:length, "0")]) + tab,
      "length",
      "Takes: must be from 1 minute to 24h",
    ),
    (
      "e" + type_in([(:name, "a"), (:length, "5"), (:nucleus, "31C")]) + tab,
      "nucleus",
      "Nucleus: must be one such as",
    ),
    (
      "i" + type_in([(:end, clear + "13:00")]),
      "end",
      "Night ends: must be after 18:00, and before noon.",
    ),
    ("i" + type_in([(:morning, "warm")]) + tab, "morning", bad_morning),
    ("i" + type_in([(:morning, "1000")]) + tab, "morning", bad_morning),
    (
      "i" + type_in([(:lowest_loading, clear + "61")]),
      "highest_loading",
      "Loads up to °C: can't be below 61.",
    ),
    (
      "i" + type_in([(:rate, clear + "0")]),
      "rate",
      "Degrees a minute: must be a whole number from 1",
    ),
    (
      "i" + type_in([(:settling, clear + "25h")]),
      "settling",
      "Settling takes: must be from 0 to 24h.",
    ),
  )
  var desk = Desk.new(small_night())
  expect desk.press(keys + enter).contains(message) and desk.session.focused_name() == field
  expect desk.state.queue() == small_night()
}

test "a form that's canceled or left as it was changes nothing" {
  var desk = Desk.new(small_night())
  _ = desk.press("j".repeat(each(0..6)))
  _ = desk.press(each(enter + enter, "i" + enter, enter + "qd" + escape))
  expect desk.state.form is none and not desk.state.has_unsaved_changes
  expect not desk.session.has_quit()
}

// A form remembers its item by position, so it would edit the wrong one after a move or an undo.
test "while a form is open, no key changes the queue behind it" {
  var desk = Desk.new(small_night())
  _ = desk.press("J")
  before = copy desk.state.queue()
  _ = desk.press(each(enter, "j" + enter, "s", "e", "i"))
  _ = desk.press(each("u", "d", "K", "<", delete_key, shift_up))
  expect desk.state.form is not none and desk.state.queue() == before
}
