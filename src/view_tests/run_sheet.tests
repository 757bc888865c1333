// The run sheet on the screen. sheet.tests has what it says.
import ../night { Night, Range, Sample }
import ../schedule { Plan }
import ../sheet
import ../testing/desk { Desk }
import ../testing/fixtures { drawn_name, experiment, small_night }
import ../testing/keys { end_key, escape }
import ../testing/reading { has_line, sorted_marks }

test "r shows the run sheet, and goes back" {
  var desk = Desk.new(small_night())
  expect has_line(desk.press("r"), "21:38 4m Load enzyme at 20 °C Lindqvist")
  expect desk.press(each("r", escape)).contains("├ HSQC")
}

test "a long name hides neither who pays nor why something is left out" {
  ubiquitin = Sample {
    name: "ubiquitin K48R mutant in phosphate buffer",
    group: "Lindqvist",
    allowed: Range { low: 4, high: 30 },
    experiments: [
      experiment("TROSY-HSQC with water flip-back", 120, "15N", 20),
      experiment("thermal melt, last point", 30, "1H", 45),
    ],
  }

  var desk = Desk.new(Night { samples: [ubiquitin] })
  screen = desk.press("r")
  for step in ["Load", "Cool", "Tune", "Measure "] {
    expect screen.lines().any(line => line.contains(step) and line.ends_with(" Lindqvist"))
  }

  expect "too hot for the sample".words().all(word => screen.contains(word))
  expect not screen.contains("…")
}

test "at 80 columns or more, the screen has all that the printed sheet says" (
  names: (List<u8>, List<u8>, List<u8>),
  extra_columns: (u8, u8),
) {
  set_time_limit(120s)
  var queue = small_night()
  queue.samples[1].name = drawn_name(names.0)
  queue.samples[1].group = drawn_name(names.1)
  for edit item in queue.samples[1].experiments { item.name = drawn_name(names.2) }
  printed = sheet.to_text(Plan.new(queue))
  var desk = Desk.new(queue)
  _ = desk.press("r")

  // The terminal is resized while the sheet is open, and is tall enough for all of it.
  for extra in [extra_columns.0, extra_columns.1] {
    desk.session.resize((80 + extra / 4, 600))
    (shown, _) = desk.press("").cut_text("─")
    expect sorted_marks(shown) == sorted_marks(printed)
    expect printed.words().all(word => not word.is_ascii() or word.size > 9 or shown.contains(word))
  }
}

test "a wrapped sheet scrolls to its end" {
  var queue = small_night()
  queue.samples[1].name = "long ".repeat(200)
  queue.samples[1].experiments[1].name = "{"melt ".repeat(200)}finish"
  var desk = Desk.new(queue)
  expect not desk.press("r").contains("finish")
  screen = desk.press(end_key)
  expect screen.contains("finish") and not screen.contains("…")
}
