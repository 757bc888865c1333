// The bar that shows the night to scale.
import ../testing/desk { Desk }
import ../testing/fixtures { at, ice_night, lone_night, small_night }
import ../testing/reading { has_line }

test "the bar shows setup, measuring and free time to scale, and marks the selection" {
  var desk = Desk.new(small_night())
  desk.session.resize((84, 24))  // Each column is ten minutes.
  screen = desk.press("jj")
  lines = screen.lines()
  expect lines[1].starts_with("▏18:00      ▏20:00")
  expect lines[2] == "█░░░░░{"█".repeat(12)}░░░░░{"█".repeat(9)}{"·".repeat(52)}"
  expect lines[3] == "─{"▲".repeat(17)}{"─".repeat(66)}"
  expect screen.replace("\u{a0}", " ").contains("█ Okafor 2h58 56.0%  █ Lindqvist 2h20 44.0%")
}

test "the closing wait is on the bar, and in no row" {
  var desk = Desk.new(ice_night(20, spoils_at: at(19, 7)))
  desk.session.resize((84, 24))  // Each column is ten minutes.
  screen = desk.press("j")
  expect screen.lines()[2] == "░░░░░██░░░{"·".repeat(74)}"
  expect has_line(screen, "ice A 19:07 18:00-19:07")
  expect has_line(screen, "└ cold 1H -40 +47m 20m 18:00-19:07")
  expect has_line(screen, "First of the night: 4m to load, 43m from 25 to -40 °C.")
}

test "the empty probe's closing wait is on the bar before the free time, and in no row" {
  var desk = Desk.new(lone_night(60, 40, 25))
  desk.session.resize((84, 24))  // Each column is ten minutes.
  screen = desk.press("")
  expect screen.lines()[2] == "░░██████░░{"·".repeat(74)}"
  expect has_line(screen, "s A 18:00-19:22") and has_line(screen, "└ e 1H 40 +22m 1h00 18:00-19:22")
}
