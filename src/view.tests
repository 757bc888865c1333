// The screen as a whole. view_tests/ has a file for each part of it.
import ./night { Night }
import ./testing/desk { Desk }
import ./testing/fixtures { DrawnNight, small_night }
import ./testing/keys { add_experiment, add_sample, clear, end_key, enter, escape, tab }
import ./testing/reading { has_line }

test "any keys work on a screen of any size" (
  drawn: DrawnNight,
  size: (u8, u8),
  choices: List<u8>,
) {
  set_time_limit(120s)
  var desk = Desk.new(drawn.night())
  desk.session.resize((Int(size.0), Int(size.1) / 4))
  letters: List<Text> = ["j", "k", "J", "K", "<", ">", "d", "u", "U", "r", "s", "e", "i", "p", "o"]
  in_forms: List<Text> = [enter, tab, "5", escape, end_key, clear]
  keys = letters + in_forms + [add_sample("a", group: "b"), add_experiment("a")]
  for choice in choices.first_items(40) {
    _ = desk.press(keys[choice % keys.size])
    expect desk.state.selected < desk.state.board.rows.size or desk.state.selected == 0
  }

  expect Night.from_json(desk.state.queue().to_json()) == desk.state.queue()
}

test "both lines of hints fit in 80 columns" {
  var desk = Desk.new(small_night())
  screen = desk.press("")
  expect has_line(screen, "s add sample e add experiment Enter edit d delete p pin i instrument")
  expect has_line(screen, "K J move < > to next sample o better order u undo r run sheet q quit")
}
