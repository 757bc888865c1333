// A change is saved soon, however the run goes on or ends.
import sim
import server/scenarios { becomes_true }
import ../testing/fixtures { example_night, small_night, trial_evening }
import ../testing/keys { ctrl_z, escape }
import ../testing/machine {
  Ending, on_machine, open_queue, press, saved_order, screen, with_open, write_queue,
}

// Makes a change, types `keys` just before it's due to be saved, and returns how long the save
// took.
fn time_to_save(keys: Str, expected: Str) -> Duration {
  write_queue(trial_evening(1, 60, 200))
  process = open_queue()
  process.type_text("J")
  changed_at = Clock.monotonic()
  scenarios.wait(190ms)
  process.type_text(keys)
  while saved_order()[0] != "s1" { scenarios.wait(1ms) }
  expect screen(process).contains(expected)
  Clock.monotonic() - changed_at
}

test "a change is saved at once, and so is one just before the end" with scenarios {
  with_open(small_night(), process => {
    press(process, "J", "Moved")
    expect becomes_true(1s, () => saved_order() == ["enzyme", "polymer"])

    // `press` would wait so long that the timer had saved this one too.
    process.type_text("d")
    scenarios.wait(50ms)
    expect screen(process).contains("Deleted") and saved_order() == ["enzyme", "polymer"]
    each(Ending.all).send(process, q_warns: true)
    expect process.wait_for_exit(2s) is not none and saved_order() == ["enzyme"]
  })
}

test "a change is saved within a fifth of a second, even while keys keep coming" with scenarios {
  // The manager does nothing more, walks down the queue, or types a name into a form.
  (first, repeated) = each(("", ""), ("", "j"), ("s", "a"))
  with_open(small_night(), process => {
    process.type_text("J{first}")
    for _ in 0..21 {
      process.type_text(repeated)
      expect process.wait_for_exit(10ms) is none
    }

    expect saved_order() == ["enzyme", "polymer"]
  })
}

test "a change is saved as soon during a long search as without one" with scenarios {
  set_time_limit(120s)
  sim.set_max_delay(0ms)
  on_machine(() => {
    usual = time_to_save("", "Moved")
    expect time_to_save("o", "Searching") <= usual
  })
}

test "a change just before Ctrl-Z is saved while the program is suspended" with scenarios {
  with_open(small_night(), process => {
    process.type_text("J" + ctrl_z)
    scenarios.wait(1s)
    expect saved_order() == ["enzyme", "polymer"]
  })
}

// None of these changes the queue, but the terminal's library acts on some of them by itself.
test "no control key, on any page, keeps a change from being saved in time" with scenarios {
  (page, alt, key) = (each("", "r", "s"), each("", escape), each(0..32))
  with_open(small_night(), process => {
    process.type_text("J{page}{alt}{Char(u8(key))}")
    _ = process.wait_for_exit(210ms)
    expect saved_order() == ["enzyme", "polymer"]
  })
}

test "a change is saved when the terminal goes away" with scenarios {
  with_open(small_night(), process => {
    process.type_text("J")
    scenarios.wait(50ms)
    expect screen(process).contains("Moved") and saved_order() == ["polymer", "enzyme"]

    (closes_input, closes_output) = each((true, false), (false, true), (true, true))
    if closes_output { process.close_output() }
    if closes_input { process.close_input() } else { process.type_text("jq") }
    expect process.wait_for_exit(10s) is not none and saved_order() == ["enzyme", "polymer"]
  })
}

test "a second q quits with the deletions saved, and so do Ctrl-C and a signal" with scenarios {
  with_open(example_night(), process => {
    warning = "Deleted Pd catalyst and 1 more. u undoes, q quits."
    press(process, "ddrq", warning)
    expect screen(process).contains("├ HSQC")
    press(process, "j", "First of the night:")
    press(process, "q", warning)
    ending = each(Ending.all)
    ending.send(process)
    expect process.wait_for_exit(1s) == ending.exit_code
    expect saved_order() == ["kinase", "alkaloid", "fluoroarene"]
  })
}

test "q, Ctrl-C and a signal end a long search at once, with the queue saved" with scenarios {
  set_time_limit(120s)
  with_open(trial_evening(1, 60, 200), process => {
    process.type_text("Jo")
    scenarios.wait(20ms)
    expect screen(process).contains("Searching")

    ending = each(Ending.all)
    ending.send(process)
    expect process.wait_for_exit(1s) == ending.exit_code and saved_order()[0] == "s1"
    expect not process.terminal_output().contains("Better order")
  })
}
