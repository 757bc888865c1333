// Opening, printing and reopening a queue, with the real program on a simulated machine.
// main_tests/ has when it's saved, and what happens if the disk fails or the file is shared.
import json
import server/scenarios { run_command, write_file }
import ./testing/fixtures { example_night, small_night }
import ./testing/keys { clear, enter, escape, set_instrument, set_selected, type_in }
import ./testing/machine {
  Ending, file_name, file_text, on_machine, open_queue, press, saved_order, saved_queue, with_open,
  write_queue,
}

test "it shows the queue in the file until q or Ctrl-C" with scenarios {
  ending = each(Ending.q, :ctrl_c)
  with_open(small_night(), process => {
    press(process, "", "enzyme")
    ending.send(process)
    expect process.wait_for_exit(1s) == ending.exit_code
  })
}

test "--print writes the run sheet, but not for a file that's missing" with scenarios {
  on_machine(() => {
    missing = run_command("{file_name} --print")
    expect missing.exit_code == 1 and missing.stderr.contains("no such file")

    write_queue(small_night())
    result = run_command("{file_name} --print")
    expect result.exit_code == 0 and result.stdout == sheet.to_text(Plan.new(small_night()))
  })
}

test "it says so if there's no terminal" with scenarios {
  on_machine(() => {
    result = run_command(file_name)
    expect result.exit_code == 1 and result.stderr.contains("can't use the terminal")
  })
}

test "a file that isn't a queue is left alone" with scenarios {
  on_machine(() => {
    write_file(file_name, "shopping list")
    result = run_command(file_name, has_terminal: true)
    expect result.exit_code == 1 and file_text() == "shopping list"
  })
}

test "a file that can't be read isn't taken for an empty queue" with scenarios {
  on_machine(() => {
    write_file("{file_name}/inside", "")
    result = run_command(file_name, has_terminal: true)
    expect result.exit_code == 1 and result.stderr.contains("can't read the queue")
  })
}

test "a pin is still there when the file is opened again" with scenarios {
  with_open(example_night(), first => {
    first.type_text("pq")
    expect first.wait_for_exit(1s) == 0
    press(open_queue(), "", "*polyolefin")
  })
}

test "the morning temperature is as it was left when the file is opened again" with scenarios {
  with_open(example_night(), first => {
    first.type_text(set_instrument(:morning, "30") + "q")
    expect first.wait_for_exit(1s) == 0
    printed = run_command("{file_name} --print").stdout
    expect printed.contains("13h53 used, 4h03 of it setup, 7m free")
    expect printed.contains("07:40    13m  Warm from 25 to 30 °C")

    second = open_queue()
    press(second, "i", "Morning °C 30 ")
    second.type_text(type_in([(:morning, clear)]) + enter + "q")
    expect second.wait_for_exit(1s) == 0 and file_text() == example_night().to_json()
    press(open_queue(), "i", "Morning °C wherever the night leaves it")
  })
}

test "q warns after a deletion, which can then be undone" with scenarios {
  with_open(example_night(), process => {
    press(process, "dq", "Deleted polyolefin. u undoes, q quits.")
    expect process.wait_for_exit(1s) is none

    process.type_text("uq")
    expect process.wait_for_exit(1s) == 0 and file_text() == example_night().to_json()
  })
}

test "a limit that's undone and then redone is in the file" with scenarios {
  with_open(example_night(), process => {
    press(
      process,
      set_selected(:highest, "50") + "uq",
      "Undid editing polyolefin. U brings it back, q quits.",
    )
    expect process.wait_for_exit(1s) is none

    process.type_text("Uq")
    expect process.wait_for_exit(1s) == 0
    expect saved_queue().samples[0].allowed.high == 50
  })
}

test "a proposal that's dropped leaves the file as it was" with scenarios {
  on_machine(() => {
    written = json.encode(example_night())  // A save would indent it.
    write_file(file_name, written)
    process = open_queue()
    press(process, "o", "Better order")
    if each(true, false) {
      press(process, "dJ" + escape, "├ HSQC")
      press(process, "u", "There's nothing to undo.")
    }

    process.type_text("q")
    expect process.wait_for_exit(1s) == 0 and file_text() == written
  })
}

test "a proposal that's accepted is saved" with scenarios {
  with_open(example_night(), process => {
    process.type_text("o" + enter)
    scenarios.wait(210ms)
    expect saved_order() == ["Pd catalyst", "kinase", "fluoroarene", "alkaloid", "polyolefin"]
  })
}
