// These tests run the real main on a simulated machine.
import extra/tui
import server/scenarios {
  HostProcess, becomes_true, read_file, run_command, start_command, write_file,
}
import ./fixtures { small_night }

fn screen(process: HostProcess) -> Text {
  var pane = tui.Pane.new(80, 24, 0)
  _ = pane.push(process.terminal_output().bytes)
  pane.frame(0).text()
}

// Types the keys, and waits for the screen to show the text.
fn press(process: HostProcess, keys: Str, expected: Str) {
  process.type_text(keys)
  expect becomes_true(2s, () => screen(process).contains(expected))
}

fn open_queue() -> HostProcess {
  process = start_command("night.json", has_terminal: true)
  expect becomes_true(2s, () => screen(process).contains("quit"))
  process
}

test "it shows the queue in the file until q or Ctrl-C" with scenarios {
  (key, exit_code) = each(("q", 0), ("\x03", 130))
  scenarios.run(main, autostart: false, () => {
    write_file("night.json", small_night().to_json())
    process = open_queue()
    press(process, "", "enzyme")
    process.type_text(key)
    expect process.wait_for_exit(1s) == exit_code
  })
}

test "a file that isn't a queue is left alone" with scenarios {
  scenarios.run(main, autostart: false, () => {
    write_file("night.json", "shopping list")
    result = run_command("night.json", has_terminal: true)
    expect result.exit_code == 1 and read_file("night.json") == "shopping list"
  })
}

test "it says so if there's no terminal" with scenarios {
  scenarios.run(main, autostart: false, () => {
    result = run_command("night.json")
    expect result.exit_code == 1 and result.stderr.contains("can't use the terminal")
  })
}

test "--print writes the run sheet, but not for a file that's missing" with scenarios {
  scenarios.run(main, autostart: false, () => {
    missing = run_command("night.json --print")
    expect missing.exit_code == 1 and missing.stderr.contains("no such file")

    write_file("night.json", small_night().to_json())
    result = run_command("night.json --print")
    expect result.exit_code == 0 and result.stdout == sheet.to_text(Plan.new(small_night()))
  })
}
