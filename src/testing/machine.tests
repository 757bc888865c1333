// Runs the real program on a simulated machine, with its queue in one file.
import extra/tui
import server/scenarios { HostProcess, becomes_true, read_file, start_command, write_file }
import ../night { Night }
import ./keys { ctrl_c }
import ../main as program

pub const file_name = "night.json"

pub const file_changed = "FILE CHANGED: it no longer holds this queue."

// The machine starts with no file, and nothing running.
pub fn on_machine(scene: fn()) { scenarios.run(program.main, autostart: false, () => scene()) }

// The machine starts with the queue in the file, and a copy of the program that has it open.
pub fn with_open(queue: Night, scene: fn(HostProcess)) {
  on_machine(() => {
    write_queue(queue)
    scene(open_queue())
  })
}

// Starts a copy of the program, and waits for its screen.
pub fn open_queue() -> HostProcess {
  process = start_command(file_name, has_terminal: true)
  expect becomes_true(2s, () => screen(process).contains("quit"))
  process
}

pub fn screen(process: HostProcess) -> Text {
  var pane = tui.Pane.new(80, 24, 0)
  _ = pane.push(process.terminal_output().bytes)
  pane.frame(0).text()
}

// Types the keys, and waits for the screen to show the text.
pub fn press(process: HostProcess, keys: Str, expected: Str) {
  process.type_text(keys)
  expect becomes_true(2s, () => screen(process).contains(expected))
}

// The ways to end a run, and its exit code if all goes well.
pub table Ending | exit_code: Int {
  q              | 0
  ctrl_c         | 130
  sigterm        | 143
  sighup         | 129
}

// If q would warn first, it's pressed twice.
pub fn Ending.send(self, process: HostProcess, q_warns: Bool = false) {
  match self {
    :q => process.type_text(if q_warns { "qq" } else { "q" })
    :ctrl_c => process.type_text(ctrl_c)
    :sigterm => process.signal(:term)
    :sighup => process.signal(:hup)
  }
}

pub fn has_printed(process: HostProcess, queue: Night) -> Bool {
  process.terminal_output().replace("\r\n", "\n").contains(queue.to_json())
}

pub fn write_queue(queue: Night) { write_file(file_name, queue.to_json()) }

pub fn file_text() -> Text? { read_file(file_name) }

pub fn saved_queue() -> Night { Night.from_json(file_text() else "") }

pub fn saved_order() -> List<Text> { saved_queue().samples.map(sample => sample.name) }

pub fn set_disk_full(is_full: Bool) {
  scenarios.main_host().edit_disk(disk => disk.free_bytes = if is_full { 0 } else { 1 << 30 })
}
