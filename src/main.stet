// nightqueue FILE [--print]
//
// Plans a night on a shared spectrometer.
import cli
import io
import screen_io { ScreenIo }
import terminal
import extra/term_ui as ui
import ./app { App }
import ./night { Night }
import ./queue_file { Problem, QueueFile }
import ./schedule { Plan }
import ./sheet
import ./view

// Plans a night on the spectrometer. The queue is kept in FILE.
data Options {
  file: cli.File,
  print: Bool,  // print the run sheet and exit
}

Options is cli.Cli { file as "FILE" }

// How long the program has to finish after a signal such as SIGTERM.
const time_to_stop = 5s

const save_interval = 200ms

type State { app: App, file: QueueFile }

fn save_changes(path: Path, edit state: State) {
  if not state.app.has_unsaved_changes { return }
  state.file.save(path, state.app.queue())
  state.app.mark_saved()
}

// After a failure, the screen says so and the save is tried again.
fn autosave(path: Path, edit state: State) {
  if state.app.has_unsaved_changes and ui.every("save", save_interval) {
    save_changes(path, edit state) catch problem { state.app.mark_save_failed("{problem.message}") }
  }
}

fn print_sheet(path: Path) -> u8 {
  queue = queue_file.read(path) else fail Problem { message: "there's no such file: {path}" }
  io.write_stdout(sheet.to_text(Plan.new(queue))) catch e {
    fail Problem { message: "can't print the run sheet: {e}" }
  }

  0
}

fn edit_queue(path: Path) -> u8 {
  queue = queue_file.read(path) else Night {}
  var state = State { app: App.new(queue), file: QueueFile.holding(queue) }
  (ending, received) = terminal.full_screen(time_to_stop, screen => with ScreenIo = screen.io() {
    ui.run(edit state, (edit draft, edit provider) => with ui.View = edit provider {
      view.show(edit draft.app)
      autosave(path, edit draft)
    })
  }) catch e {
    fail Problem { message: "can't use the terminal: {e}" }
  }

  // This takes effect when main returns.
  if received is some(signal) { Signals.exit_with_signal(signal) }

  save_changes(path, edit state) catch problem {
    Console.print(state.app.queue().to_json())
    fail Problem { message: "can't save the queue, so it's printed above: {problem.message}" }
  }

  match ending {
    :quit => 0
    :interrupted => 130  // as a shell reports Ctrl-C
  }
}

fn main() -> u8 {
  options = cli.read<Options>("nightqueue") catch e { return cli.report(e) }
  path = options.file.path()
  (if options.print { print_sheet(path) } else { edit_queue(path) }) catch problem {
    io.report(1, "nightqueue: {problem.message}")
  }
}
