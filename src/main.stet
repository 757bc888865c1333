// nightqueue FILE [--print]
//
// Plans a night on a shared spectrometer.
import cli
import io
import screen_io { ScreenIo }
import terminal
import extra/term_ui as ui
import ./app { App }
import ./night { Night }
import ./queue_file { Expectation, Expected, Problem }
import ./schedule { Plan }
import ./sheet
import ./view

// Plans a night on the spectrometer. The queue is kept in FILE.
data Options {
  file: cli.File,
  print: Bool,  // print the run sheet and exit
}

Options is cli.Cli { file as "FILE" }

// How long the program has to finish after a signal such as SIGTERM.
const time_to_stop = 5s

const save_interval = 200ms

// Someone else's change has to be on the screen within two seconds.
const watch_interval = 1s

// Nothing else can clear the mark that a change is unsaved.
claim never uses App.mark_saved except [save_changes]

fn save_changes(path: Path, edit state: App) {
  // **Saved means saved.** The mark is only cleared once this very queue has been written.
  claim state.queue() == (old state).queue()
  claim if (old state).has_unsaved_changes and not state.has_unsaved_changes {
    any queue_file.save(_, queue) returned _ { queue == state.queue() }
  }

  claim if succeeds { not state.has_unsaved_changes }

  if not state.has_unsaved_changes { return }
  queue_file.save(path, state.queue())
  state.mark_saved()
}

// After a failure, the screen says so and the save is tried again.
fn autosave(path: Path, edit state: App) {
  // Ctrl-Z suspends the timer too, so it can't wait for that.
  var is_suspending = false
  ui.intercept_keys(event => {
    is_suspending = event is :key(:char('z'), :ctrl)
    false
  })

  if state.has_unsaved_changes and (is_suspending or ui.every("save", save_interval)) {
    save_changes(path, edit state) catch problem { state.mark_save_failed("{problem.message}") }
  }
}

fn watch_file(path: Path, edit state: App) {
  if ui.every("watch", watch_interval) { state.set_file_changed(queue_file.has_lost_queue(path)) }
}

fn save_or_print(path: Path, edit state: App) {
  // **A changed queue ends in the file or printed.** An earlier save isn't enough.
  claim state.queue() == (old state).queue()
  claim if succeeds { not state.has_unsaved_changes }
  claim if succeeds and (old state).history.has_edits() {
    (any queue_file.save(_, queue) returned _ { queue == state.queue() })
      or any queue_file.read_again(_) returned found { found == some(state.queue()) }
  }

  claim if fails {
    any Console.print(text) returned _ { text == state.queue().to_json() }
  }

  claim if not (old state).history.has_edits() and not (old state).has_unsaved_changes {
    queue_file.save never called and Console.print never called
  }

  (if state.has_unsaved_changes {
    save_changes(path, edit state)
  } else if state.history.has_edits() {
    queue_file.confirm_saved(path, state.queue())
  }) catch problem {
    Console.print(state.queue().to_json())
    fail Problem { message: "can't save the queue, so it's printed above: {problem.message}" }
  }
}

fn print_sheet(path: Path) -> u8 {
  queue = queue_file.read(path) else fail Problem { message: "there's no such file: {path}" }
  io.write_stdout(sheet.to_text(Plan.new(queue))) catch e {
    fail Problem { message: "can't print the run sheet: {e}" }
  }

  0
}

fn edit_queue(path: Path) -> u8 {
  queue = queue_file.read(path)
  with Expected = Expectation.holding(queue) { run_screen(path, App.new(queue else Night {})) }
}

fn run_screen(path: Path, take opened: App) -> u8 {
  // However the screen closes, a changed queue ends in the file or printed.
  claim after ui.run returned _ { save_or_print called }

  var state = opened
  (ending, received) = terminal.full_screen(time_to_stop, screen => with ScreenIo = screen.io() {
    ui.run(edit state, (edit draft, edit provider) => with ui.View = edit provider {
      view.show(edit draft)
      autosave(path, edit draft)
      watch_file(path, edit draft)
    })
  }) catch e {
    fail Problem { message: "can't use the terminal: {e}" }
  }

  // This takes effect when main returns.
  if received is some(signal) { Signals.exit_with_signal(signal) }

  save_or_print(path, edit state)
  match ending {
    :quit => 0
    :interrupted => 130  // as a shell reports Ctrl-C
  }
}

fn main() -> u8 {
  options = cli.read<Options>("nightqueue") catch e { return cli.report(e) }
  path = options.file.path()
  (if options.print { print_sheet(path) } else { edit_queue(path) }) catch problem {
    io.report(1, "nightqueue: {problem.message}")
  }
}
