// nightqueue FILE [--print]
//
// Plans a night on a shared spectrometer.
import cli
import io
import screen_io { ScreenIo }
import terminal
import extra/term_ui as ui
import ./app { App }
import ./night { Night }
import ./queue_file { Expectation, Expected }
import ./saving
import ./schedule { Plan }
import ./sheet
import ./view

// Plans a night on the spectrometer. The queue is kept in FILE.
data Options {
  file: cli.File,
  print: Bool,  // print the run sheet and exit
}

Options is cli.Cli { file as "FILE" }

// How long the program has to finish after a signal such as SIGTERM.
const time_to_stop = 5s

// Nothing else can clear the mark that a change is unsaved.
claim never uses App.mark_saved except [saving.save_changes]

// Says why the program is giving up, and returns its exit code.
fn report(message: LogLine) -> u8 { io.report(1, "nightqueue: {message}") }

fn print_sheet(path: Path) -> u8 {
  queue = queue_file.read(path) else return report("there's no such file: {path}")
  io.write_stdout(sheet.to_text(Plan.new(queue))) catch e {
    return report("can't print the run sheet: {e}")
  }

  0
}

fn edit_queue(path: Path) -> u8 {
  queue = queue_file.read(path)
  with Expected = Expectation.holding(queue) { run_screen(path, App.new(queue else Night {})) }
}

fn run_screen(path: Path, take opened: App) -> u8 {
  // However the screen closes, a changed queue ends in the file or printed.
  claim after ui.run returned _ { saving.save_or_print called }

  var state = opened
  (ending, received) = terminal.full_screen(time_to_stop, screen => with ScreenIo = screen.io() {
    ui.run(edit state, (edit draft, edit provider) => with ui.View = edit provider {
      view.show(edit draft)
      saving.autosave(path, edit draft)
      saving.watch_file(path, edit draft)
    })
  }) catch e {
    return report("can't use the terminal: {e}")
  }

  // This takes effect when main returns.
  if received is some(signal) { Signals.exit_with_signal(signal) }

  saving.save_or_print(path, edit state)
  match ending {
    :quit => 0
    :interrupted => 130  // as a shell reports Ctrl-C
  }
}

pub fn main() -> u8 {
  options = cli.read<Options>("nightqueue") catch e { return cli.report(e) }
  path = options.file.path()
  (if options.print { print_sheet(path) } else { edit_queue(path) }) catch problem {
    report(problem.message)
  }
}
