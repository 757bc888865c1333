// nightqueue FILE [--print]
//
// Plans a night on a shared spectrometer.
import cli
import io
import screen_io { ScreenIo }
import terminal
import extra/term_ui as ui
import ./app { App }
import ./night { Night }
import ./schedule { Plan }
import ./sheet
import ./view

// Plans a night on the spectrometer. The queue is kept in FILE.
data Options {
  file: cli.File,
  print: Bool,  // print the run sheet and exit
}

Options is cli.Cli { file as "FILE" }

// How long the program has to finish after a signal such as SIGTERM.
const time_to_stop = 5s

type Failure { message: LogLine }

// Returns none if there's no such file.
fn load(path: Path) -> Night? {
  bytes = io.read(path) catch e {
    if e.reason is :missing { return none }
    fail Failure { message: "can't read the queue: {e}" }
  }

  Night.from_json(bytes) catch e {
    fail Failure { message: "that file isn't a valid queue: {e}" }
  }
}

fn print_sheet(path: Path) -> u8 {
  queue = load(path) else fail Failure { message: "there's no such file: {path}" }
  io.write_stdout(sheet.to_text(Plan.new(queue))) catch e {
    fail Failure { message: "can't print the run sheet: {e}" }
  }

  0
}

fn edit_queue(path: Path) -> u8 {
  var state = App.new(load(path) else Night {})
  (ending, received) = terminal.full_screen(time_to_stop, screen => with ScreenIo = screen.io() {
    ui.run(edit state, (edit draft, edit provider) => with ui.View = edit provider {
      view.show(edit draft)
    })
  }) catch e {
    fail Failure { message: "can't use the terminal: {e}" }
  }

  // This takes effect when main returns.
  if received is some(signal) { Signals.exit_with_signal(signal) }
  match ending {
    :quit => 0
    :interrupted => 130  // as a shell reports Ctrl-C
  }
}

fn main() -> u8 {
  options = cli.read<Options>("nightqueue") catch e { return cli.report(e) }
  path = options.file.path()
  (if options.print { print_sheet(path) } else { edit_queue(path) }) catch failure {
    io.report(1, "nightqueue: {failure.message}")
  }
}
