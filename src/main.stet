// nightqueue FILE
//
// Plans a night on a shared spectrometer.
import cli
import io
import screen_io { ScreenIo }
import terminal
import extra/term_ui as ui
import ./app { App }
import ./night { Night }
import ./view

// Plans a night on the spectrometer. The queue is kept in FILE.
data Options { file: cli.File }

Options is cli.Cli { file as "FILE" }

// How long the program has to finish after a signal such as SIGTERM.
const time_to_stop = 5s

type Failure { message: LogLine }

// Returns none if there's no such file.
fn load(path: Path) -> Night? {
  bytes = io.read(path) catch e {
    if e.reason is :missing { return none }
    fail Failure { message: "can't read the queue: {e}" }
  }

  Night.from_json(bytes) catch e {
    fail Failure { message: "that file isn't a valid queue: {e}" }
  }
}

fn edit_queue(path: Path) -> ui.Ending {
  var state = App.new(load(path) else Night {})
  (ending, received) = terminal.full_screen(time_to_stop, screen => with ScreenIo = screen.io() {
    ui.run(edit state, (edit draft, edit provider) => with ui.View = edit provider {
      view.show(edit draft)
    })
  }) catch e {
    fail Failure { message: "can't use the terminal: {e}" }
  }

  // This takes effect when main returns.
  if received is some(signal) { Signals.exit_with_signal(signal) }
  ending
}

fn main() -> u8 {
  options = cli.read<Options>("nightqueue") catch e { return cli.report(e) }
  ending = edit_queue(options.file.path()) catch failure {
    return io.report(1, "nightqueue: {failure.message}")
  }

  match ending {
    :quit => 0
    :interrupted => 130  // as a shell reports Ctrl-C
  }
}
