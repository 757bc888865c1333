// When the queue is saved and its file is looked at. queue_file.stet has how.
//
// A change marks the App as unsaved. While the screen is open, `autosave` saves it and `watch_file`
// notices what others do to the file. When the screen closes, `save_or_print` has the last word.
import extra/term_ui as ui
import ./app { App }
import ./queue_file { Problem }

const save_interval = 200ms

// Someone else's change has to be on the screen within two seconds.
const watch_interval = 1s

pub fn save_changes(path: Path, edit state: App) {
  // **Saved means saved.** The mark is only cleared once this very queue has been written.
  claim state.queue() == (old state).queue()
  claim if (old state).has_unsaved_changes and not state.has_unsaved_changes {
    any queue_file.save(_, queue) returned _ { queue == state.queue() }
  }

  claim if succeeds { not state.has_unsaved_changes }

  if not state.has_unsaved_changes { return }
  queue_file.save(path, state.queue())
  state.mark_saved()
}

// After a failure, the screen says so and the save is tried again.
pub fn autosave(path: Path, edit state: App) {
  // Ctrl-Z suspends the timer too, so it can't wait for that.
  var is_suspending = false
  ui.intercept_keys(event => {
    is_suspending = event is :key(:char('z'), :ctrl)
    false
  })

  if state.has_unsaved_changes and (is_suspending or ui.every("save", save_interval)) {
    save_changes(path, edit state) catch problem {
      state.file_status.save_problem = "{problem.message}"
    }
  }
}

pub fn watch_file(path: Path, edit state: App) {
  if ui.every("watch", watch_interval) {
    state.file_status.has_lost_queue = queue_file.has_lost_queue(path)
  }
}

pub fn save_or_print(path: Path, edit state: App) {
  // **A changed queue ends in the file or printed.** An earlier save isn't enough.
  claim state.queue() == (old state).queue()
  claim if succeeds { not state.has_unsaved_changes }
  claim if succeeds and (old state).history.has_edits() {
    (any queue_file.save(_, queue) returned _ { queue == state.queue() })
      or any queue_file.read_again(_) returned found { found == some(state.queue()) }
  }

  claim if fails {
    any Console.print(text) returned _ { text == state.queue().to_json() }
  }

  claim if not (old state).history.has_edits() and not (old state).has_unsaved_changes {
    queue_file.save never called and Console.print never called
  }

  (if state.has_unsaved_changes {
    save_changes(path, edit state)
  } else if state.history.has_edits() {
    queue_file.confirm_saved(path, state.queue())
  }) catch problem {
    Console.print(state.queue().to_json())
    fail Problem { message: "can't save the queue, so it's printed above: {problem.message}" }
  }
}
