// The file that holds the queue. Several people share the instrument, so two of them may have it
// open at once.
import io
import ./night { Night }

const max_wait = 2s

pub data Problem { message: LogLine }

// `ours` is what the file may hold if nobody else has changed it: what was last read or saved, and
// then each save that has failed since, as one can fail after it has replaced the file.
pub type QueueFile { ours: List<Frozen<Night>> }

// A panic rolls back the screen's state but not the file, so this is kept outside that state.
pub shared port Versions = QueueFile { is_ours, note_attempt, note_saved }

fn parse(bytes: [u8]) -> Night {
  Night.from_json(bytes) catch e {
    fail Problem { message: "that file isn't a valid queue: {e}" }
  }
}

// Returns none if there's no such file.
pub fn read(path: Path) -> Night? {
  bytes = io.read(path) catch e {
    if e.reason is :missing { return none }
    fail Problem { message: "can't read the queue: {e}" }
  }

  parse(bytes)
}

pub fn QueueFile.holding(take queue: Night) -> QueueFile { QueueFile { ours: [Frozen.of(queue)] } }

// Fails, and leaves the file alone, if that would replace someone else's changes.
pub fn save(path: Path, queue: Night) {
  claim if succeeds { io.update returned _ }

  Versions.note_attempt(queue)
  io.update(path, wait: max_wait, contents => {
    if contents is some(bytes) and not Versions.is_ours(parse(bytes)) {
      fail Problem { message: "someone else has changed the file" }
    }

    queue.to_json().into_bytes()
  }) catch io.Error(e) {
    fail Problem { message: "{e}" }
  }

  Versions.note_saved(queue)
}

fn QueueFile.note_attempt(edit self, queue: Night) {
  if not @is_ours(queue) { @ours.push(Frozen.of(queue)) }
}

fn QueueFile.note_saved(edit self, queue: Night) { @ours = [Frozen.of(queue)] }

fn QueueFile.is_ours(self, queue: Night) -> Bool { @ours.any(known => known.value == queue) }
