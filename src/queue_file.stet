// The file that holds the queue. Several people share the instrument, so two of them may have it
// open at once.
import io
import ./night { Night }

const max_wait = 2s

pub data Problem { message: LogLine }

// What the file may hold if nobody else has changed it.
pub type QueueFile {
  // What was last read or saved. This is none for a new queue, which is empty and has no file yet.
  held: Frozen<Night>?,
  // Each save since then that isn't known to have succeeded or to have left no trace.
  in_doubt: List<Frozen<Night>> = [],
}

// A panic rolls back the screen's state but not the file, so this is kept outside that state.
pub shared port Versions = QueueFile { is_new, is_ours, note_attempt, note_saved, note_contents }

fn changed_by_another() -> Problem { Problem { message: "someone else has changed the file" } }

fn parse(bytes: [u8]) -> Night {
  Night.from_json(bytes) catch e {
    fail Problem { message: "that file isn't a valid queue: {e}" }
  }
}

// Returns none if there's no such file.
pub fn read(path: Path) -> Night? {
  bytes = io.read(path) catch e {
    if e.reason is :missing { return none }
    fail Problem { message: "can't read the queue: {e}" }
  }

  parse(bytes)
}

pub fn read_again(path: Path) -> Night? {
  refuse_special_file(path)
  read(path)
}

// A pipe will do for the first read, but a later one could wait forever for a writer.
fn refuse_special_file(path: Path) {
  stat = io.stat(path) catch e { fail Problem { message: "can't read the queue: {e}" } }
  if stat is some(found) and found.kind is not :file {
    fail Problem { message: "that isn't an ordinary file" }
  }
}

pub fn QueueFile.holding(queue: Night?) -> QueueFile {
  QueueFile { held: queue.map(found => Frozen.of(found)) }
}

// Whether the file has stopped holding what was last read or saved. One that can't be read has.
pub fn has_changed(path: Path) -> Bool {
  found = read_again(path) catch _ { return true }
  if found is some(queue) { not Versions.is_ours(queue) } else { not Versions.is_new() }
}

// Fails, and leaves the file alone, if that would replace someone else's changes.
pub fn save(path: Path, queue: Night) {
  claim if succeeds { io.update returned _ }

  Versions.note_attempt(queue)
  io.update(path, wait: max_wait, contents => {
    if contents is some(bytes) and not Versions.is_ours(parse(bytes)) { fail changed_by_another() }

    queue.to_json().into_bytes()
  }) catch e {
    settle_doubts(path)
    fail match e {
      io.Error(error) => Problem { message: "{error}" }
      Problem(problem) => problem
    }
  }

  Versions.note_saved(queue)
}

// For a queue that was saved: writes the file again if it's missing, and otherwise leaves it alone.
// Fails unless it then holds the queue.
pub fn confirm_saved(path: Path, queue: Night) {
  found = read_again(path) else return save(path, queue)
  if found != queue { fail changed_by_another() }
}

// A save can fail after it has replaced the file, so this looks. One that left no trace has to be
// forgotten, or the same queue from someone else would later pass for ours.
fn settle_doubts(path: Path) {
  // The doubts remain until it can be read.
  refuse_special_file(path) catch _ { return }
  bytes = io.read(path) catch e {
    if e.reason is not :missing { return }
    []
  }

  Versions.note_contents(bytes)
}

fn QueueFile.note_attempt(edit self, queue: Night) {
  if not @is_ours(queue) { @in_doubt.push(Frozen.of(queue)) }
}

fn QueueFile.note_saved(edit self, queue: Night) { self = QueueFile.holding(queue) }

fn QueueFile.note_contents(edit self, bytes: [u8]) {
  if @in_doubt.first_where(tried => tried.value.to_json().bytes == bytes) is some(saved) {
    @held = saved
  }

  @in_doubt.clear()
}

fn QueueFile.is_new(self) -> Bool { @held is none }

fn QueueFile.is_ours(self, queue: Night) -> Bool {
  is_held = if @held is some(held) { held.value == queue } else { queue == Night {} }
  is_held or @in_doubt.any(tried => tried.value == queue)
}
