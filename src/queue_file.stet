// The file that holds the queue. Several people share the instrument, so two of them may have it
// open at once.
import io
import ./night { Night }

const max_wait = 2s

// Why the file can't be read or saved.
pub data Problem { message: LogLine }

// What the file may hold if nobody else has changed it.
pub type Expectation {
  // What was last read or saved. This is none for a new queue, which is empty and has no file yet.
  held: Frozen<Night>?,
  // Each save since then that isn't known to have succeeded or to have left no trace.
  in_doubt: List<Frozen<Night>> = [],
}

// A panic rolls back the screen's state but not the file, so this is kept outside that state.
pub shared port Expected = Expectation { is_new, is_ours, note_attempt, note_saved, note_contents }

// Returns none if there's no such file.
pub fn read(path: Path) -> Night? { parse(try contents(path)) }

pub fn read_again(path: Path) -> Night? { parse(try contents_again(path)) }

// Whether the file has stopped holding what was last read or saved. One that can't be read has.
pub fn has_lost_queue(path: Path) -> Bool {
  found = read_again(path) catch _ { return true }
  if found is some(queue) { not Expected.is_ours(queue) } else { not Expected.is_new() }
}

// Fails, and leaves the file alone, if that would replace someone else's changes.
pub fn save(path: Path, queue: Night) {
  claim if succeeds { io.update returned _ }

  Expected.note_attempt(queue)
  io.update(path, wait: max_wait, found => {
    if found is some(bytes) and not Expected.is_ours(parse(bytes)) { fail changed_by_another() }

    queue.to_json().into_bytes()
  }) catch e {
    settle_doubts(path)
    fail match e {
      io.Error(error) => Problem { message: "{error}" }
      Problem(problem) => problem
    }
  }

  Expected.note_saved(queue)
}

// For a queue that was saved: writes the file again if it's missing, and otherwise leaves it alone.
// Fails unless it then holds the queue.
pub fn confirm_saved(path: Path, queue: Night) {
  found = read_again(path) else return save(path, queue)
  if found != queue { fail changed_by_another() }
}

// A save can fail after it has replaced the file, so this looks. One that left no trace has to be
// forgotten, or the same queue from someone else would later pass for ours.
fn settle_doubts(path: Path) {
  found = contents_again(path) catch _ { return }  // The doubts remain until it can be read.
  Expected.note_contents(found else [])
}

// Returns none if there's no such file.
fn contents(path: Path) -> List<u8>? {
  io.read(path) catch e {
    if e.reason is :missing { return none }
    fail unreadable(e)
  }
}

// A pipe will do for the first read, but a later one could wait forever for a writer.
fn contents_again(path: Path) -> List<u8>? {
  stat = io.stat(path) catch e { fail unreadable(e) }
  if stat is some(found) and found.kind is not :file {
    fail Problem { message: "that isn't an ordinary file" }
  }

  contents(path)
}

fn parse(bytes: [u8]) -> Night {
  Night.from_json(bytes) catch e {
    fail Problem { message: "that file isn't a valid queue: {e}" }
  }
}

fn unreadable(error: io.Error) -> Problem { Problem { message: "can't read the queue: {error}" } }

fn changed_by_another() -> Problem { Problem { message: "someone else has changed the file" } }

pub fn Expectation.holding(queue: Night?) -> Expectation {
  Expectation { held: queue.map(found => Frozen.of(found)) }
}

fn Expectation.note_attempt(edit self, queue: Night) {
  if not @is_ours(queue) { @in_doubt.push(Frozen.of(queue)) }
}

fn Expectation.note_saved(edit self, queue: Night) { self = Expectation.holding(queue) }

// This compares bytes, since it asks whether a save of ours got through, and that would have left
// exactly these. Anything else settles the doubt too, even if it isn't a queue.
fn Expectation.note_contents(edit self, bytes: [u8]) {
  if @in_doubt.first_where(tried => tried.value.to_json().bytes == bytes) is some(saved) {
    @held = saved
  }

  @in_doubt.clear()
}

fn Expectation.is_new(self) -> Bool { @held is none }

// This compares queues, since nobody's work is lost by replacing ours in another layout.
fn Expectation.is_ours(self, queue: Night) -> Bool {
  is_held = if @held is some(held) { held.value == queue } else { queue == Night {} }
  is_held or @in_doubt.any(tried => tried.value == queue)
}
