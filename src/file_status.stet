// What the screen has to say about the file. It's only for show, and no save depends on it.

pub data FileStatus {
  // Why the last save failed, if it did.
  save_problem: Text? = none,
  // Whether the file no longer holds the queue that was last read or saved.
  has_lost_queue: Bool = false,
}

pub fn FileStatus.warning(self) -> Text? {
  if @save_problem is some(problem) { return "NOT SAVED: {problem}" }
  if @has_lost_queue { "FILE CHANGED: it no longer holds this queue." } else { none }
}
