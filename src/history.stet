// The queues that undo and redo can bring back. They're only kept until the program ends.
import ./change { Change }
import ./night { Night }

// A queue to go back to, with its selected row, and the change that going there undoes or redoes.
pub data Snapshot { queue: Frozen<Night>, selected: Size, change: Change }

// The two ways to go through the history.
pub table Way | verb: Str {
  undo        | "Undid"
  redo        | "Redid"
}

// Each way takes the last snapshot of its list.
pub type History {
  pub readonly to_undo: List<Snapshot> = [],
  pub readonly to_redo: List<Snapshot> = [],
}

pub spec fn queues_in(snapshots: [Snapshot]) -> [Night] {
  snapshots.map(snapshot => snapshot.queue.value)
}

pub spec fn can_undo_or_redo(history: History) -> Bool {
  history.to_undo.size + history.to_redo.size > 0
}

pub fn History.new() -> History { History {} }

// Whether this run has changed the queue, even if that has since been saved or undone.
pub fn History.has_edits(self) -> Bool {
  claim result == can_undo_or_redo(self)

  not @to_undo.is_empty() or not @to_redo.is_empty()
}

// A new change ends redoing.
pub fn History.record(edit self, take before: Snapshot) {
  @to_undo.push(before)
  @to_redo.clear()
}

// Returns the next snapshot that way, if any, and keeps the present queue and row for the way back.
pub fn History.retrace(edit self, way: Way, queue: Night, selected: Size) -> Snapshot? {
  next = try if way is :undo { @to_undo.pop() } else { @to_redo.pop() }
  present = Snapshot { queue: Frozen.of(queue), selected, change: next.change }
  if way is :undo { @to_redo.push(present) } else { @to_undo.push(present) }
  next
}
