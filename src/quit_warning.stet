// Undo and redo end with the program, so q first warns of the work that they could still restore.
import ./change { Change }
import ./history { History, Snapshot }

// Of the changes that one key could restore, `change` is the first that it reaches, and `others`
// counts the rest. The key has to go through `in_the_way` changes of other kinds to get there.
data Loss { change: Change, others: Size, in_the_way: Size }

pub spec fn would_lose_work(history: History) -> Bool {
  (any snapshot in history.to_undo { snapshot.change is :deleted(_) })
    or any snapshot in history.to_redo { snapshot.change is not :deleted(_) }
}

// Returns a line for what's undone and a line for what's deleted, or none if nothing would be lost.
pub fn text(history: History) -> Text? {
  var lines = List<Text>()
  undone = find_loss(history.to_redo, change => change is not :deleted(_))
  deleted = find_loss(history.to_undo, change => change is :deleted(_))
  if undone is some(loss) { lines.push(loss.line()) }
  if deleted is some(loss) { lines.push(loss.line()) }
  if lines.is_empty() { none } else { lines.join("\n") }
}

fn find_loss(snapshots: [Snapshot], is_lost: fn(Change) -> Bool) -> Loss? {
  at = try snapshots.find_last_where(snapshot => is_lost(snapshot.change))
  Loss {
    change: snapshots[at].change,
    others: snapshots[..at].count(snapshot => is_lost(snapshot.change)),
    in_the_way: snapshots.size - 1 - at,
  }
}

fn Loss.line(self) -> Text {
  what = if @change is :deleted(name) { "Deleted {name}" } else { "Undid {@change.description()}" }
  more = if @others == 0 { "" } else { " and {@others} more" }
  "{what}{more}. {@advice()}, q quits."
}

fn Loss.advice(self) -> Text {
  match (@change, @in_the_way) {
    (:deleted(_), 0) => "u undoes"
    (:deleted(_), 1) => "u undoes 1 later change first"
    (:deleted(_), count) => "u undoes {count} later changes first"
    (_, 0) => "U brings it back"
    (_, 1) => "U redoes 1 other change first"
    (_, count) => "U redoes {count} other changes first"
  }
}
