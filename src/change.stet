// The kinds of change that the manager can make to the queue, and the words for each.

// A change to one sample or experiment has its name.
pub type Change =
  | added(Text)
  | edited(Text)
  | deleted(Text)
  | moved(Text)
  | transferred(Text, to_sample: Text)
  | pinned(Text)
  | unpinned(Text)
  | instrument
  | reordered

// Returns what the status line says as the change is made.
pub fn Change.announcement(self) -> Text {
  match self {
    :added(_) => "Added"
    :edited(_) | :instrument => "Changed"
    :deleted(name) => "Deleted {name} (u undoes)"
    :moved(_) => "Moved"
    :transferred(_, sample) => "Now under {sample}"
    :pinned(name) => "Pinned {name}"
    :unpinned(name) => "Unpinned {name}"
    :reordered => "Reordered"
  }
}

// Returns what follows "Undid" or "Redid".
pub fn Change.description(self) -> Text {
  match self {
    :added(name) => "adding {name}"
    :edited(name) => "editing {name}"
    :deleted(name) => "deleting {name}"
    :moved(name) | :transferred(name, _) => "moving {name}"
    :pinned(name) => "pinning {name}"
    :unpinned(name) => "unpinning {name}"
    :instrument => "changing the instrument"
    :reordered => "reordering"
  }
}
