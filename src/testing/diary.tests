// A plain model of undo and redo, to compare with what the keys do. It mustn't use history.stet.
import ../night { Night }
import ./desk { Desk }
import ./fixtures { small_night }
import ./keys { add_experiment, add_sample, enter, extend_name, set_instrument }

pub type Work =
  | select
  | add_sample
  | add_experiment
  | rename
  | delete
  | move
  | transfer
  | pin
  | settings
  | reorder

pub type Action = work(Work) | undo | redo

// `words` name the change, as in "editing enzyme".
pub data Made { words: Text, before: Night, after: Night }

pub fn Made.is_deletion(self) -> Bool { @words.starts_with("deleting ") }

// The first `in_effect` of the changes haven't been undone.
pub data Diary { changes: List<Made> = [], in_effect: Size = 0 }

// The work comes first, so that there's plenty to undo.
pub fn desk_after(work: [Work], actions: [Action]) -> (Desk, Diary) {
  var desk = Desk.new(small_night()), diary = Diary {}
  for item in work.first_items(12) { diary.act(edit desk, :work(item)) }
  for action in actions.first_items(20) { diary.act(edit desk, action) }
  (desk, diary)
}

// Takes the action at the desk. An undo or a redo has to give the diary's queue, and name its
// change.
pub fn Diary.act(edit self, edit desk: Desk, action: Action) {
  before = copy desk.state.queue()
  match action {
    :work(work) => {
      words = do_work(edit desk, work)
      if desk.state.queue() == before { return }
      @changes.truncate(@in_effect)
      @changes.push(Made { words, before, after: desk.state.queue() })
      @in_effect += 1
    }
    :undo | :redo => {
      is_undo = action is :undo
      screen = desk.press(if is_undo { "u" } else { "U" })
      made = @changes.get(@in_effect - if is_undo { 1 } else { 0 }) else {
        expect desk.state.queue() == before
        return
      }

      expect desk.state.queue() == if is_undo { made.before } else { made.after }
      expect screen.contains("{if is_undo { "Undid" } else { "Redid" }} {made.words}. Setup ")
      @in_effect += if is_undo { -1 } else { 1 }
    }
  }
}

// Does the work by its keys, and returns the words for it. It may change nothing.
fn do_work(edit desk: Desk, work: Work) -> Text {
  item = desk.state.selected_item() else {
    _ = desk.press(add_sample("first"))
    return "adding first"
  }

  name = Text(desk.state.queue().name_of(item))
  sample = copy desk.state.queue().samples[item.sample_position()]
  step: (Text, Text) = match work {
    :select => ("j", "")
    :add_sample => (add_sample("new"), "adding new")
    :add_experiment => (add_experiment("x"), "adding x")
    :rename => (extend_name("2"), "editing {name}2")
    :delete => ("d", "deleting {name}")
    :move => ("J", "moving {name}")
    :transfer => (">", "moving {name}")
    :pin => ("p", "{if sample.is_pinned { "unpinning" } else { "pinning" }} {sample.name}")
    :settings => (set_instrument(:morning, "{desk.state.selected}"), "changing the instrument")
    :reorder => (if desk.propose().starts_with("Better order") { enter } else { "" }, "reordering")
  }

  _ = desk.press(step.0)
  step.1
}
