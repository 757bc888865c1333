// The state of the interface, and the rules that every change to the queue has to keep.
part app_editing, app_pages

import ./board { Board }
import ./change { Change }
import ./file_status { FileStatus }
import ./form { Form }
import ./history { History, Snapshot, Way, can_undo_or_redo, queues_in }
import ./night { Direction, Item, Night, Place }
import ./page { Page, WrappedText }
import ./proposal_text
import ./quit_warning { would_lose_work }
import ./schedule { Plan, Run }
import ./search { Search }
import ./units { compared, length_text }

// What's large is frozen, since the whole App is copied for each key.
pub type App {
  pub readonly board: Frozen<Board>,
  // One of the board's rows, unless there are none.
  pub readonly selected: Size = 0,
  pub readonly page: Page = :queue,
  // This is none until the screen has said how wide the page is.
  pub readonly page_text: WrappedText? = none,
  // While a form is open, nothing else can change the queue.
  pub form: Form? = none,
  // What the last change did.
  pub readonly notice: Text = "",
  // What quitting would lose, from the q that it answers until the next key.
  pub readonly quit_warning: Text? = none,
  pub readonly has_unsaved_changes: Bool = false,
  pub file_status: FileStatus = FileStatus {},
  pub readonly history: History,
}
  // **No change is forgotten.** Whatever changes the queue marks it as unsaved, until it's saved.
  claim every method except [mark_saved] {
    if @board.plan.night != old @board.plan.night or old @has_unsaved_changes {
      @has_unsaved_changes
    }
  }

  // The next three claims are about the history. They exempt `replan`, which is only the second
  // half of `change_to` and `retrace`: it puts a queue in place once they have updated the history.
  // The two that are about new changes also exempt `retrace`, which has claims of its own.

  // Neither saving nor undoing hides that this run has changed the queue.
  claim every method except [replan] {
    can_undo_or_redo(@history)
      == (can_undo_or_redo(old @history) or @board.plan.night != old @board.plan.night)
  }

  // **Every change can be undone.** The queue that it replaces is put on top of the earlier ones.
  claim every method except [retrace, replan] {
    was = old @board.plan.night
    queues_in(@history.to_undo)
      == queues_in(old @history.to_undo) + if @board.plan.night == was { [] } else { [was] }
  }

  // **What's undone can be redone until the next change,** so a redo never replaces later work.
  claim every method except [retrace, replan] {
    if @board.plan.night == old @board.plan.night {
      @history.to_redo == old @history.to_redo
    } else {
      @history.to_redo.is_empty()
    }
  }

  // **No stale proposal.** One that's on the screen was made for the queue as it is now.
  claim if @page is :proposal(offered) { offered.before == @board.plan }

pub fn App.new(take queue: Night) -> App {
  claim result.queue() == queue
    and not result.history.has_edits()
    and not result.has_unsaved_changes

  App { board: Frozen.of(Board.new(queue)), history: History.new() }
}

pub fn App.queue(self) -> read Night { @board.plan.night }

pub fn App.selected_item(self) -> Item? { @board.rows.get(@selected)?.item }

pub fn App.selected_runs(self) -> [Run] {
  if @board.rows.get(@selected) is some(row) { @board.runs_of(row) } else { [] }
}

pub fn App.select(edit self, row: Size) {
  if row != @selected { @notice.clear() }
  @selected = row
}

pub fn App.step(edit self, direction: Direction) {
  if night.neighbor(@selected, @board.rows.size, direction) is some(row) { @select(row) }
}

// Every new change to the queue comes through here. It selects `focus`, or else stays on the same
// line.
fn App.change_to(edit self, take queue: Night, focus: Item?, take change: Change) {
  claim @queue() == queue

  if queue != @queue() {
    @history.record(Snapshot { queue: Frozen.of(@queue()), selected: @selected, change })
    @replan(queue, change.announcement())
  }

  rows = @board.rows
  @selected =
    rows.find_where(row => some(row.item) == focus) else min(@selected, max(rows.size - 1, 0))
}

fn App.replan(edit self, take queue: Night, done: Str) {
  @show(:queue)  // The other pages are about the queue as it was.
  board = Board.new(queue)
  @notice = "{done}. {difference(@board.plan, board.plan)}"
  @board = Frozen.of(board)
  @has_unsaved_changes = true
}

// Tells the manager whether a change helped.
fn difference(before: Plan, after: Plan) -> Text {
  setup = compared(length_text(before.setup_minutes()), length_text(after.setup_minutes()))
  "Setup {setup}, left out {compared("{before.left_out.size}", "{after.left_out.size}")}."
}

// Undoes or redoes one change.
pub fn App.retrace(edit self, way: Way) {
  // An undo brings back the queue from before the last change, and keeps the present one to redo.
  claim if way is :undo {
    if (old @history).to_undo.is_empty() {
      has_same_queues(old self, self)
    } else {
      is_one_change_behind(self, old self)
    }
  }

  // A redo is the exact reverse of an undo.
  claim if way is :redo {
    if (old @history).to_redo.is_empty() {
      has_same_queues(old self, self)
    } else {
      is_one_change_behind(old self, self)
    }
  }

  snapshot = @history.retrace(way, @board.plan.night, @selected) else {
    if way is :undo { @notice = "There's nothing to undo." }
    return
  }

  @replan(copy snapshot.queue.value, "{way.verb} {snapshot.change.description()}")
  @selected = snapshot.selected
}

spec fn has_same_queues(a: App, b: App) -> Bool {
  a.queue() == b.queue() and a.history == b.history
}

spec fn is_one_change_behind(earlier: App, later: App) -> Bool {
  queues_in(later.history.to_undo) == queues_in(earlier.history.to_undo) + [earlier.queue()]
    and queues_in(earlier.history.to_redo) == queues_in(later.history.to_redo) + [later.queue()]
}

// Returns whether to quit. If that would lose work, it takes a second request straight after.
pub fn App.ask_to_quit(edit self) -> Bool {
  // **Quitting loses no work without a warning,** whether that was deleted or undone.
  claim result == (old @quit_warning is not none or not would_lose_work(old @history))
  claim result or @quit_warning is not none

  if @quit_warning is not none { return true }
  warning = quit_warning.text(@history) else return true
  @quit_warning = warning
  @show_queue()
  false
}

pub fn App.dismiss_warning(edit self) { @quit_warning = none }

pub fn App.mark_saved(edit self) {
  @has_unsaved_changes = false
  @file_status = FileStatus {}
}
