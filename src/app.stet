// The state of the interface, and what the manager can do to it.
import ./board { Board }
import ./night { Night }
import ./sheet

pub type App {
  pub readonly board: Frozen<Board>,
  // One of the board's rows, unless there are none.
  pub selected: Size = 0,
  // The lines of the run sheet, while it's shown in place of the queue.
  pub readonly sheet: Frozen<List<Text>>? = none,
}

pub fn App.new(take queue: Night) -> App { App { board: Frozen.of(Board.new(queue)) } }

pub fn App.open_sheet(edit self) {
  var lines = List<Text>()
  for line in sheet.to_text(@board.plan).lines() { lines.push(line) }
  @sheet = Frozen.of(lines)
}

pub fn App.close_sheet(edit self) { @sheet = none }
