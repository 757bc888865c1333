// The night as one bar, in each group's color, and the legend that gives the groups' shares.
import extra/term_ui as ui
import extra/tui { Color, Frame, Style }
import ./board { Board }
import ./charges
import ./schedule { Run }
import ./units { clock_text, length_text }

const faint = Style { dim: true }

// Draws the hours, the bar, and a rule on which the selected runs are marked.
pub fn show(board: Board, selected: [Run]) {
  ui.canvas(height: :fixed(3), (edit frame) => {
    draw_hours(edit frame, board)
    for column in 0..frame.columns {
      minute = minute_at(board, column, frame.columns)
      (mark, style) = mark_at(board, minute)
      frame.put(column, 1, mark, style)
      frame.put(column, 2, "─", faint)
    }

    // Even a run that's shorter than a column gets a mark.
    for run in selected {
      first = column_at(board, run.slot.start, frame.columns)
      last = column_at(board, run.slot.end - 1, frame.columns)
      for column in first..=last { frame.put(column, 2, "▲", Style {}) }
    }
  })
}

// Returns the minute in the middle of a column.
fn minute_at(board: Board, column: Size, columns: Size) -> Int {
  instrument = board.plan.night.instrument
  instrument.start + (2 * column + 1) * (instrument.end - instrument.start) / (2 * columns)
}

fn column_at(board: Board, minute: Int, columns: Size) -> Int {
  instrument = board.plan.night.instrument
  (minute - instrument.start) * columns / (instrument.end - instrument.start)
}

fn mark_at(board: Board, minute: Int) -> (Str, Style) {
  runs = board.plan.runs
  if minute >= board.plan.night.instrument.start + board.plan.minutes_used() { return ("·", faint) }

  // The closing wait comes after the end of the last run.
  run = runs.get(runs.partition_point(done => done.slot.end <= minute)) else runs[runs.size - 1]
  is_setup = minute < run.slot.start + run.slot.setup.minutes() or minute >= run.slot.end
  color = color_of(board, board.plan.sample(run.place).group)
  (if is_setup { "░" } else { "█" }, Style { color })
}

fn draw_hours(edit frame: Frame, board: Board) {
  instrument = board.plan.night.instrument
  if frame.columns == 0 { return }

  // A label takes six columns, and needs a gap after it.
  hours_apart = (7 * (instrument.end - instrument.start)).ceil_div(60 * frame.columns)
  for minute in instrument.start.round_up(60)..instrument.end by 60 * hours_apart {
    column = column_at(board, minute, frame.columns)
    if column + 6 <= frame.columns { frame.put(column, 0, "▏{clock_text(minute)}", faint) }
  }
}

// Red is kept for what's left out.
const palette: List<Color> = [
  :cyan,
  :yellow,
  :green,
  :magenta,
  :blue,
  :numbered(208),
  :numbered(141),
  :numbered(108),
]

pub fn color_of(board: Board, group: Str) -> Color {
  rank = board.group_ranks.get(charges.group_key(group)) else panic("the group isn't in the queue")
  palette[rank % palette.size]
}

// The run sheet has any groups that there's no room for here.
pub fn legend(board: Board) {
  var runs = List<tui.Run>()
  for _, charge in board.charges {
    if charge.minutes() == 0 { continue }
    share = charges.share_text(charge.minutes(), board.plan.minutes_used())
    text = "█ {charge.group} {length_text(charge.minutes())} {share}"

    // No-break spaces keep a group on one line.
    runs.push(tui.Run {
      text: text.replace(" ", "\u{a0}"),
      style: Style { color: color_of(board, charge.group) },
    })

    runs.push(tui.Run { text: "  " })
  }

  runs.push(tui.Run { text: "░\u{a0}setup", style: faint })
  ui.column(height: :at_most(3), () => ui.styled_text(runs))
}
