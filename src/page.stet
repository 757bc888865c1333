// The pages of the screen, and the wrapping of those that are text.
import ./proposal { Proposal }
import ./proposal_text
import ./schedule { Plan }
import ./search { Search }
import ./sheet

// During a search, the screen shows the queue, but it can't be changed.
pub type Page = queue | sheet | searching(Frozen<Search>) | proposal(Frozen<Proposal>)

// The text of the run sheet or the proposal, wrapped to `width` columns.
pub data WrappedText { width: Size, lines: Frozen<List<Text>> }

// Returns none for a page that shows the queue.
pub fn Page.wrapped(self, plan: Plan, width: Size) -> WrappedText? {
  text = match self {
    :sheet => sheet.to_text(plan, width)
    :proposal(offered) => proposal_text.page(offered.value, width)
    :queue | :searching(_) => return none
  }

  var lines = List<Text>()
  for line in text.lines() { lines.push(line) }
  WrappedText { width, lines: Frozen.of(lines) }
}
