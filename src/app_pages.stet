// Going from page to page: to the run sheet, and through a search to its proposal.
part of app

// How much of a search is done between two looks at the keys. It takes a few milliseconds.
const search_slice = 500_000

fn App.show(edit self, take page: Page) {
  proved require if page is :proposal(offered) { offered.before == @board.plan }

  @page = page
  @page_text = none
}

pub fn App.show_sheet(edit self) { @show(:sheet) }

// This drops any search or proposal.
pub fn App.show_queue(edit self) { @show(:queue) }

// The page is only laid out again if the width has changed.
pub fn App.fit_page(edit self, width: Size) {
  if @page_text?.width != some(width) { @page_text = @page.wrapped(@board.plan, width) }
}

pub fn App.begin_search(edit self) {
  claim @queue() == (old self).queue()

  if search.is_too_large(@queue()) {
    @notice = proposal_text.too_large()
    return
  }

  @notice.clear()
  @show(:searching(Frozen.of(Search.new(@board.plan))))
  @continue_search()  // Most searches are over before the screen is next drawn.
}

pub fn App.continue_search(edit self) {
  claim @queue() == (old self).queue()

  :searching(paused) = @page else return
  var running = copy paused.value
  if not running.proceed(search_slice) {
    @show(:searching(Frozen.of(running)))
  } else if running.proposal(@board.plan) is some(offered) {
    @show(:proposal(Frozen.of(offered)))
  } else {
    @notice = proposal_text.none_found(running)
    @show(:queue)
  }
}

pub fn App.accept_proposal(edit self) {
  // **What was shown is what runs.** The night gets the very plan that was proposed.
  claim @board.plan == if old @page is :proposal(offered) { offered.after } else { old @board.plan }

  :proposal(offered) = @page else return
  focus = @selected_item().map(item => offered.order.destination(item))
  @change_to(copy offered.after.night, focus, :reordered)
}
