// The changes that the manager makes by hand. Each edits a copy of the queue, and gives that to
// `change_to`.
part of app

pub fn App.move(edit self, direction: Direction) {
  item = @selected_item() else return
  var queue = copy @queue()
  moved = queue.move(item, direction)
  @change_to(queue, moved, :moved(@queue().name_of(item)))
}

pub fn App.transfer(edit self, direction: Direction) {
  some(:experiment(place)) = @selected_item() else return
  var queue = copy @queue()
  moved = queue.transfer(place, direction)
  change = Change.transferred(queue.name_of(:experiment(moved)), queue.samples[moved.sample].name)
  @change_to(queue, Item.experiment(moved), change)
}

pub fn App.remove(edit self) {
  item = @selected_item() else return
  var queue = copy @queue()
  name = queue.remove(item)
  @change_to(queue, none, :deleted(name))
}

// Pins or unpins the selected sample, or the selected experiment's.
pub fn App.toggle_pin(edit self) {
  item = @selected_item() else return
  var queue = copy @queue()
  edit sample = queue.samples[item.sample_position()]
  sample.is_pinned = not sample.is_pinned
  change: Change = if sample.is_pinned { :pinned(sample.name) } else { :unpinned(sample.name) }
  @change_to(queue, item, change)
}

// It goes after the selected sample.
pub fn App.begin_sample(edit self) {
  position = if @selected_item() is some(item) { item.sample_position() + 1 } else { 0 }
  @form = Form.for_new_sample(position)
}

// It goes after the selected experiment, or last under the selected sample.
pub fn App.begin_experiment(edit self) {
  place = match @selected_item() {
    some(:experiment(selected)) => Place { ..selected, experiment: selected.experiment + 1 }
    some(:sample(sample)) => Place { sample, experiment: @queue().samples[sample].experiments.size }
    none => {
      @notice = "An experiment needs a sample. Press s to add one."
      return
    }
  }

  @form = Form.for_new_experiment(@queue(), place)
}

pub fn App.begin_edit(edit self) {
  if @selected_item() is some(item) { @form = Form.for_item(@queue(), item) }
}

pub fn App.begin_settings(edit self) { @form = Form.for_instrument(@queue().instrument) }

// If a field is wrong, the form stays open and says so.
pub fn App.submit_form(edit self) {
  var queue = copy @queue()
  edit filled = @form else return
  change = filled.apply(edit queue) catch problem {
    filled.problem = problem
    return
  }

  focus = filled.item()
  @form = none
  @change_to(queue, focus, change)
}
