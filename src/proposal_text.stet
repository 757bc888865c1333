// The answer to o in words: a proposal's page, or the status line that says why there's none.
import ./charges
import ./night { Place }
import ./proposal { Proposal }
import ./schedule { Plan }
import ./search { Search, max_experiments, max_samples }
import ./text_table { Table }
import ./units { compared, length_text }

const partial_search_note = "Not every order was tried."

pub fn too_large() -> Text {
  "Too many to order: the limit is {max_samples} samples and {max_experiments} experiments."
}

pub fn none_found(finished: Search) -> Text {
  note = if finished.tries_every_order() { "" } else { " {partial_search_note}" }
  "No better order found.{note}"
}

// Returns what the proposal gains, what it costs and the new order, to show in `width` columns.
pub fn page(proposal: Proposal, width: Size) -> Text {
  note = if proposal.tried_every_order { "" } else { "{partial_search_note}\n" }
  var sections: List<Text> = ["{heading(proposal.before, proposal.after)}\n{note}"]
  for table in [gains(proposal), losses(proposal), minutes(proposal), new_order(proposal.after)] {
    // The first row has the titles.
    if table.rows.size > 1 { sections.push(table.to_text(width)) }
  }

  sections.join("\n")
}

fn heading(before: Plan, after: Plan) -> Text {
  left_out = compared("{before.left_out.size}", "{after.left_out.size}")
  setup = compared(length_text(before.setup_minutes()), length_text(after.setup_minutes()))
  "Better order: left out {left_out}, setup {setup}."
}

fn gains(proposal: Proposal) -> Table {
  var rows: List<List<Text>> = [["Now runs", "Sample", "Group"]]
  for run in proposal.after.runs {
    if not runs_at_present(proposal, run.place) { rows.push(names(proposal.after, run.place)) }
  }

  Table { rows, align: [] }
}

fn losses(proposal: Proposal) -> Table {
  var rows: List<List<Text>> = [["No longer runs", "Sample", "Group", "Why"]]
  for item in proposal.after.left_out {
    if runs_at_present(proposal, item.place) {
      rows.push(names(proposal.after, item.place) + [item.reason.label])
    }
  }

  Table { rows, align: [] }
}

// `place` is in the new order.
fn runs_at_present(proposal: Proposal, place: Place) -> Bool {
  sample = proposal.order.samples[place.sample]
  origin = Place { sample, experiment: proposal.order.experiments[sample][place.experiment] }
  proposal.before.runs.any(run => run.place == origin)
}

fn names(plan: Plan, place: Place) -> List<Text> {
  [plan.experiment(place).name, plan.sample(place).name, plan.sample(place).group]
}

// A group is spelled as it first is in the queue, so its name comes from the new plan.
fn minutes(proposal: Proposal) -> Table {
  new_charges = charges.by_group(proposal.after)
  var rows: List<List<Text>> = [["Group", "Minutes charged"]]
  for key, before in charges.by_group(proposal.before) {
    after = new_charges.get(key) else panic("both orders have the same groups")
    rows.push([after.group, "{before.minutes()} → {after.minutes()}"])
  }

  Table { rows, align: [] }
}

fn new_order(plan: Plan) -> Table {
  var rows: List<List<Text>> = [["New order", "Experiments"]]
  for sample in plan.night.samples {
    rows.push([sample.name, sample.experiments.map(experiment => experiment.name).join(", ")])
  }

  Table { rows, align: [] }
}
