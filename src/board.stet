// A plan arranged for the screen. It's worked out once for each change, and not for each frame.
import ./charges { Charge }
import ./night { Item, Night, Place }
import ./schedule { Plan, Run }
import ./setup { Reason }

// A line of the queue. Its runs are those of the plan from `first_run` up to `end_run`.
pub data Row { item: Item, first_run: Size, end_run: Size, reason: Reason? = none }

pub type Board {
  pub readonly plan: Plan,
  pub readonly rows: List<Row>,
  pub readonly charges: Map<Text, Charge>,
  // Each group's place in the alphabet, by its key. Reordering doesn't change it, so it gives the
  // group's color.
  pub readonly group_ranks: Map<Text, Size>,
}
  claim @plan == Plan.new(@plan.night)

pub fn Board.new(take queue: Night) -> Board {
  claim result.plan.night == queue

  plan = Plan.new(queue)
  reasons = Map.of(plan.left_out, item => (item.place, item.reason))
  var rows = List<Row>(), next_run = 0
  for position, sample in plan.night.samples {
    heading = rows.size
    rows.push(Row { item: :sample(position), first_run: next_run, end_run: next_run })
    for index in 0..sample.experiments.size {
      place = Place { sample: position, experiment: index }
      reason = reasons.get(place)
      first_run = next_run
      if reason is none { next_run += 1 }
      rows.push(Row { item: :experiment(place), first_run, end_run: next_run, reason })
    }

    rows[heading].end_run = next_run
  }

  by_group = charges.by_group(plan)
  var group_ranks = Map<Text, Size>()
  for rank, key in by_group.keys().sorted() { group_ranks[key] = rank }
  Board { plan, rows, charges: by_group, group_ranks }
}

pub fn Board.runs_of(self, row: Row) -> [Run] { @plan.runs[row.first_run..row.end_run] }
