// An order that may be offered to the manager. Whatever the search does, this has the last word.
import ./night { Night, Sample }
import ./order { Order }
import ./schedule { Plan }
import ./score { Score }

// `after` is the plan for `before`'s queue in this order.
pub type Proposal { pub readonly before: Plan, pub readonly order: Order, pub readonly after: Plan }

// Returns none unless the order is allowed, and better than the present one.
pub fn Proposal.checked(take before: Plan, take order: Order) -> Proposal? {
  if not has_allowed_places(before.night, order) { return none }
  after = Plan.new(order.applied_to(before.night))
  if not keeps_pinned_runs(before, after) { return none }
  if not Score.of(after).beats(Score.of(before)) { return none }
  Proposal { before, order, after }
}

fn has_allowed_places(queue: Night, order: Order) -> Bool {
  count = queue.samples.size
  if not has_each_once(order.samples, count) or order.experiments.size != count { return false }
  for position, sample in queue.samples {
    if sample.is_pinned and order.samples[position] != position { return false }
    if not has_allowed_experiments(sample, order.experiments[position]) { return false }
  }

  true
}

fn has_allowed_experiments(sample: Sample, indexes: [Size]) -> Bool {
  if not has_each_once(indexes, sample.experiments.size) { return false }
  for to, from in indexes {
    if sample.is_pinned and to != from { return false }
    temperature = sample.experiments[from].temperature
    passed = sample.experiments[min(from, to)..max(from, to) + 1]
    if passed.any(other => other.temperature != temperature) { return false }
  }

  true
}

fn has_each_once(items: [Size], count: Size) -> Bool {
  items.sorted() == List<Size>.filled_by(count, position => position)
}

// A pinned sample's experiments have the same places in both plans.
fn keeps_pinned_runs(before: Plan, after: Plan) -> Bool {
  before.runs.all(run => {
    not before.sample(run.place).is_pinned or after.runs.any(kept => kept.place == run.place)
  })
}
