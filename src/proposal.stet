// An order that may be offered to the manager. Whatever the search does, this has the last word.
part proposal_lemmas

import ./night { Experiment, Night, Sample, copies_in, emptied, is_reordering }
import ./order { Order }
import ./schedule { Plan }
import ./score { improves_on, is_better }

// `after` is the plan for `before`'s queue in this order.
pub type Proposal {
  pub readonly before: Plan,
  pub readonly order: Order,
  pub readonly after: Plan,
  // If the search didn't, a better order may exist.
  pub readonly tried_every_order: Bool,
}
  // **An allowed order.** Each sample is there once, with its own experiments in an allowed order.
  claim is_allowed(@before.night, @order) and is_arranged(@before.night, @order, @after.night)
  // **Nothing is lost,** and no sample meets its temperatures in another order.
  claim is_reordering(@before.night, @after.night)
  claim every to, from in @order.samples {
    temperatures(@after.night.samples[to]) == temperatures(@before.night.samples[from])
  }
  // **A pin costs nothing.** The sample is just as it was, where it was, and runs all that it did.
  claim every position, sample in @before.night.samples {
    if sample.is_pinned { @after.night.samples[position] == sample }
  }
  claim every run in @before.runs {
    if @before.night.samples[run.place.sample].is_pinned {
      any kept in @after.runs { kept.place == run.place }
    }
  }
  // Its figures come from the planner that makes the run sheet.
  claim @after == Plan.new(@after.night)
  // **Better.** The first difference is in its favor.
  claim is_better(@after, @before)

spec fn is_shuffle(items: [Size], count: Int) -> Bool {
  items.size == count
    and (every item in items { item < count })
    and every position in 0..count { items.count_of(position) == 1 }
}

spec fn is_allowed(queue: Night, order: Order) -> Bool {
  is_shuffle(order.samples, queue.samples.size)
    and order.experiments.size == queue.samples.size
    and every position, sample in queue.samples {
      (if sample.is_pinned { order.samples[position] == position })
        and is_allowed_within(sample, order.experiments[position])
    }
}

// An experiment only passes others that are at its own temperature.
spec fn is_allowed_within(sample: Sample, indexes: [Size]) -> Bool {
  is_shuffle(indexes, sample.experiments.size) and every to, from in indexes {
    (if sample.is_pinned { to == from }) and every at, other in sample.experiments {
      if from <= at <= to or to <= at <= from {
        other.temperature == sample.experiments[from].temperature
      }
    }
  }
}

spec fn is_arranged(before: Night, order: Order, after: Night) -> Bool {
  after.instrument == before.instrument
    and after.samples.size == order.samples.size
    and every to, from in order.samples {
      (was, now) = (before.samples[from], after.samples[to])
      emptied(now) == emptied(was)
        and now.experiments == order.experiments[from].map(index => was.experiments[index])
    }
}

spec fn temperatures(sample: Sample) -> [Int] { sample.experiments.map(item => item.temperature) }

// Returns none unless the order is allowed, and better than the present one.
pub fn Proposal.checked(
  take before: Plan,
  take order: Order,
  tried_every_order: Bool,
) -> Proposal? {
  claim if result is some(proposal) { proposal.before == before and proposal.order == order }

  if not has_allowed_places(before.night, order) { return none }
  after = Plan.new(order.applied_to(before.night))
  if not keeps_pinned_runs(before, after) { return none }
  if not improves_on(after, before) { return none }
  proof loses_nothing(before.night, order, after.night)
  proof keeps_temperatures(before.night, order, after.night)
  Proposal { before, order, after, tried_every_order }
}

fn has_allowed_places(queue: Night, order: Order) -> Bool {
  claim if result { is_allowed(queue, order) }

  count = queue.samples.size
  if not has_each_once(order.samples, count) or order.experiments.size != count { return false }
  for position, sample in queue.samples {
    if sample.is_pinned and order.samples[position] != position { return false }
    if not has_allowed_experiments(sample, order.experiments[position]) { return false }
  }

  true
}

fn has_allowed_experiments(sample: Sample, indexes: [Size]) -> Bool {
  claim if result { is_allowed_within(sample, indexes) }

  if not has_each_once(indexes, sample.experiments.size) { return false }
  for to, from in indexes {
    if sample.is_pinned and to != from { return false }
    temperature = sample.experiments[from].temperature
    passed = sample.experiments[min(from, to)..max(from, to) + 1]
    if passed.any(other => other.temperature != temperature) { return false }
  }

  true
}

fn has_each_once(items: [Size], count: Size) -> Bool {
  claim if result { is_shuffle(items, count) }

  items.sorted() == List<Size>.filled_by(count, position => position)
}

// A pinned sample's experiments have the same places in both plans.
fn keeps_pinned_runs(before: Plan, after: Plan) -> Bool {
  before.runs.all(run => {
    not before.sample(run.place).is_pinned or after.runs.any(kept => kept.place == run.place)
  })
}
