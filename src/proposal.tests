import random
import ./testing/fixtures { example_night, trial_evening }
import ./testing/ordering_model { badness }

test "of any rearrangements, just those that are allowed and better pass the check" (seed: u64) {
  queue = trial_evening(seed, 3, 6)
  allowed = ordering_model.all_orders(queue)
  var order = Order.present(queue), dice = random.new(seed)
  for _ in 0..12 {
    arranged = order.applied_to(queue)
    is_good = allowed.has(arranged)
      and ordering_model.keeps_pinned_runs(queue, arranged)
      and badness(arranged) < badness(queue)
    proposal = Proposal.checked(Plan.new(queue), order, tried_every_order: true)
    expect proposal?.after.night == if is_good { some(arranged) } else { none }

    order = Order.present(queue)
    dice.shuffle(edit order.samples)
    dice.shuffle(edit order.experiments[dice.below(3)])
  }
}

test "an order that drops, repeats or invents something is refused" {
  present = Plan.new(example_night())
  var order = Order { ..Order.present(example_night()), samples: [2, 0, 1, 3, 4] }
  expect Proposal.checked(present, order, tried_every_order: true) is not none
  match each(0..6) {
    0 => order.samples = [2, 0, 1, 3]
    1 => order.samples = [2, 0, 1, 4, 4]
    2 => order.samples = [2, 0, 1, 3, 5]
    3 => order.experiments[2] = [0]
    4 => order.experiments[2] = [0, 0]
    else => order.experiments.truncate(4)
  }

  expect Proposal.checked(present, order, tried_every_order: true) is none
}
