import random
import ./testing/fixtures { DrawnNight, at, ice_night, lone_night, trial_evening }
import ./testing/ordering_model

// Even orders that aren't allowed have to be scored as they'd be planned.
fn expect_scores_of_plans(queue: Night, seed: u64) {
  var scorer = Scorer.new(Plan.new(queue)), order = Order.present(queue), dice = random.new(seed)
  for _ in 0..8 {
    arranged = order.applied_to(queue)
    is_allowed = ordering_model.keeps_pinned_runs(queue, arranged)
    expected: Score? = if is_allowed { Score.of(Plan.new(arranged)) } else { none }
    expect scorer.score(order) == expected
    dice.shuffle(edit order.samples)
    for edit experiments in order.experiments { dice.shuffle(edit experiments) }
  }
}

test "an order's score is its plan's, with any settings" (drawn: DrawnNight, seed: u64) {
  expect_scores_of_plans(drawn.short_night(8, 5), seed)
}

test "an order's score is its plan's, on a busy evening" (seed: u64) {
  expect_scores_of_plans(trial_evening(seed, 8, 20), seed)
}

// The ice is measured from 18:47, and then takes 33 minutes to come out.
test "an experiment that only just fits is scored as running, and one a minute longer isn't" {
  (queue, left_out) = each(
    (ice_night(760), 0),
    (ice_night(761), 1),
    (ice_night(20, at(19, 7)), 0),
    (ice_night(21, at(19, 7)), 1),
  )
  var scorer = Scorer.new(Plan.new(queue))
  expect scorer.score(Order.present(queue))?.left_out == left_out
}

test "an experiment is scored as running only if it leaves time for the morning temperature" {
  (temperature, longest) = each((90, 750), (40, 800))
  extra = each(0, 1)
  queue = lone_night(longest + extra, temperature, 25)
  var scorer = Scorer.new(Plan.new(queue))
  expect scorer.score(Order.present(queue))?.left_out == extra
}
