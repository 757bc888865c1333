import ./testing/fixtures { example_night, trial_evening }
import ./testing/ordering_model

test "the example leaves out the kinase, which spoils and is its group's only sample" {
  expect Score.of(Plan.new(example_night()))
    == Score { perishable_left_out: 2, idle_groups: 1, left_out: 3, measuring: 590, setup: 230 }
}

test "one plan beats another as the plain version says" (seeds: (u64, u64)) {
  (a, b) = (trial_evening(seeds.0, 3, 4), trial_evening(seeds.1, 3, 4))
  expect Score.of(Plan.new(a)).beats(Score.of(Plan.new(b)))
    == (ordering_model.badness(a) < ordering_model.badness(b))
}
