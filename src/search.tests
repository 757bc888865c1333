import ./testing/fixtures { DrawnNight, experiment, trial_evening }
import ./night { Sample }
import ./testing/ordering_model { badness, keeps_pinned_runs }

fn searched(queue: Night, work: Size = 100_000) -> Night {
  var search = Search.new(Plan.new(queue))
  while not search.proceed(work) {}
  found = search.best.applied_to(queue)
  expect search.has_found_better == (badness(found) < badness(queue))
  found
}

fn plainly_best(queue: Night) -> Night {
  allowed = ordering_model.all_orders(queue).filter(order => keeps_pinned_runs(queue, order))
  allowed.min_by(order => badness(order)) else panic("the present order is allowed")
}

test "with few orders, it finds the plain version's best on a busy evening" (seed: u64) {
  set_time_limit(120s)
  queue = trial_evening(seed, 4, 6)
  expect searched(queue) == plainly_best(queue)
}

test "with few orders, it finds the plain version's best with any settings" (drawn: DrawnNight) {
  set_time_limit(120s)
  queue = drawn.short_night(3, 3)
  expect searched(queue) == plainly_best(queue)
}

test "with many orders, no single move makes what it finds better" (seed: u64) {
  set_time_limit(120s)
  queue = trial_evening(seed, 11, 22)
  found = searched(queue)
  least = badness(found)
  expect keeps_pinned_runs(queue, found) and least <= badness(queue)
  for order in ordering_model.neighbors(found) {
    expect badness(order) >= least or not keeps_pinned_runs(queue, order)
  }
}

test "where it pauses makes no difference" (seed: u64) {
  set_time_limit(120s)
  queue = if each(true, false) { trial_evening(seed, 4, 6) } else { trial_evening(seed, 14, 22) }
  expect searched(queue, 1) == searched(queue, 1 << 40)
}

// No product of factorials lies between these two counts.
test "49,152 orders are all tried, and 51,840 aren't" {
  tries_all = each(true, false)
  stretches: List<Size> = if tries_all { [4] + List.filled(11, 2) } else { [6, 3, 3, 2] }
  var sample = Sample { name: "s", group: "g" }
  for temperature, size in stretches {
    for _ in 0..size {
      sample.experiments.push(experiment("e", 1, "1H", temperature))
    }
  }

  expect Search.new(Plan.new(Night { samples: [sample] })).tries_every_order() == tries_all
}

test "the limit is 60 samples and 200 experiments" {
  expect not is_too_large(trial_evening(1, 60, 200))
  expect is_too_large(trial_evening(1, 61, 200)) and is_too_large(trial_evening(1, 60, 201))
}
