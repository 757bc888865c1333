import ./testing/fixtures { example_night, experiment, trial_evening }
import ./testing/ordering_model

fn visited_orders(queue: Night) -> List<Order> {
  freedom = Freedom.new(queue)
  var order = Order.present(queue)
  var orders: List<Order> = [order]
  while freedom.advance(edit order) { orders.push(order) }
  orders
}

test "every allowed order is counted and visited once, with the winner of a tie first" (seed: u64) {
  queue = trial_evening(seed, 4, 6)
  expected = ordering_model.all_orders(queue)
  expect visited_orders(queue).map(order => order.applied_to(queue)) == expected
  expect Freedom.new(queue).allows_at_most(expected.size)
  expect not Freedom.new(queue).allows_at_most(expected.size - 1)
}

test "the moves lead to just the plain version's neighbors, from any allowed order" (
  seed: u64,
  choices: [u8; 3],
) {
  queue = trial_evening(seed, 5, 14)
  freedom = Freedom.new(queue)
  moves = freedom.moves()
  var order = Order.present(queue)
  for choice in choices {
    reached = moves.map(move => freedom.moved(order, move).applied_to(queue))
    expected = ordering_model.neighbors(order.applied_to(queue))
    expect reached.all(night => expected.has(night) and reached.count(it => it == night) == 1)
    expect expected.all(night => reached.has(night))
    if not moves.is_empty() { order = freedom.moved(order, moves[choice % moves.size]) }
  }
}

test "an experiment never crosses one at another temperature, even to reach its own again" {
  experiments = [experiment("a", 5), experiment("b", 5), experiment("c", 5, "1H", 60)][..]
    + [experiment("d", 5)]
  queue = Night { samples: [Sample { name: "s", group: "g", experiments }] }
  expect visited_orders(queue).map(order => order.experiments[0]) == [[0, 1, 2, 3], [1, 0, 2, 3]]
}

test "an empty queue has one order, and a long one's count doesn't overflow" {
  expect visited_orders(Night {}).size == 1
  expect not Freedom.new(trial_evening(1, 60, 200)).allows_at_most(50_000)
}

test "a sample or an experiment is found in its new place" {
  queue = example_night()
  order = Order {
    samples: [3, 0, 4, 2, 1],
    experiments: [[1, 0], [0, 2, 1], [0, 1], [1, 2, 0], [0]],
  }

  expect order.destination(:sample(0)) == :sample(1)
  cosy = order.destination(:experiment(Place { sample: 3, experiment: 0 }))
  expect cosy == :experiment(Place { sample: 0, experiment: 2 })
  expect order.applied_to(queue).name_of(cosy) == "COSY"
}
