import ./testing/fixtures { DrawnNight }

test "each row has its own runs or its own reason, in the order of the queue" (drawn: DrawnNight) {
  board = Board.new(drawn.night())
  plan = board.plan
  var items = List<Item>()
  for position, sample in plan.night.samples {
    items.push(:sample(position))
    for index in 0..sample.experiments.size {
      items.push(:experiment(Place { sample: position, experiment: index }))
    }
  }

  expect board.rows.map(row => row.item) == items
  for row in board.rows {
    expect board.runs_of(row) == plan.runs.filter(run => {
      row.item == :experiment(run.place) or row.item == :sample(run.place.sample)
    })

    left_out = plan.left_out.first_where(item => row.item == :experiment(item.place))
    expect row.reason == left_out?.reason
  }
}
