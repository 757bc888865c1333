import ./testing/fixtures { DrawnNight }

test "a form that's saved as it was opened changes nothing" (drawn: DrawnNight) {
  original = drawn.night()
  var forms: List<Form> = [Form.for_instrument(original.instrument)]
  for position, sample in original.samples {
    forms.push(Form.for_item(original, :sample(position)))
    for index in 0..sample.experiments.size {
      forms.push(Form.for_item(original, :experiment(Place {
        sample: position,
        experiment: index,
      })))
    }
  }

  var queue = copy original
  for form in forms { _ = form.apply(edit queue) }
  expect queue == original
}

// A limit that's lost here would let the plan harm the sample, whatever is proved of the plan.
test "a sample gets just the limits that are typed" (
  low: Celsius?,
  high: Celsius?,
  spoils_at: Time?,
) {
  var form = Form.for_new_sample(0), queue = Night {}
  typed: List<Text> = [
    "kinase",
    "Lindqvist",
    low.map(degrees => "{degrees}") else "",
    high.map(degrees => "{degrees}") else "",
    spoils_at.map(time => clock_text(time)) else "",
  ]
  for i, text in typed { form.entries[i].typed = text }

  if (low else -273) > (high else 999) {
    expect form.apply(edit queue) fails Invalid { field: :highest, .. }
    expect queue == Night {}
    return
  }

  _ = form.apply(edit queue)
  allowed = Range { low: low else -273, high: high else 999 }
  expect queue.samples == [Sample { name: "kinase", group: "Lindqvist", allowed, spoils_at }]
  expect Form.for_item(queue, :sample(0)).apply(edit queue) succeeds
  expect queue.samples[0].allowed == allowed and queue.samples[0].spoils_at == spoils_at
}
