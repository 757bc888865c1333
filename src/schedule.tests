import ./fixtures { DrawnNight, at, experiment, small_night }

fn names_run(plan: Plan) -> List<Text> { plan.runs.map(run => plan.experiment(run.place).name) }

test "experiments run in order, each after its setup" {
  plan = Plan.new(small_night())
  expect names_run(plan) == ["proton", "hot carbon", "HSQC"]
  expect plan.runs.map(run => run.slot.end) == [at(18, 14), at(20, 58), at(23, 18)]
  expect plan.left_out
    == [LeftOut { place: night.Place { sample: 1, experiment: 1 }, reason: :too_hot }]
  expect plan.minutes_used() == 318
}

test "an experiment that's left out causes no setup, and a shorter one can follow it" {
  var queue = small_night()
  queue.samples[0].experiments[1].minutes = 900
  plan = Plan.new(queue)
  expect names_run(plan) == ["proton", "HSQC"]
  expect plan.runs[1].slot.setup.minutes() == 4 + 13 + 6
}

test "a sample whose first experiment is left out is loaded for its second" {
  var queue = small_night()
  queue.samples[1].experiments.reverse()
  expect Plan.new(queue).runs[2].slot.setup.loading is not none
}

test "a sample with nothing to run is never loaded" {
  empty = Sample { name: "empty", group: "Okafor" }
  expect Plan.new(Night { samples: [empty] }).minutes_used() == 0
  expect Plan.new(Night {}).minutes_used() == 0
}

test "two samples with one name are each loaded" {
  twin = Sample { name: "twin", group: "Okafor", experiments: [experiment("a", 10)] }
  expect Plan.new(Night { samples: [twin, twin] }).minutes_used() == 28
}

// Counts the minutes one at a time.
fn model_wait(queue: Night, from: Int, to: Int) -> Int {
  var minutes = 0
  while minutes * queue.instrument.degrees_per_minute < (to - from).abs() { minutes += 1 }
  if minutes == 0 { 0 } else { minutes + queue.instrument.settle_minutes }
}

// A plain version of the rules, which tries every temperature for loading. Returns when each
// experiment that runs ends and how warm it's loaded, and why each other one doesn't run.
fn model(queue: Night) -> Map<Text, Text> {
  instrument = queue.instrument
  var outcomes = Map<Text, Text>(), inside = "", now: Int = instrument.start
  var temperature: Int = instrument.temperature, tuned: Text = instrument.nucleus
  for sample in queue.samples {
    var safe = List<Int>()
    for degrees in instrument.loading_range.low..=instrument.loading_range.high {
      if sample.allowed.low <= degrees <= sample.allowed.high { safe.push(degrees) }
    }

    for item in sample.experiments {
      choices = safe.map(stop => {
        waits = model_wait(queue, temperature, stop) + model_wait(queue, stop, item.temperature)
        (waits, stop != temperature, (stop - item.temperature).abs(), stop)
      })

      outcomes[item.name] = if item.temperature > sample.allowed.high {
        "too_hot"
      } else if item.temperature < sample.allowed.low {
        "too_cold"
      } else if choices.min() is some((shortest, _, _, stop)) {
        direct = model_wait(queue, temperature, item.temperature)
        var end = now
          + item.minutes
          + if tuned == item.nucleus { 0 } else { instrument.tune_minutes }
        end += if inside == sample.name { direct } else { shortest + instrument.load_minutes }
        deadline = min(sample.spoils_at else instrument.end, instrument.end)
        if end <= deadline {
          loading = if inside == sample.name { "" } else { ", loaded at {stop}" }
          (now, inside, temperature, tuned) = (end, sample.name, item.temperature, item.nucleus)
          "{end}{loading}"
        } else if deadline < instrument.end {
          "spoils"
        } else {
          "no_time"
        }
      } else {
        "unloadable"
      }
    }
  }

  outcomes
}

test "the plan is the plain version's, whose setup is the shortest that's safe" (
  drawn: DrawnNight,
) {
  plan = Plan.new(drawn.night())
  var outcomes = Map<Text, Text>()
  for run in plan.runs {
    loading = if run.slot.setup.loading is some(load) {
      ", loaded at {load.temperature}"
    } else {
      ""
    }

    outcomes[plan.experiment(run.place).name] = "{run.slot.end}{loading}"
  }

  for item in plan.left_out {
    outcomes[plan.experiment(item.place).name] = item.reason.name
  }

  expect outcomes == model(drawn.night())
}
