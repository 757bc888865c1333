import ./testing/fixtures { DrawnNight, at, experiment, small_night }

fn names_run(plan: Plan) -> List<Text> { plan.runs.map(run => plan.experiment(run.place).name) }

test "experiments run in order, each after its setup" {
  plan = Plan.new(small_night())
  expect names_run(plan) == ["proton", "hot carbon", "HSQC"]
  expect plan.runs.map(run => run.slot.end) == [at(18, 14), at(20, 58), at(23, 18)]
  expect plan.left_out
    == [LeftOut { place: night.Place { sample: 1, experiment: 1 }, reason: :too_hot }]
  expect plan.minutes_used() == 318
}

test "an experiment that's left out causes no setup, and a shorter one can follow it" {
  var queue = small_night()
  queue.samples[0].experiments[1].minutes = 900
  plan = Plan.new(queue)
  expect names_run(plan) == ["proton", "HSQC"]
  expect plan.runs[1].slot.setup.minutes() == 4 + 13 + 6
}

test "a sample whose first experiment is left out is loaded for its second" {
  var queue = small_night()
  queue.samples[1].experiments.reverse()
  expect Plan.new(queue).runs[2].slot.setup.loading is not none
}

test "a sample with nothing to run is never loaded" {
  empty = Sample { name: "empty", group: "Okafor" }
  expect Plan.new(Night { samples: [empty] }).minutes_used() == 0
  expect Plan.new(Night {}).minutes_used() == 0
}

test "two samples with one name are each loaded" {
  twin = Sample { name: "twin", group: "Okafor", experiments: [experiment("a", 10)] }
  expect Plan.new(Night { samples: [twin, twin] }).minutes_used() == 28
}

// Counts the minutes one at a time.
fn model_wait(queue: Night, from: Int, to: Int) -> Int {
  var minutes = 0
  while minutes * queue.instrument.degrees_per_minute < (to - from).abs() { minutes += 1 }
  if minutes == 0 { 0 } else { minutes + queue.instrument.settle_minutes }
}

fn model_safe(queue: Night, sample: Sample) -> List<Int> {
  var safe = List<Int>()
  for degrees in queue.instrument.loading_range.low..=queue.instrument.loading_range.high {
    if sample.allowed.low <= degrees <= sample.allowed.high { safe.push(degrees) }
  }

  safe
}

// Tries every pair of temperatures for ejecting and loading, and returns the waits and the pair.
fn model_exchange(
  queue: Night,
  now: Int,
  exits: [Int],
  entries: [Int],
  target: Int,
) -> (Int, Int, Int) {
  choices = exits.flat_map(exit => entries.map(entry => {
    waits = model_wait(queue, now, exit)
      + model_wait(queue, exit, entry)
      + model_wait(queue, entry, target)
    (waits, entry != now, (entry - target).abs(), (exit - entry).abs(), exit, entry)
  }))

  (waits, _, _, _, exit, entry) = choices.min() else panic("there's no way")
  (waits, exit, entry)
}

// Tries every temperature for ejecting the last sample, and returns the closing wait and the best.
fn model_closing(queue: Night, now: Int, exits: [Int]) -> (Int, Int) {
  target = queue.instrument.morning_temperature else {
    nearest = exits.min_by(exit => (exit - now).abs()) else panic("there's no way")
    return (model_wait(queue, now, nearest), nearest)
  }

  choices = exits.map(exit => {
    (model_wait(queue, now, exit) + model_wait(queue, exit, target), (exit - target).abs(), exit)
  })

  (waits, _, exit) = choices.min() else panic("there's no way")
  (waits, exit)
}

// A plain version of the rules. Returns when each experiment that runs ends, how warm the probe is
// when it's emptied and loaded for it, how the night would close, and why each other one doesn't
// run.
fn model(queue: Night) -> Map<Text, Text> {
  instrument = queue.instrument
  var outcomes = Map<Text, Text>(), inside = "", now: Int = instrument.start
  var temperature: Int = instrument.temperature, tuned: Text = instrument.nucleus
  var exits: List<Int> = [temperature]
  for sample in queue.samples {
    safe = model_safe(queue, sample)
    for item in sample.experiments {
      outcomes[item.name] = if item.temperature > sample.allowed.high {
        "too_hot"
      } else if item.temperature < sample.allowed.low {
        "too_cold"
      } else if not safe.is_empty() {
        var end = now + item.minutes, exchange = ""
        if tuned != item.nucleus { end += instrument.tune_minutes }
        if inside == sample.name {
          end += model_wait(queue, temperature, item.temperature)
        } else {
          (waits, exit, entry) = model_exchange(queue, temperature, exits, safe, item.temperature)
          end += waits + instrument.load_minutes
          exchange = "{if inside == "" { "" } else { ", ejected at {exit}" }}, loaded at {entry}"
        }

        ways_out: List<Int> = if safe.has(item.temperature) { [item.temperature] } else { safe }
        (closing, out_at) = model_closing(queue, item.temperature, ways_out)
        morning = end + closing
        if sample.spoils_at is some(limit) and limit < min(end, instrument.end) {
          if limit > instrument.start { "spoils_during_night" } else { "spoils_before_night" }
        } else if morning > instrument.end {
          "no_time"
        } else {
          (now, inside, temperature, tuned) = (end, sample.name, item.temperature, item.nucleus)
          exits = ways_out
          "{end}{exchange}, out at {out_at}, over by {morning}"
        }
      } else {
        "unloadable"
      }
    }
  }

  outcomes
}

test "the plan is the plain version's, whose setup is the shortest that's safe" (
  drawn: DrawnNight,
) {
  plan = Plan.new(drawn.night())
  var outcomes = Map<Text, Text>()
  for run in plan.runs {
    slot = run.slot
    ejected = slot.setup.ejecting.map(eject => ", ejected at {eject.temperature}") else ""
    loaded = slot.setup.loading.map(load => ", loaded at {load.temperature}") else ""
    closed =
      ", out at {slot.closing.ejecting.temperature}, over by {slot.end + slot.closing.minutes()}"
    outcomes[plan.experiment(run.place).name] = "{slot.end}{ejected}{loaded}{closed}"
  }

  for item in plan.left_out {
    outcomes[plan.experiment(item.place).name] = item.reason.name
  }

  expect outcomes == model(drawn.night())
}
