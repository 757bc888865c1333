// A slow, plain version of the rules for proposing an order. It works on whole queues, in which no
// two samples or experiments may have the same name.
import unicode
import ../night { Experiment, Night, Sample }
import ../schedule { Plan }

fn permutations<T: Copy>(items: [T]) -> List<List<T>> {
  if items.is_empty() { return [[]] }
  var all = List<List<T>>()
  for i, first in items {
    for rest in permutations(items[..i] + items[i + 1..]) { all.push([first] + rest) }
  }

  all
}

// Numbers each experiment's stretch, by counting the changes of temperature before it.
fn stretch_of(sample: Sample, experiment: Experiment) -> Int {
  var changes = 0
  for i, item in sample.experiments {
    if i > 0 and item.temperature != sample.experiments[i - 1].temperature { changes += 1 }
    if item == experiment { return changes }
  }

  panic("it isn't this sample's")
}

fn may_follow(sample: Sample, experiments: [Experiment]) -> Bool {
  if sample.is_pinned { return experiments == sample.experiments }
  experiments.map(item => stretch_of(sample, item)).is_sorted()
}

// Returns every order that the rules on places allow, with those that win a tie first.
pub fn all_orders(queue: Night) -> List<Night> {
  var orders = List<Night>()
  for samples in permutations(queue.samples) {
    if queue.samples.any(s => s.is_pinned and samples.find(s) != queue.samples.find(s)) { continue }
    var starts: List<List<Sample>> = [[]]
    for sample in samples {
      choices = permutations(sample.experiments).filter(items => may_follow(sample, items))
      starts = starts.flat_map(start => choices.map(experiments => {
        start + [Sample { ..sample, experiments }]
      }))
    }

    for whole in starts { orders.push(Night { ..queue, samples: whole }) }
  }

  orders.sorted_by(order => tie_rank(queue, order))
}

// Takes out the items from `start` up to `end`, and returns each way to put them back elsewhere.
fn reinserted<T: Copy>(items: [T], start: Size, end: Size) -> List<List<T>> {
  rest = items[..start] + items[end..]
  var ways = List<List<T>>()
  for to in 0..=rest.size {
    if to != start { ways.push(rest[..to] + items[start..end] + rest[to..]) }
  }

  ways
}

// Returns every order that's one move away, some of them twice.
pub fn neighbors(queue: Night) -> List<Night> {
  var orders = List<Night>()
  unpinned = queue.samples.filter(sample => not sample.is_pinned)
  for start in 0..unpinned.size {
    for end in start + 1..=unpinned.size {
      for way in reinserted(unpinned, start, end) {
        var samples = copy way
        for position, sample in queue.samples {
          if sample.is_pinned { samples.insert(position, sample) }
        }

        orders.push(Night { ..queue, samples })
      }
    }
  }

  for position, sample in queue.samples {
    for earlier, other in queue.samples[..position] {
      var order = copy queue
      order.samples.swap(earlier, position)
      if not sample.is_pinned and not other.is_pinned { orders.push(order) }
    }

    for index in 0..sample.experiments.size {
      for experiments in reinserted(sample.experiments, index, index + 1) {
        var order = copy queue
        order.samples[position].experiments = experiments
        if may_follow(sample, experiments) { orders.push(order) }
      }
    }
  }

  orders
}

// Reads the samples from the top and then the experiments, and says how high each is now.
fn tie_rank(queue: Night, order: Night) -> (List<Size>, List<Size>) {
  (samples, experiments) = (sample_names(queue), experiment_names(queue))
  (
    sample_names(order).map(name => samples.find(name) else panic("no such sample")),
    experiment_names(order).map(name => experiments.find(name) else panic("no such experiment")),
  )
}

fn sample_names(queue: Night) -> List<Text> { queue.samples.map(sample => sample.name) }

fn experiment_names(queue: Night) -> List<Text> {
  queue.samples.flat_map(sample => sample.experiments.map(item => item.name))
}

// Returns the names of the experiments that run.
pub fn running(queue: Night) -> List<Text> {
  plan = Plan.new(queue)
  plan.runs.map(run => plan.experiment(run.place).name)
}

pub fn keeps_pinned_runs(queue: Night, order: Night) -> Bool {
  (before, after) = (running(queue), running(order))
  pinned = queue.samples.filter(sample => sample.is_pinned).flat_map(sample => sample.experiments)
  pinned.all(item => after.has(item.name) or not before.has(item.name))
}

// Of two orders, the better has the smaller list.
pub fn badness(queue: Night) -> List<Int> {
  runs = running(queue)
  var perishable_left_out = 0, left_out = 0, measuring = 0
  var groups = Set<Text>(), served = Set<Text>()
  for sample in queue.samples {
    groups.add(unicode.lower(sample.group))
    for item in sample.experiments {
      if runs.has(item.name) {
        served.add(unicode.lower(sample.group))
        measuring += item.minutes
      } else {
        left_out += 1
        if sample.spoils_at is not none { perishable_left_out += 1 }
      }
    }
  }

  setup = Plan.new(queue).minutes_used() - measuring
  idle_groups = groups.size - served.size
  [perishable_left_out, idle_groups, left_out, -measuring, setup]
}
