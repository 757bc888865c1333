// Why an allowed order has just the samples and experiments that the queue had, and each sample
// the same temperatures.
part of proposal

proof fn loses_nothing(before: Night, order: Order, after: Night) {
  require is_allowed(before, order), is_arranged(before, order, after)
  claim is_reordering(before, after)

  shuffled = order.samples.map(from => before.samples[from])
  shuffle_permutes(before.samples, order.samples)
  prove after.samples.map(s => emptied(s)) == shuffled.map(s => emptied(s))
  permutation_map(shuffled, before.samples, s => emptied(s))
  prove every experiment: Experiment {
    copies_in(after, experiment) == copies_in(before, experiment)
  } by {
    prove every to, from in order.samples {
      after.samples[to].experiments.count_of(experiment)
        == shuffled[to].experiments.count_of(experiment)
    } by {
      shuffle_permutes(before.samples[from].experiments, order.experiments[from])
    }

    permutation_sum(shuffled, before.samples, sample => sample.experiments.count_of(experiment))
  }
}

proof fn keeps_temperatures(before: Night, order: Order, after: Night) {
  require is_allowed(before, order), is_arranged(before, order, after)
  claim every to, from in order.samples {
    temperatures(after.samples[to]) == temperatures(before.samples[from])
  }
}

proof fn shuffle_permutes<T: Exact>(items: [T], indexes: [Size]) {
  require is_shuffle(indexes, items.size)
  claim is_permutation(indexes.map(index => items[index]), items)

  first = items.first() else return
  (numbers, all) = (indexes.map(index => Int(index)), range_list(0, items.size))
  prove every x: Int { numbers.count_of(x) == all.count_of(x) } by { count_in_range(items.size, x) }
  prove is_permutation(numbers, all)
  permutation_map(numbers, all, index => items.get(index) else first)
  prove identical(all.map(index => items.get(index) else first), items)
  prove identical(
    numbers.map(index => items.get(index) else first),
    indexes.map(index => items[index]),
  )
}

proof fn count_in_range(count: Int, x: Int) {
  claim range_list(0, count).count_of(x) == if 0 <= x < count { 1 } else { 0 }

  if count > 0 { count_in_range(count - 1, x) }
}
