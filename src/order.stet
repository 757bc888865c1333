// The orders that a queue may be put in, going by places alone. Nothing here asks what would run.
import ./night { Item, Night, Place, Sample }

// A queue rearranged. `samples` has their present positions, from the top of the new order.
// `experiments[s]` is the same for the experiments of the sample that's now at position s.
pub data Order { samples: List<Size>, experiments: List<List<Size>> }

pub fn Order.present(queue: Night) -> Order {
  Order {
    samples: positions(queue.samples.size),
    experiments: queue.samples.map(sample => positions(sample.experiments.size)),
  }
}

fn positions(count: Size) -> List<Size> { List.filled_by(count, position => position) }

pub fn Order.applied_to(self, queue: Night) -> Night {
  samples = @samples.map(position => {
    sample = queue.samples[position]
    Sample { ..sample, experiments: @experiments[position].map(index => sample.experiments[index]) }
  })

  Night { ..queue, samples }
}

// Returns where an item of the present queue is in this order.
pub fn Order.destination(self, item: Item) -> Item {
  sample = @samples.find(item.sample_position()) else panic("an order has every sample")
  :experiment(place) = item else return :sample(sample)
  experiment =
    @experiments[place.sample].find(place.experiment) else panic("an order has every experiment")
  :experiment(Place { sample, experiment })
}

// A sample's experiments from `start` up to `end`, which are all at one temperature.
data Stretch { start: Size, end: Size }

// What may change places: the samples at the `unpinned` positions, and the experiments within each
// stretch. `stretches[s]` is for the sample that's now at position s, and is empty if that's
// pinned.
pub type Freedom { unpinned: List<Size>, stretches: List<List<Stretch>> }

pub fn Freedom.new(queue: Night) -> Freedom {
  Freedom {
    unpinned: positions(queue.samples.size)
      .filter(position => not queue.samples[position].is_pinned),
    stretches: queue.samples.map(sample => stretches_of(sample)),
  }
}

fn stretches_of(sample: Sample) -> List<Stretch> {
  if sample.is_pinned { return [] }
  var stretches = List<Stretch>(), start: Size = 0
  for chunk in sample.experiments.chunks_by(experiment => experiment.temperature) {
    stretches.push(Stretch { start, end: start + chunk.size })
    start += chunk.size
  }

  stretches
}

// The number of orders is a product of factorials, so this stops as soon as it's too large.
pub fn Freedom.allows_at_most(self, limit: Size) -> Bool {
  var count = 1
  for size in [@unpinned.size] + @stretches.flatten().map(stretch => stretch.end - stretch.start) {
    for factor in 2..=size {
      count *= factor
      if count > limit { return false }
    }
  }

  count <= limit
}

// Steps to the next allowed order, or returns false after the last. From the present order, this
// visits them all, and each would win a tie with those after it.
pub fn Freedom.advance(self, edit order: Order) -> Bool {
  for sample in reverse order.samples {
    for stretch in reverse @stretches[sample] {
      if next_permutation(edit order.experiments[sample][stretch.start..stretch.end]) {
        return true
      }
    }
  }

  var samples = @unpinned_samples(order)
  has_next = next_permutation(edit samples)
  @place_unpinned(edit order, samples)
  has_next
}

// The block from `start` up to `middle` moves past the one from `middle` up to `end`.
pub data BlockMove { start: Size, middle: Size, end: Size }

// Samples are counted as if the pinned weren't there. `sample` is a present position.
pub type Move = samples(BlockMove) | swap(Size, Size) | experiments(sample: Size, BlockMove)

// Returns each allowed move once. They're the same from any allowed order.
pub fn Freedom.moves(self) -> List<Move> {
  var moves = block_moves(@unpinned.size).map(block_move => Move.samples(block_move))
  for first in 0..@unpinned.size {
    // Swapping two neighbours is already one of the block moves.
    for second in first + 2..@unpinned.size { moves.push(:swap(first, second)) }
  }

  for sample, stretches in @stretches {
    for stretch in stretches {
      for from in stretch.start..stretch.end {
        for to in from + 1..stretch.end {
          // The first goes down to the last's place, or the last comes up to the first's.
          down = BlockMove { start: from, middle: from + 1, end: to + 1 }
          moves.push(:experiments(sample, down))
          if to > from + 1 {
            moves.push(:experiments(sample, BlockMove { ..down, middle: to }))
          }
        }
      }
    }
  }

  moves
}

fn block_moves(count: Size) -> List<BlockMove> {
  var all = List<BlockMove>()
  for start in 0..count {
    for middle in start + 1..count {
      for end in middle + 1..=count { all.push(BlockMove { start, middle, end }) }
    }
  }

  all
}

pub fn Freedom.moved(self, take order: Order, move: Move) -> Order {
  match move {
    :samples(block_move) => {
      var samples = @unpinned_samples(order)
      block_move.apply(edit samples)
      @place_unpinned(edit order, samples)
    }
    :swap(first, second) => order.samples.swap(@unpinned[first], @unpinned[second])
    :experiments(sample, block_move) => block_move.apply(edit order.experiments[sample])
  }

  order
}

fn BlockMove.apply(self, edit items: [Size]) { items[@start..@end].rotate_left(@middle - @start) }

fn Freedom.unpinned_samples(self, order: Order) -> List<Size> {
  @unpinned.map(position => order.samples[position])
}

fn Freedom.place_unpinned(self, edit order: Order, samples: [Size]) {
  for i, position in @unpinned { order.samples[position] = samples[i] }
}

// Steps to the next arrangement in dictionary order. After the last, it goes back to the first and
// returns false.
fn next_permutation(edit items: [Size]) -> Bool {
  for pivot in reverse 0..items.size - 1 {
    if items[pivot] > items[pivot + 1] { continue }
    larger = items.find_last_where(item => item > items[pivot]) else panic("the items all differ")
    items.swap(pivot, larger)
    items[pivot + 1..].reverse()
    return true
  }

  items.reverse()
  false
}
