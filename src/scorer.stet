// Scores many orders of one queue, without making a Plan of each. An experiment's setup depends
// only on the one that runs before it, so `setup.fit` is asked once for each pair.
import ./charges
import ./night { Night, Place }
import ./order { Order }
import ./schedule { Plan }
import ./score { Score }
import ./setup { Occupant, Probe }
import ./units { Minutes }

// `must_run` is for an experiment of a pinned sample that runs now.
data Entry { place: Place, minutes: Minutes, must_run: Bool }

// A sample's experiments are the entries from `first` on.
data SampleFacts { first: Size, group: Size, is_perishable: Bool }

// How an experiment runs after a certain other one. Its setup has to begin by `latest_start`.
data Fit { setup: Size, closing: Size, latest_start: Int }
type Link = unknown | impossible | possible(Fit)

pub type Scorer {
  queue: Frozen<Night>,
  samples: List<SampleFacts>,
  entries: List<Entry>,
  group_count: Size,
  // There's a row for each entry that may come before, and a last one for the start of the night.
  links: List<Link>,
  // A rough measure of the time taken so far, in which trying one experiment counts as 1.
  pub readonly work: Int = 0,
}

// `present` is the plan of the queue as it is now.
pub fn Scorer.new(present: Plan) -> Scorer {
  var samples = List<SampleFacts>(), entries = List<Entry>(), groups = Map<Text, Size>()
  for position, sample in present.night.samples {
    group = groups.get_or_insert(charges.group_key(sample.group), groups.size)
    is_perishable = sample.spoils_at is not none
    samples.push(SampleFacts { first: entries.size, group, is_perishable })
    for index, experiment in sample.experiments {
      place = Place { sample: position, experiment: index }
      must_run = sample.is_pinned and present.runs.any(run => run.place == place)
      entries.push(Entry { place, minutes: experiment.minutes, must_run })
    }
  }

  links = List.filled((entries.size + 1) * entries.size, Link.unknown)
  Scorer { queue: Frozen.of(present.night), samples, entries, group_count: groups.size, links }
}

// Returns none if the order would cost a pinned sample an experiment that runs now.
pub fn Scorer.score(edit self, order: Order) -> Score? {
  @work += 1 + @samples.size + @entries.size
  var score = Score { perishable_left_out: 0, idle_groups: 0, left_out: 0, measuring: 0, setup: 0 }
  var is_measured = List.filled(@group_count, false)
  var previous = @entries.size, now: Int = @queue.instrument.start, closing: Size = 0
  for position in order.samples {
    sample = @samples[position]
    for index in order.experiments[position] {
      next = sample.first + index
      entry = @entries[next]
      if @link(previous, next) is :possible(fit) and now <= fit.latest_start {
        (previous, now, closing) = (next, now + fit.setup + entry.minutes, fit.closing)
        score.setup += fit.setup
        score.measuring += entry.minutes
        is_measured[sample.group] = true
      } else {
        if entry.must_run { return none }
        score.left_out += 1
        if sample.is_perishable { score.perishable_left_out += 1 }
      }
    }
  }

  score.setup += closing
  score.idle_groups = is_measured.count(has_time => not has_time)
  score
}

fn Scorer.link(edit self, previous: Size, next: Size) -> Link {
  at = previous * @entries.size + next
  if @links[at] is :unknown {
    @links[at] = link_between(@queue.value, @entries.get(previous)?.place, @entries[next].place)

    // A setup may try each temperature of the loading range.
    range = @queue.instrument.loading_range
    @work += 4 * (range.high - range.low + 1)
  }

  @links[at]
}

// Tries the pair at the start of the night. Starting later changes no wait, and only uses up the
// time that's to spare.
fn link_between(queue: Night, previous: Place?, next: Place) -> Link {
  (instrument, sample) = (queue.instrument, queue.samples[next.sample])
  experiment = sample.experiments[next.experiment]
  probe = probe_at_start(queue, previous)
  slot = setup.fit(instrument, probe, next.sample, sample, experiment) catch _ {
    return :impossible
  }

  closing = slot.closing.minutes()
  var latest_end = instrument.end - closing
  if sample.spoils_at is some(limit) { latest_end = min(latest_end, limit) }
  latest_start = latest_end - (slot.end - slot.start)
  :possible(Fit { setup: slot.setup.minutes(), closing, latest_start })
}

// Returns the instrument as `previous` would leave it, but at the start of the night.
fn probe_at_start(queue: Night, previous: Place?) -> Probe {
  place = previous else return schedule.probe_after(queue, [])
  sample = queue.samples[place.sample]
  experiment = sample.experiments[place.experiment]
  Probe {
    free_at: queue.instrument.start,
    sample: Occupant { position: place.sample, allowed: sample.allowed },
    temperature: experiment.temperature,
    nucleus: experiment.nucleus,
  }
}
