// What the manager enters: the instrument's settings, and the queue of samples with their
// experiments. Nothing here says when anything runs.
import json { Json }
import ./nucleus { Nucleus }
import ./units { Celsius, Minutes, MinutesOrZero, Time }

pub type Name = Text where not it.is_blank(), "can't be blank"

// Both ends are included.
pub data Range { low: Celsius, high: Celsius } where low <= high, "low is above high"

pub const any_temperature = Range { low: -273, high: 999 }

pub type DegreesPerMinute = Int where 1 <= it <= 999

pub data Instrument {
  start: Time = 6 * 60,
  end: Time = 20 * 60,
  // How the day's last user leaves it. The probe is empty.
  temperature: Celsius = 25,
  nucleus: Nucleus = "1H",
  // Where a night in which anything runs leaves the probe, for the morning's first user.
  morning_temperature: Celsius? = none,
  // The temperatures at which it can take in a sample.
  loading_range: Range = Range { low: 5, high: 60 },
  load_minutes: Minutes = 4,
  tune_minutes: Minutes = 6,
  degrees_per_minute: DegreesPerMinute = 2,
  settle_minutes: MinutesOrZero = 10,
} where start < end, "the night must start before it ends"

pub data Experiment { name: Name, nucleus: Nucleus, temperature: Celsius, minutes: Minutes }

pub data Sample {
  name: Name,
  group: Name,
  allowed: Range = any_temperature,
  spoils_at: Time? = none,
  // A proposal leaves a pinned sample where it is. The manager can still move it.
  is_pinned: Bool = false,
  experiments: List<Experiment> = [],
}

pub data Night { instrument: Instrument = Instrument {}, samples: List<Sample> = [] }

pub Night is Json { is_saved = true }

pub fn Night.to_json(self) -> Text { json.pretty(json.encode(self)) + "\n" }

// An unknown field is refused, because the next save would drop it.
pub fn Night.from_json(bytes: [u8]) -> Night { json.decode_saved<Night>(bytes) }

// Where an experiment is in the queue.
pub data Place { sample: Size, experiment: Size }

// A line of the queue.
pub type Item = sample(Size) | experiment(Place)

pub fn Item.sample_position(self) -> Size {
  match self {
    :sample(position) => position
    :experiment(place) => place.sample
  }
}

pub type Direction = up | down

// Returns the position next to this one in a list of that size.
pub fn neighbor(position: Size, size: Size, direction: Direction) -> Size? {
  match direction {
    :up => if position > 0 { position - 1 } else { none }
    :down => if position + 1 < size { position + 1 } else { none }
  }
}

// **Reordering loses nothing.** The settings are the same, and so are the samples and experiments.
pub spec fn is_reordering(before: Night, after: Night) -> Bool {
  after.instrument == before.instrument
    and is_permutation(after.samples.map(s => emptied(s)), before.samples.map(s => emptied(s)))
    and every experiment: Experiment {
      copies_in(after, experiment) == copies_in(before, experiment)
    }
}

pub spec fn emptied(sample: Sample) -> Sample { Sample { ..sample, experiments: [] } }

pub spec fn copies_in(night: Night, experiment: Experiment) -> Int {
  night.samples.sum(sample => sample.experiments.count_of(experiment))
}

// Swaps an item with the next of its kind, and returns where it is now. A sample takes its
// experiments along, and an experiment stays under its sample.
pub fn Night.move(edit self, item: Item, direction: Direction) -> Item {
  claim is_reordering(old self, self)
  claim if item is :sample(_) {
    is_permutation(@samples, old @samples)
  } else {
    every position, sample in @samples {
      is_permutation(sample.experiments, (old @samples)[position].experiments)
    }
  }

  match item {
    :sample(position) => {
      other = neighbor(position, @samples.size, direction) else return item
      @samples.swap(position, other)
      :sample(other)
    }
    :experiment(place) => {
      edit experiments = @samples[place.sample].experiments
      other = neighbor(place.experiment, experiments.size, direction) else return item
      experiments.swap(place.experiment, other)
      :experiment(Place { ..place, experiment: other })
    }
  }
}

// Puts an experiment at the near end of the next sample's, and returns where it is now.
pub fn Night.transfer(edit self, place: Place, direction: Direction) -> Place {
  claim is_reordering(old self, self)

  other = neighbor(place.sample, @samples.size, direction) else return place
  experiment = @samples[place.sample].experiments.remove(place.experiment)
  index = if direction is :up { @samples[other].experiments.size } else { 0 }
  @samples[other].experiments.insert(index, experiment)
  Place { sample: other, experiment: index }
}

pub fn Night.name_of(self, item: Item) -> Str {
  match item {
    :sample(position) => @samples[position].name
    :experiment(place) => @samples[place.sample].experiments[place.experiment].name
  }
}

// Returns the name of what was removed.
pub fn Night.remove(edit self, item: Item) -> Text {
  match item {
    :sample(position) => @samples.remove(position).name
    :experiment(place) => @samples[place.sample].experiments.remove(place.experiment).name
  }
}
