// The forms for adding and editing: their fields, and how what's typed gets into the queue.
import unicode
import ./change { Change }
import ./night {
  DegreesPerMinute, Experiment, Instrument, Item, Name, Night, Place, Range, Sample,
  any_temperature,
}
import ./nucleus { Nucleus }
import ./units { Celsius, Minutes, MinutesOrZero, Time, clock_text, length_text }

pub table Field     | label: Str         | hint: Str {
  name              | "Name"             | ""
  group             | "Research group"   | ""
  lowest            | "Lowest °C"        | "no limit"
  highest           | "Highest °C"       | "no limit"
  spoils_at         | "Spoils at"        | "never, or a time such as 02:30"
  nucleus           | "Nucleus"          | ""
  temperature       | "Temperature °C"   | ""
  length            | "Takes"            | "such as 45 or 1h30"
  start             | "Night starts"     | ""
  end               | "Night ends"       | ""
  first_nucleus     | "Starts tuned to"  | ""
  first_temperature | "Starts at °C"     | ""
  morning           | "Morning °C"       | "wherever the night leaves it"
  lowest_loading    | "Loads from °C"    | ""
  highest_loading   | "Loads up to °C"   | ""
  loading           | "Loading takes"    | ""
  tuning            | "Tuning takes"     | ""
  rate              | "Degrees a minute" | ""
  settling          | "Settling takes"   | ""
}

// If nothing is typed, the field holds `fallback`, which is shown in place of its hint.
pub data Entry { field: Field, typed: Text = "", fallback: Text = "" }

// What a form is about. For something new, this has the position that it will get.
pub type Subject =
  | new_sample(Size)
  | sample(Size)
  | new_experiment(Place)
  | experiment(Place)
  | instrument

pub data Invalid { field: Field, advice: Text }

pub data Form { subject: Subject, title: Text, entries: List<Entry>, problem: Invalid? = none }

// Returns advice to show below the fields. Unlike a hint, it stays when something is typed.
pub fn Form.note(self) -> Str? {
  if @subject is not :new_sample(_) | :sample(_) { return none }
  "12:00 to 23:59 means today.\nLeave the time empty if the sample lasts the night."
}

pub fn Form.for_new_sample(position: Size) -> Form {
  fields: List<Field> = [:name, :group, :lowest, :highest, :spoils_at]
  entries = fields.map(field => Entry { field })
  Form { subject: :new_sample(position), title: "New sample", entries }
}

pub fn Form.for_new_experiment(queue: Night, place: Place) -> Form {
  Form {
    subject: :new_experiment(place),
    title: "New experiment on {queue.samples[place.sample].name}",
    entries: [
      Entry { field: :name },
      Entry { field: :length },
      Entry { field: :nucleus, fallback: queue.instrument.nucleus },
      Entry { field: :temperature, fallback: "{queue.instrument.temperature}" },
    ],
  }
}

pub fn Form.for_item(queue: Night, item: Item) -> Form {
  sample = queue.samples[item.sample_position()]
  match item {
    :sample(position) => Form {
      subject: :sample(position),
      title: "Edit sample",
      entries: sample_entries(sample),
    }
    :experiment(place) => Form {
      subject: :experiment(place),
      title: "Edit experiment on {sample.name}",
      entries: experiment_entries(sample.experiments[place.experiment]),
    }
  }
}

pub fn Form.for_instrument(instrument: Instrument) -> Form {
  morning = instrument.morning_temperature.map(degrees => "{degrees}") else ""
  Form {
    subject: :instrument,
    title: "Instrument",
    entries: [
      Entry { field: :start, typed: clock_text(instrument.start) },
      Entry { field: :end, typed: clock_text(instrument.end) },
      Entry { field: :first_nucleus, typed: instrument.nucleus },
      Entry { field: :first_temperature, typed: "{instrument.temperature}" },
      Entry { field: :morning, typed: morning },
      Entry { field: :lowest_loading, typed: "{instrument.loading_range.low}" },
      Entry { field: :highest_loading, typed: "{instrument.loading_range.high}" },
      Entry { field: :loading, typed: length_text(instrument.load_minutes) },
      Entry { field: :tuning, typed: length_text(instrument.tune_minutes) },
      Entry { field: :rate, typed: "{instrument.degrees_per_minute}" },
      Entry { field: :settling, typed: length_text(instrument.settle_minutes) },
    ],
  }
}

fn sample_entries(sample: Sample) -> List<Entry> {
  (low, high) = (sample.allowed.low, sample.allowed.high)
  [
    Entry { field: :name, typed: sample.name },
    Entry { field: :group, typed: sample.group },
    Entry { field: :lowest, typed: if low == any_temperature.low { "" } else { "{low}" } },
    Entry { field: :highest, typed: if high == any_temperature.high { "" } else { "{high}" } },
    Entry { field: :spoils_at, typed: sample.spoils_at.map(time => clock_text(time)) else "" },
  ]
}

fn experiment_entries(experiment: Experiment) -> List<Entry> {
  [
    Entry { field: :name, typed: experiment.name },
    Entry { field: :length, typed: length_text(experiment.minutes) },
    Entry { field: :nucleus, typed: experiment.nucleus },
    Entry { field: :temperature, typed: "{experiment.temperature}" },
  ]
}

// Returns where the form's sample or experiment is, once the form has been applied.
pub fn Form.item(self) -> Item? {
  match @subject {
    :new_sample(position) | :sample(position) => Item.sample(position)
    :new_experiment(place) | :experiment(place) => Item.experiment(place)
    :instrument => none
  }
}

// Puts what was typed into the queue, or fails with Invalid.
pub fn Form.apply(self, edit queue: Night) -> Change {
  match @subject {
    :new_sample(position) => {
      queue.samples.insert(position, @read_sample(false, []))
      :added(@name(:name))
    }
    :sample(position) => {
      was = queue.samples[position]
      queue.samples[position] = @read_sample(was.is_pinned, copy was.experiments)
      :edited(@name(:name))
    }
    :new_experiment(place) => {
      queue.samples[place.sample].experiments.insert(place.experiment, @read_experiment())
      :added(@name(:name))
    }
    :experiment(place) => {
      queue.samples[place.sample].experiments[place.experiment] = @read_experiment()
      :edited(@name(:name))
    }
    :instrument => {
      queue.instrument = @read_instrument()
      :instrument
    }
  }
}

fn Form.read_sample(self, is_pinned: Bool, take experiments: List<Experiment>) -> Sample {
  name = @name(:name)
  group = @name(:group)
  low = if @text(:lowest).is_empty() { any_temperature.low } else { @celsius(:lowest) }
  high = if @text(:highest).is_empty() { any_temperature.high } else { @celsius(:highest) }
  allowed = range(low, high, :highest)
  spoils_at: Time? = if @text(:spoils_at).is_empty() { none } else { @time(:spoils_at) }
  Sample { name, group, allowed, spoils_at, is_pinned, experiments }
}

fn Form.read_experiment(self) -> Experiment {
  Experiment {
    name: @name(:name),
    minutes: @minutes(:length),
    nucleus: @nucleus(:nucleus),
    temperature: @celsius(:temperature),
  }
}

fn Form.read_instrument(self) -> Instrument {
  start = @time(:start)
  end = @time(:end)
  if end <= start {
    fail Invalid { field: :end, advice: "must be after {clock_text(start)}, and before noon" }
  }

  Instrument {
    start,
    end,
    nucleus: @nucleus(:first_nucleus),
    temperature: @celsius(:first_temperature),
    morning_temperature: if @text(:morning).is_empty() { none } else { @celsius(:morning) },
    loading_range: range(@celsius(:lowest_loading), @celsius(:highest_loading), :highest_loading),
    load_minutes: @minutes(:loading),
    tune_minutes: @minutes(:tuning),
    degrees_per_minute: @rate(:rate),
    settle_minutes: @minutes_or_zero(:settling),
  }
}

fn range(low: Celsius, high: Celsius, field: Field) -> Range {
  if low > high { fail Invalid { field, advice: "can't be below {low}" } }
  Range { low, high }
}

fn Form.text(self, field: Field) -> Str {
  entry = @entries.first_where(entry => entry.field == field) else panic("no such field")
  typed = unicode.trim(entry.typed)
  if typed.is_empty() { entry.fallback } else { typed }
}

fn Form.name(self, field: Field) -> Name {
  Name.of(@text(field)) else fail Invalid { field, advice: "can't be blank" }
}

fn Form.celsius(self, field: Field) -> Celsius {
  units.parse_celsius(@text(field))
    else fail Invalid { field, advice: "must be a whole number from -273 to 999" }
}

fn Form.time(self, field: Field) -> Time {
  units.parse_clock(@text(field))
    else fail Invalid { field, advice: "must be a 24-hour time, such as 02:30" }
}

fn Form.minutes(self, field: Field) -> Minutes {
  if units.parse_length(@text(field)) is some(minutes) and minutes > 0 { return minutes }
  fail Invalid { field, advice: "must be from 1 minute to 24h, such as 45 or 1h30" }
}

fn Form.minutes_or_zero(self, field: Field) -> MinutesOrZero {
  units.parse_length(@text(field)) else fail Invalid { field, advice: "must be from 0 to 24h" }
}

fn Form.rate(self, field: Field) -> DegreesPerMinute {
  if @text(field).to_int() is some(number) and DegreesPerMinute.of(number) is some(rate) {
    return rate
  }

  fail Invalid { field, advice: "must be a whole number from 1 to 999" }
}

fn Form.nucleus(self, field: Field) -> Nucleus {
  nucleus.parse(@text(field))
    else fail Invalid { field, advice: "must be one such as 1H, 13C or 31P" }
}
