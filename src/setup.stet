// The waits between one experiment and the next, and whether the next can run at all.
import ./night { Experiment, Instrument, Range, Sample }
import ./nucleus { Nucleus }
import ./units { Celsius, Minutes, MinutesOrZero, Time }

// The instrument as an experiment leaves it. `sample` is a position in the queue.
pub data Probe { free_at: Time, sample: Size?, temperature: Celsius, nucleus: Nucleus }

// The longest is a degree a minute across all temperatures, and then a day to settle.
pub type Wait = Int where 0 <= it <= 1272 + 1440

// The last sample comes out, the empty probe takes `wait` minutes to reach `temperature`, and then
// the new sample goes in.
pub data Loading { wait: Wait, temperature: Celsius, minutes: Minutes }

// These happen in order. There's no loading if the sample is in already.
pub data Setup { loading: Loading?, settling: Wait, tuning: MinutesOrZero }

pub fn Setup.minutes(self) -> Size {
  (if @loading is some(load) { load.wait + load.minutes } else { 0 }) + @settling + @tuning
}

// Why an experiment is left out. If several apply, it's the first.
pub table Reason | short: Str     | label: Str {
  too_hot        | "too hot"      | "too hot for the sample"
  too_cold       | "too cold"     | "too cold for the sample"
  unloadable     | "can't load"   | "the instrument can't load within the sample's range"
  spoils         | "spoils first" | "the sample spoils before it would end"
  no_time        | "no time"      | "it wouldn't end by morning"
}

pub data Slot { start: Time, setup: Setup, end: Time }

pub spec fn is_within(temperature: Int, range: Range) -> Bool {
  range.low <= temperature <= range.high
}

// A part of a minute counts as a whole one.
spec fn is_wait_for(instrument: Instrument, from: Int, to: Int, wait: Int) -> Bool {
  ramp = wait - instrument.settle_minutes
  rate = instrument.degrees_per_minute
  if from == to { wait == 0 } else { (ramp - 1) * rate < (to - from).abs() <= ramp * rate }
}

// Whether the setup has just the waits that it takes to get from `probe` to the experiment.
pub spec fn is_setup_from(
  instrument: Instrument,
  probe: Probe,
  position: Int,
  experiment: Experiment,
  setup: Setup,
) -> Bool {
  is_loaded = probe.sample is some(inside) and inside == position
  tuning = if probe.nucleus == experiment.nucleus { 0 } else { instrument.tune_minutes }
  setup.tuning == tuning and match setup.loading {
    none => is_loaded
      and is_wait_for(instrument, probe.temperature, experiment.temperature, setup.settling)
    some(load) => not is_loaded
      and load.minutes == instrument.load_minutes
      and is_wait_for(instrument, probe.temperature, load.temperature, load.wait)
      and is_wait_for(instrument, load.temperature, experiment.temperature, setup.settling)
  }
}

pub spec fn is_loaded_safely(instrument: Instrument, sample: Sample, setup: Setup) -> Bool {
  if setup.loading is some(load) {
    is_within(load.temperature, sample.allowed)
      and is_within(load.temperature, instrument.loading_range)
  }
}

pub spec fn setup_minutes(setup: Setup) -> Int {
  (if setup.loading is some(load) { load.wait + load.minutes } else { 0 })
    + setup.settling
    + setup.tuning
}

fn temperature_wait(instrument: Instrument, from: Celsius, to: Celsius) -> Wait {
  claim is_wait_for(instrument, from, to, result)

  if from == to { return 0 }
  (to - from).abs().ceil_div(instrument.degrees_per_minute) + instrument.settle_minutes
}

// Loads at once if that's safe, and otherwise as near to the target as is safe.
fn loading_temperature(first: Range, second: Range, now: Celsius, target: Celsius) -> Celsius? {
  claim (result is none) == (first.high < second.low or second.high < first.low)
  claim if result is some(chosen) { is_within(chosen, first) and is_within(chosen, second) }
  claim if is_within(now, first) and is_within(now, second) { result == some(now) }

  low = max(first.low, second.low)
  high = min(first.high, second.high)
  if low > high { return none }
  if low <= now <= high { now } else { target.clamp(low, high) }
}

// Returns none if there's no temperature at which the sample can be loaded.
fn work_out(
  instrument: Instrument,
  probe: Probe,
  position: Size,
  sample: Sample,
  experiment: Experiment,
) -> Setup? {
  target = experiment.temperature
  tuning = if probe.nucleus == experiment.nucleus { 0 } else { instrument.tune_minutes }
  if probe.sample == some(position) {
    settling = temperature_wait(instrument, probe.temperature, target)
    return Setup { loading: none, settling, tuning }
  }

  temperature =
    try loading_temperature(sample.allowed, instrument.loading_range, probe.temperature, target)

  wait = temperature_wait(instrument, probe.temperature, temperature)
  Setup {
    loading: Loading { wait, temperature, minutes: instrument.load_minutes },
    settling: temperature_wait(instrument, temperature, target),
    tuning,
  }
}

// Fits an experiment in straight after whatever left the probe as it is, or fails with a Reason.
// `position` is where its sample is in the queue.
pub fn fit(
  instrument: Instrument,
  probe: Probe,
  position: Size,
  sample: Sample,
  experiment: Experiment,
) -> Slot {
  claim if succeeds {
    is_setup_from(instrument, probe, position, experiment, result.setup)
      and is_loaded_safely(instrument, sample, result.setup)
      and is_within(experiment.temperature, sample.allowed)
      and result.start == probe.free_at
      and result.end == result.start + setup_minutes(result.setup) + experiment.minutes
      and result.end <= instrument.end
      and (if sample.spoils_at is some(limit) { result.end <= limit })
  }

  if experiment.temperature > sample.allowed.high { fail Reason.too_hot }
  if experiment.temperature < sample.allowed.low { fail Reason.too_cold }
  setup = work_out(instrument, probe, position, sample, experiment) else fail Reason.unloadable
  end = probe.free_at + setup.minutes() + experiment.minutes
  if sample.spoils_at is some(limit) and limit < instrument.end and end > limit {
    fail Reason.spoils
  }

  if end > instrument.end { fail Reason.no_time }
  Slot { start: probe.free_at, setup, end }
}
