// The waits between one experiment and the next, and whether the next can run at all.
import ./night { Experiment, Instrument, Range, Sample }
import ./nucleus { Nucleus }
import ./units { Celsius, Minutes, MinutesOrZero, Time }

// The instrument as an experiment leaves it. `sample` is a position in the queue.
pub data Probe { free_at: Time, sample: Size?, temperature: Celsius, nucleus: Nucleus }

// The longest is a degree a minute across all temperatures, and then a day to settle.
pub type Wait = Int where 0 <= it <= 1272 + 1440

// The last sample comes out, the empty probe takes `wait` minutes to reach `temperature`, and then
// the new sample goes in.
pub data Loading { wait: Wait, temperature: Celsius, minutes: Minutes }

// These happen in order. There's no loading if the sample is in already.
pub data Setup { loading: Loading?, settling: Wait, tuning: MinutesOrZero }

pub fn Setup.minutes(self) -> Size {
  (if @loading is some(load) { load.wait + load.minutes } else { 0 }) + @settling + @tuning
}

// Why an experiment is left out. If several apply, it's the first.
pub table Reason | short: Str     | label: Str {
  too_hot        | "too hot"      | "too hot for the sample"
  too_cold       | "too cold"     | "too cold for the sample"
  unloadable     | "can't load"   | "the instrument can't load within the sample's range"
  spoils         | "spoils first" | "the sample spoils before it would end"
  no_time        | "no time"      | "it wouldn't end by morning"
}

pub data Slot { start: Time, setup: Setup, end: Time }

pub spec fn is_within(temperature: Int, range: Range) -> Bool {
  range.low <= temperature <= range.high
}

// A part of a minute counts as a whole one.
pub spec fn is_wait_for(instrument: Instrument, from: Int, to: Int, wait: Int) -> Bool {
  ramp = wait - instrument.settle_minutes
  rate = instrument.degrees_per_minute
  if from == to { wait == 0 } else { (ramp - 1) * rate < (to - from).abs() <= ramp * rate }
}

// Whether the setup has just the waits that it takes to get from `probe` to the experiment.
pub spec fn is_setup_from(
  instrument: Instrument,
  probe: Probe,
  position: Int,
  experiment: Experiment,
  setup: Setup,
) -> Bool {
  is_loaded = probe.sample is some(inside) and inside == position
  tuning = if probe.nucleus == experiment.nucleus { 0 } else { instrument.tune_minutes }
  setup.tuning == tuning and match setup.loading {
    none => is_loaded
      and is_wait_for(instrument, probe.temperature, experiment.temperature, setup.settling)
    some(load) => not is_loaded
      and load.minutes == instrument.load_minutes
      and is_wait_for(instrument, probe.temperature, load.temperature, load.wait)
      and is_wait_for(instrument, load.temperature, experiment.temperature, setup.settling)
  }
}

pub spec fn is_loaded_safely(instrument: Instrument, sample: Sample, setup: Setup) -> Bool {
  if setup.loading is some(load) {
    is_within(load.temperature, sample.allowed)
      and is_within(load.temperature, instrument.loading_range)
  }
}

pub spec fn setup_minutes(setup: Setup) -> Int {
  (if setup.loading is some(load) { load.wait + load.minutes } else { 0 })
    + setup.settling
    + setup.tuning
}

// **The best setup.** No safe setup is shorter. Of those that are as short, it loads at the present
// temperature, or else at the nearest to the experiment's.
pub spec fn is_best_setup(
  instrument: Instrument,
  probe: Probe,
  position: Int,
  sample: Sample,
  experiment: Experiment,
  setup: Setup,
) -> Bool {
  opaque
  every other: Setup {
    if is_setup_from(instrument, probe, position, experiment, other)
        and is_loaded_safely(instrument, sample, other) {
      is_tie = setup_minutes(setup) == setup_minutes(other)
      setup_minutes(setup) <= setup_minutes(other)
        and if is_tie and setup.loading is some(ours) and other.loading is some(theirs) {
          wins_tie(ours.temperature, theirs.temperature, probe.temperature, experiment.temperature)
        }
    }
  }
}

spec fn wins_tie(chosen: Int, other: Int, now: Int, target: Int) -> Bool {
  chosen == now or (other != now and (chosen - target).abs() <= (other - target).abs())
}

// **No needless refusal.** Whether there's no safe way to run the experiment next that ends in
// time.
pub spec fn is_impossible(
  instrument: Instrument,
  probe: Probe,
  position: Int,
  sample: Sample,
  experiment: Experiment,
) -> Bool {
  opaque
  not is_within(experiment.temperature, sample.allowed) or every setup: Setup {
    end = probe.free_at + setup_minutes(setup) + experiment.minutes
    if is_setup_from(instrument, probe, position, experiment, setup)
        and is_loaded_safely(instrument, sample, setup) {
      end > instrument.end or (sample.spoils_at is some(limit) and end > limit)
    }
  }
}

// Whether some temperature is in both ranges.
pub spec fn can_load(instrument: Instrument, sample: Sample) -> Bool {
  sample.allowed.low <= instrument.loading_range.high
    and instrument.loading_range.low <= sample.allowed.high
}

// Returns the reason to give for an experiment that's impossible. If its temperatures allow it to
// run, it must be too late, for whichever of morning and spoiling comes first.
pub spec fn reason_for(instrument: Instrument, sample: Sample, experiment: Experiment) -> Reason {
  if experiment.temperature > sample.allowed.high { return :too_hot }
  if experiment.temperature < sample.allowed.low { return :too_cold }
  if not can_load(instrument, sample) { return :unloadable }
  if sample.spoils_at is some(limit) and limit < instrument.end { :spoils } else { :no_time }
}

fn temperature_wait(instrument: Instrument, from: Celsius, to: Celsius) -> Wait {
  claim is_wait_for(instrument, from, to, result)
  claim every other: Wait {
    if is_wait_for(instrument, from, to, other) { other == result }
  }

  if from == to { return 0 }
  (to - from).abs().ceil_div(instrument.degrees_per_minute) + instrument.settle_minutes
}

spec fn is_as_good(
  instrument: Instrument,
  now: Celsius,
  target: Celsius,
  chosen: Celsius,
  other: Celsius,
) -> Bool {
  ours = waits_via(instrument, now, chosen, target)
  theirs = waits_via(instrument, now, other, target)
  ours < theirs or (ours == theirs and wins_tie(chosen, other, now, target))
}

// Returns the safe temperature for loading that makes the waits around it shortest. In a tie,
// that's the present one, or else the nearest to the target.
fn loading_temperature(
  instrument: Instrument,
  allowed: Range,
  now: Celsius,
  target: Celsius,
) -> Celsius? {
  claim if result is some(chosen) {
    is_within(chosen, allowed) and is_within(chosen, instrument.loading_range)
  }

  claim every other: Celsius {
    if is_within(other, allowed) and is_within(other, instrument.loading_range) {
      result is some(chosen) and is_as_good(instrument, now, target, chosen, other)
    }
  }

  low = max(allowed.low, instrument.loading_range.low)
  high = min(allowed.high, instrument.loading_range.high)
  if low > high { return none }

  // Both ramps are rounded up, so the shortest isn't always the nearest, and each has to be tried.
  var best: Celsius = if low <= now <= high { now } else { low }
  var shortest = waits_via(instrument, now, best, target)
  for stop in low..high + 1 {
    invariant low <= best <= high and shortest == waits_via(instrument, now, best, target)
    invariant if low <= now <= high { is_as_good(instrument, now, target, best, now) }
    invariant every other: Celsius {
      if low <= other < stop { is_as_good(instrument, now, target, best, other) }
    }

    waits = waits_via(instrument, now, stop, target)
    is_nearer = best != now and (stop - target).abs() < (best - target).abs()
    if waits < shortest or (waits == shortest and is_nearer) { (best, shortest) = (stop, waits) }
  }

  best
}

fn waits_via(instrument: Instrument, from: Celsius, stop: Celsius, to: Celsius) -> Size {
  temperature_wait(instrument, from, stop) + temperature_wait(instrument, stop, to)
}

// Returns none if there's no temperature at which the sample can be loaded.
fn work_out(
  instrument: Instrument,
  probe: Probe,
  position: Size,
  sample: Sample,
  experiment: Experiment,
) -> Setup? {
  target = experiment.temperature
  tuning = if probe.nucleus == experiment.nucleus { 0 } else { instrument.tune_minutes }
  if probe.sample == some(position) {
    settling = temperature_wait(instrument, probe.temperature, target)
    return Setup { loading: none, settling, tuning }
  }

  temperature = try loading_temperature(instrument, sample.allowed, probe.temperature, target)

  wait = temperature_wait(instrument, probe.temperature, temperature)
  Setup {
    loading: Loading { wait, temperature, minutes: instrument.load_minutes },
    settling: temperature_wait(instrument, temperature, target),
    tuning,
  }
}

// Fits an experiment in straight after whatever left the probe as it is, or fails with a Reason.
// `position` is where its sample is in the queue.
pub fn fit(
  instrument: Instrument,
  probe: Probe,
  position: Size,
  sample: Sample,
  experiment: Experiment,
) -> Slot {
  claim if succeeds {
    is_setup_from(instrument, probe, position, experiment, result.setup)
      and is_loaded_safely(instrument, sample, result.setup)
      and is_best_setup(instrument, probe, position, sample, experiment, result.setup)
      and is_within(experiment.temperature, sample.allowed)
      and result.start == probe.free_at
      and result.end == result.start + setup_minutes(result.setup) + experiment.minutes
      and result.end <= instrument.end
      and (if sample.spoils_at is some(limit) { result.end <= limit })
  }

  claim if fails {
    is_impossible(instrument, probe, position, sample, experiment)
  }

  // A sample that's in the probe already was loadable, if the probe comes from a plan.
  claim if fails Reason(reason)
      and (probe.sample != some(position) or can_load(instrument, sample)) {
    reason == reason_for(instrument, sample, experiment)
  }

  if experiment.temperature > sample.allowed.high { fail Reason.too_hot }
  if experiment.temperature < sample.allowed.low { fail Reason.too_cold }
  setup = work_out(instrument, probe, position, sample, experiment) else fail Reason.unloadable
  end = probe.free_at + setup.minutes() + experiment.minutes
  if sample.spoils_at is some(limit) and limit < instrument.end and end > limit {
    fail Reason.spoils
  }

  if end > instrument.end { fail Reason.no_time }
  Slot { start: probe.free_at, setup, end }
}
