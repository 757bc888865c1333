// The waits between one experiment and the next, and whether the next can run at all.
part setup_rules, setup_lemmas

import ./night { Experiment, Instrument, Range, Sample, any_temperature }
import ./nucleus { Nucleus }
import ./units { Celsius, Minutes, MinutesOrZero, Time }

// The sample that's in the probe. `position` is where it is in the queue.
pub data Occupant { position: Size, allowed: Range }

// The instrument as an experiment leaves it.
pub data Probe { free_at: Time, sample: Occupant?, temperature: Celsius, nucleus: Nucleus }

// The longest is a degree a minute across all temperatures, and then a day to settle.
pub type Wait = Int where 0 <= it <= 1272 + 1440

// The probe takes `wait` minutes to reach `temperature`, and then the sample in it comes out.
pub data Ejecting { wait: Wait, temperature: Celsius }

// The empty probe takes `wait` minutes to reach `temperature`, and then the new sample goes in.
pub data Loading { wait: Wait, temperature: Celsius, minutes: Minutes }

// These happen in order. There's no ejecting or loading if the sample is in already, and no
// ejecting if the probe is empty. `ramp_and_settle` is the wait for the experiment's temperature.
pub data Setup {
  ejecting: Ejecting?,
  loading: Loading?,
  ramp_and_settle: Wait,
  tuning: MinutesOrZero,
}

pub fn Setup.minutes(self) -> Size {
  (if @ejecting is some(eject) { eject.wait } else { 0 })
    + (if @loading is some(load) { load.wait + load.minutes } else { 0 })
    + @ramp_and_settle
    + @tuning
}

// How a night ends. The last sample comes out, and then the empty probe takes `ramp_and_settle`
// minutes to reach the morning temperature, if there is one.
pub data Closing { ejecting: Ejecting, ramp_and_settle: Wait }

pub fn Closing.minutes(self) -> Size { @ejecting.wait + @ramp_and_settle }

// Why an experiment is left out. If several apply, it's the first.
pub table Reason      | short: Str     | label: Str {
  too_hot             | "too hot"      | "too hot for the sample"
  too_cold            | "too cold"     | "too cold for the sample"
  unloadable          | "can't load"   | "the instrument can't load within the sample's range"
  spoils_before_night | "spoils first" | "the sample spoils before the night starts"
  spoils_during_night | "spoils first" | "the sample spoils before it would end"
  no_time             | "no time"      | "it wouldn't end by morning"
}

// The measuring is over at `end`. `closing` only happens if nothing else runs after it.
pub data Slot { start: Time, setup: Setup, end: Time, closing: Closing }

// Fits an experiment in straight after whatever left the probe as it is, or fails with a Reason.
// `position` is where its sample is in the queue.
pub fn fit(
  instrument: Instrument,
  probe: Probe,
  position: Size,
  sample: Sample,
  experiment: Experiment,
) -> Slot {
  claim if succeeds {
    is_setup_from(instrument, probe, position, experiment, result.setup)
      and is_loaded_safely(instrument, sample, result.setup)
      and is_best_setup(instrument, probe, position, sample, experiment, result.setup)
      and is_within(experiment.temperature, sample.allowed)
      and result.start == probe.free_at
      and result.end == result.start + setup_minutes(result.setup) + experiment.minutes
      and is_closing_from(instrument, sample.allowed, experiment.temperature, result.closing)
      and is_best_closing(instrument, sample.allowed, experiment.temperature, result.closing)
      and result.end + closing_wait(result.closing) <= instrument.end
      and (if sample.spoils_at is some(limit) { result.end <= limit })
  }

  claim if fails {
    is_impossible(instrument, probe, position, sample, experiment)
  }

  claim if fails Reason(reason) {
    reason == reason_for(instrument, probe, position, sample, experiment)
  }

  target = experiment.temperature
  if target > sample.allowed.high { fail Reason.too_hot }
  if target < sample.allowed.low { fail Reason.too_cold }
  safe = lift_range(instrument, sample.allowed) else fail Reason.unloadable
  setup = shortest_setup(instrument, probe, position, sample, safe, experiment)
  end = probe.free_at + setup.minutes() + experiment.minutes
  if sample.spoils_at is some(limit) and limit < instrument.end and end > limit {
    fail if limit <= instrument.start {
      Reason.spoils_before_night
    } else {
      Reason.spoils_during_night
    }
  }

  closing = closing_after(instrument, sample.allowed, safe, target)
  if end + closing.minutes() > instrument.end { fail Reason.no_time }
  Slot { start: probe.free_at, setup, end, closing }
}

// `entry` has the temperatures at which the experiment's sample can be loaded.
fn shortest_setup(
  instrument: Instrument,
  probe: Probe,
  position: Size,
  sample: Sample,
  entry: Range,
  experiment: Experiment,
) -> Setup {
  proved require lift_range(instrument, sample.allowed) == some(entry)
  claim is_setup_from(instrument, probe, position, experiment, result)
    and is_loaded_safely(instrument, sample, result)
  claim is_best_setup(instrument, probe, position, sample, experiment, result)

  (now, target) = (probe.temperature, experiment.temperature)
  tuning = if probe.nucleus == experiment.nucleus { 0 } else { instrument.tune_minutes }
  if probe.sample is some(inside) and inside.position == position {
    ramp_and_settle = temperature_wait(instrument, now, target)
    return Setup { ejecting: none, loading: none, ramp_and_settle, tuning }
  }

  exit = match probe.sample {
    some(inside) => lift_range(instrument, inside.allowed) else panic("what went in can come out")
    none => any_temperature
  }

  temperature = loading_temperature(instrument, exit, entry, now, target)
  emptied_at = ejecting_temperature(instrument, exit, now, temperature)
  wait = temperature_wait(instrument, emptied_at, temperature)
  prove every other: Setup {
    if is_setup_from(instrument, probe, position, experiment, other)
        and other.loading is some(load) {
      is_no_better(instrument, exit, now, target, other, load)
    }
  } by {
    no_better_exchange(instrument, probe, position, experiment, exit, other)
  }

  Setup {
    ejecting: if probe.sample is none { none } else { ejection(instrument, now, emptied_at) },
    loading: Loading { wait, temperature, minutes: instrument.load_minutes },
    ramp_and_settle: temperature_wait(instrument, temperature, target),
    tuning,
  }
}

// Ejects on the way to the morning temperature, or if there's none, at the nearest that's safe.
fn closing_after(instrument: Instrument, allowed: Range, exit: Range, now: Celsius) -> Closing {
  proved require lift_range(instrument, allowed) == some(exit)
  claim is_closing_from(instrument, allowed, now, result)
    and is_best_closing(instrument, allowed, now, result)
  claim every other: Closing {
    if is_closing_from(instrument, allowed, now, other) {
      closing_wait(result) <= closing_wait(other)
    }
  }

  left_at = instrument.morning_temperature else now.clamp(exit.low, exit.high)
  emptied_at = ejecting_temperature(instrument, exit, now, left_at)
  Closing {
    ejecting: ejection(instrument, now, emptied_at),
    ramp_and_settle: temperature_wait(instrument, emptied_at, left_at),
  }
}

// Returns where in `entry` to load, so that the waits are shortest, with those for ejecting within
// `exit`. In a tie, that's the present temperature, or else the nearest to the target.
fn loading_temperature(
  instrument: Instrument,
  exit: Range,
  entry: Range,
  now: Celsius,
  target: Celsius,
) -> Celsius {
  claim is_within(result, entry)
  claim every other: Celsius {
    if is_within(other, entry) { is_as_good(instrument, exit, now, target, result, other) }
  }

  (low, high) = (entry.low, entry.high)

  // The ramps are rounded up, so the shortest isn't always the nearest, and each has to be tried.
  var best: Celsius = if low <= now <= high { now } else { low }
  var shortest = exchange_waits(instrument, exit, now, best, target)
  for stop in low..high + 1 {
    invariant low <= best <= high
      and shortest == exchange_waits(instrument, exit, now, best, target)
    invariant if low <= now <= high { is_as_good(instrument, exit, now, target, best, now) }
    invariant every other: Celsius {
      if low <= other < stop { is_as_good(instrument, exit, now, target, best, other) }
    }

    waits = exchange_waits(instrument, exit, now, stop, target)
    is_nearer = best != now and (stop - target).abs() < (best - target).abs()
    if waits < shortest or (waits == shortest and is_nearer) { (best, shortest) = (stop, waits) }
  }

  best
}

// Returns where in `exit` to eject, on the way from `now` to `next`. That's at once if it's safe.
// Otherwise it's where the waits are shortest, and in a tie, the nearest to `next`.
fn ejecting_temperature(
  instrument: Instrument,
  exit: Range,
  now: Celsius,
  next: Celsius,
) -> Celsius {
  claim is_within(result, exit) and if is_within(now, exit) { result == now }
  claim every other: Celsius {
    ours = waits_via(instrument, now, result, next)
    theirs = waits_via(instrument, now, other, next)
    if is_within(other, exit) and not is_within(now, exit) {
      ours < theirs or (ours == theirs and (result - next).abs() <= (other - next).abs())
    }
  }

  if exit.low <= now <= exit.high { return now }
  proof no_stop_saves_time(instrument, now, next)
  if exit.low <= next <= exit.high { return next }

  // Both ramps are rounded up, so stopping short, after whole minutes, can save one.
  nearest = next.clamp(exit.low, exit.high)
  short = now + (nearest - now) / instrument.degrees_per_minute * instrument.degrees_per_minute
  proof rounding_on_the_way(instrument, exit, now, next, nearest, short)
  is_quicker = exit.low <= short <= exit.high
    and waits_via(instrument, now, short, next) < waits_via(instrument, now, nearest, next)
  if is_quicker { short } else { nearest }
}

// Returns all the waits from `now` to `target`, if the next sample is loaded at `stop`.
fn exchange_waits(
  instrument: Instrument,
  exit: Range,
  now: Celsius,
  stop: Celsius,
  target: Celsius,
) -> Size {
  waits_via(instrument, now, ejecting_temperature(instrument, exit, now, stop), stop)
    + temperature_wait(instrument, stop, target)
}

fn ejection(instrument: Instrument, from: Celsius, temperature: Celsius) -> Ejecting {
  Ejecting { wait: temperature_wait(instrument, from, temperature), temperature }
}

// Returns the temperatures at which a sample can go in or come out, if there are any.
fn lift_range(instrument: Instrument, allowed: Range) -> Range? {
  low = max(allowed.low, instrument.loading_range.low)
  high = min(allowed.high, instrument.loading_range.high)
  if low > high { none } else { Range { low, high } }
}

fn waits_via(instrument: Instrument, from: Celsius, stop: Celsius, to: Celsius) -> Size {
  temperature_wait(instrument, from, stop) + temperature_wait(instrument, stop, to)
}

fn temperature_wait(instrument: Instrument, from: Celsius, to: Celsius) -> Wait {
  claim is_wait_for(instrument, from, to, result)
  claim every other: Wait {
    if is_wait_for(instrument, from, to, other) { other == result }
  }

  if from == to { return 0 }
  (to - from).abs().ceil_div(instrument.degrees_per_minute) + instrument.settle_minutes
}
