// The waits between one experiment and the next, and whether the next can run at all.
part setup_lemmas

import ./night { Experiment, Instrument, Range, Sample, any_temperature }
import ./nucleus { Nucleus }
import ./units { Celsius, Minutes, MinutesOrZero, Time }

// The sample that's in the probe. `position` is where it is in the queue.
pub data Occupant { position: Size, allowed: Range }

// The instrument as an experiment leaves it.
pub data Probe { free_at: Time, sample: Occupant?, temperature: Celsius, nucleus: Nucleus }

// The longest is a degree a minute across all temperatures, and then a day to settle.
pub type Wait = Int where 0 <= it <= 1272 + 1440

// The probe takes `wait` minutes to reach `temperature`, and then the sample in it comes out.
pub data Ejecting { wait: Wait, temperature: Celsius }

// The empty probe takes `wait` minutes to reach `temperature`, and then the new sample goes in.
pub data Loading { wait: Wait, temperature: Celsius, minutes: Minutes }

// These happen in order. There's no ejecting or loading if the sample is in already, and no
// ejecting if the probe is empty.
pub data Setup { ejecting: Ejecting?, loading: Loading?, settling: Wait, tuning: MinutesOrZero }

pub fn Setup.minutes(self) -> Size {
  (if @ejecting is some(eject) { eject.wait } else { 0 })
    + (if @loading is some(load) { load.wait + load.minutes } else { 0 })
    + @settling
    + @tuning
}

// How a night ends. The last sample comes out, and then the empty probe takes `settling` minutes to
// reach the morning temperature, if there is one.
pub data Closing { ejecting: Ejecting, settling: Wait }

pub fn Closing.minutes(self) -> Size { @ejecting.wait + @settling }

// Why an experiment is left out. If several apply, it's the first.
pub table Reason | short: Str     | label: Str {
  too_hot        | "too hot"      | "too hot for the sample"
  too_cold       | "too cold"     | "too cold for the sample"
  unloadable     | "can't load"   | "the instrument can't load within the sample's range"
  spoiled        | "spoils first" | "the sample spoils before the night starts"
  spoils         | "spoils first" | "the sample spoils before it would end"
  no_time        | "no time"      | "it wouldn't end by morning"
}

// The measuring is over at `end`. `closing` only happens if nothing else runs after it.
pub data Slot { start: Time, setup: Setup, end: Time, closing: Closing }

pub spec fn is_within(temperature: Int, range: Range) -> Bool {
  range.low <= temperature <= range.high
}

// One lift takes samples in and out, so the loading range holds for both.
pub spec fn can_lift(instrument: Instrument, allowed: Range, temperature: Int) -> Bool {
  is_within(temperature, allowed) and is_within(temperature, instrument.loading_range)
}

// A part of a minute counts as a whole one.
pub spec fn is_wait_for(instrument: Instrument, from: Int, to: Int, wait: Int) -> Bool {
  ramp = wait - instrument.settle_minutes
  rate = instrument.degrees_per_minute
  if from == to { wait == 0 } else { (ramp - 1) * rate < (to - from).abs() <= ramp * rate }
}

// **Safe ejecting.** The sample comes out where it can be lifted, and at once if it's there
// already.
pub spec fn is_ejection(
  instrument: Instrument,
  allowed: Range,
  from: Int,
  eject: Ejecting,
) -> Bool {
  can_lift(instrument, allowed, eject.temperature)
    and is_wait_for(instrument, from, eject.temperature, eject.wait)
    and (if can_lift(instrument, allowed, from) { eject.temperature == from })
}

// Whether no temperature at which the sample can be lifted is nearer to `from`.
spec fn is_nearest(instrument: Instrument, allowed: Range, from: Int, chosen: Int) -> Bool {
  opaque
  every other: Celsius {
    if can_lift(instrument, allowed, other) { (chosen - from).abs() <= (other - from).abs() }
  }
}

// Whether the closing has just the waits that it takes to get the sample out, and the probe to any
// morning temperature.
pub spec fn is_closing_from(
  instrument: Instrument,
  allowed: Range,
  from: Int,
  closing: Closing,
) -> Bool {
  emptied_at = closing.ejecting.temperature
  left_at = instrument.morning_temperature else emptied_at
  is_ejection(instrument, allowed, from, closing.ejecting)
    and is_wait_for(instrument, emptied_at, left_at, closing.settling)
}

pub spec fn closing_wait(closing: Closing) -> Int { closing.ejecting.wait + closing.settling }

// **The best closing.** No safe closing is shorter, and none that's as short ejects nearer to the
// morning temperature. If there isn't one, it ejects at the nearest temperature that's safe.
pub spec fn is_best_closing(
  instrument: Instrument,
  allowed: Range,
  from: Int,
  closing: Closing,
) -> Bool {
  opaque
  emptied_at = closing.ejecting.temperature
  match instrument.morning_temperature {
    none => is_nearest(instrument, allowed, from, emptied_at)
    some(morning) => every other: Closing {
      (ours, theirs) = (closing_wait(closing), closing_wait(other))
      is_as_near = (emptied_at - morning).abs() <= (other.ejecting.temperature - morning).abs()
      if is_closing_from(instrument, allowed, from, other) {
        ours < theirs or (ours == theirs and is_as_near)
      }
    }
  }
}

// Whether the setup has just the waits that it takes to get from `probe` to the experiment.
pub spec fn is_setup_from(
  instrument: Instrument,
  probe: Probe,
  position: Int,
  experiment: Experiment,
  setup: Setup,
) -> Bool {
  is_loaded = probe.sample is some(inside) and inside.position == position
  tuning = if probe.nucleus == experiment.nucleus { 0 } else { instrument.tune_minutes }
  emptied_at = if setup.ejecting is some(eject) { eject.temperature } else { probe.temperature }
  is_emptied = match probe.sample {
    none => setup.ejecting is none
    some(inside) => setup.ejecting is some(eject)
      and is_ejection(instrument, inside.allowed, probe.temperature, eject)
  }

  setup.tuning == tuning and match setup.loading {
    none => is_loaded
      and setup.ejecting is none
      and is_wait_for(instrument, probe.temperature, experiment.temperature, setup.settling)
    some(load) => not is_loaded
      and is_emptied
      and load.minutes == instrument.load_minutes
      and is_wait_for(instrument, emptied_at, load.temperature, load.wait)
      and is_wait_for(instrument, load.temperature, experiment.temperature, setup.settling)
  }
}

pub spec fn is_loaded_safely(instrument: Instrument, sample: Sample, setup: Setup) -> Bool {
  if setup.loading is some(load) { can_lift(instrument, sample.allowed, load.temperature) }
}

pub spec fn setup_minutes(setup: Setup) -> Int {
  (if setup.ejecting is some(eject) { eject.wait } else { 0 })
    + (if setup.loading is some(load) { load.wait + load.minutes } else { 0 })
    + setup.settling
    + setup.tuning
}

// **The best setup.** No safe setup is shorter. Of those that are as short, it loads at the present
// temperature, or else at the nearest to the experiment's, and then it ejects at the nearest to
// that.
pub spec fn is_best_setup(
  instrument: Instrument,
  probe: Probe,
  position: Int,
  sample: Sample,
  experiment: Experiment,
  setup: Setup,
) -> Bool {
  opaque
  every other: Setup {
    if is_setup_from(instrument, probe, position, experiment, other)
        and is_loaded_safely(instrument, sample, other) {
      is_tie = setup_minutes(setup) == setup_minutes(other)
      setup_minutes(setup) <= setup_minutes(other)
        and if is_tie and setup.loading is some(ours) and other.loading is some(theirs) {
          wins_tie(ours.temperature, theirs.temperature, probe.temperature, experiment.temperature)
            and if ours.temperature == theirs.temperature {
              ejects_as_near(setup, other, ours.temperature)
            }
        }
    }
  }
}

spec fn wins_tie(chosen: Int, other: Int, now: Int, target: Int) -> Bool {
  chosen == now or (other != now and (chosen - target).abs() <= (other - target).abs())
}

spec fn ejects_as_near(setup: Setup, other: Setup, loading: Int) -> Bool {
  if setup.ejecting is some(ours) and other.ejecting is some(theirs) {
    (ours.temperature - loading).abs() <= (theirs.temperature - loading).abs()
  }
}

// **No needless refusal.** Whether there's no safe way to run the experiment next that ends before
// its sample spoils, and leaves time for the closing wait by morning.
pub spec fn is_impossible(
  instrument: Instrument,
  probe: Probe,
  position: Int,
  sample: Sample,
  experiment: Experiment,
) -> Bool {
  opaque
  not is_within(experiment.temperature, sample.allowed) or every setup: Setup {
    end = probe.free_at + setup_minutes(setup) + experiment.minutes
    if is_setup_from(instrument, probe, position, experiment, setup)
        and is_loaded_safely(instrument, sample, setup) {
      (sample.spoils_at is some(limit) and end > limit) or every closing: Closing {
        if is_closing_from(instrument, sample.allowed, experiment.temperature, closing) {
          end + closing_wait(closing) > instrument.end
        }
      }
    }
  }
}

// Whether the measuring would end after `limit`, with any safe setup.
pub spec fn must_end_after(
  instrument: Instrument,
  probe: Probe,
  position: Int,
  sample: Sample,
  experiment: Experiment,
  limit: Int,
) -> Bool {
  opaque
  every setup: Setup {
    if is_setup_from(instrument, probe, position, experiment, setup)
        and is_loaded_safely(instrument, sample, setup) {
      probe.free_at + setup_minutes(setup) + experiment.minutes > limit
    }
  }
}

// Whether some temperature is in both ranges.
pub spec fn can_load(instrument: Instrument, sample: Sample) -> Bool {
  sample.allowed.low <= instrument.loading_range.high
    and instrument.loading_range.low <= sample.allowed.high
}

// Returns the reason to give for an experiment that's impossible. If its temperatures allow it to
// run, it must be too late. That's for spoiling only if the sample spoils before morning, and
// before the measuring could end.
pub spec fn reason_for(
  instrument: Instrument,
  probe: Probe,
  position: Int,
  sample: Sample,
  experiment: Experiment,
) -> Reason {
  if experiment.temperature > sample.allowed.high { return :too_hot }
  if experiment.temperature < sample.allowed.low { return :too_cold }
  if not can_load(instrument, sample) { return :unloadable }
  if sample.spoils_at is some(limit)
      and limit < instrument.end
      and must_end_after(instrument, probe, position, sample, experiment, limit) {
    return if limit <= instrument.start { :spoiled } else { :spoils }
  }

  :no_time
}

fn temperature_wait(instrument: Instrument, from: Celsius, to: Celsius) -> Wait {
  claim is_wait_for(instrument, from, to, result)
  claim every other: Wait {
    if is_wait_for(instrument, from, to, other) { other == result }
  }

  if from == to { return 0 }
  (to - from).abs().ceil_div(instrument.degrees_per_minute) + instrument.settle_minutes
}

fn waits_via(instrument: Instrument, from: Celsius, stop: Celsius, to: Celsius) -> Size {
  temperature_wait(instrument, from, stop) + temperature_wait(instrument, stop, to)
}

// Returns the temperatures at which a sample can go in or come out, if there are any.
fn lift_range(instrument: Instrument, allowed: Range) -> Range? {
  low = max(allowed.low, instrument.loading_range.low)
  high = min(allowed.high, instrument.loading_range.high)
  if low > high { none } else { Range { low, high } }
}

// Returns where in `exit` to eject, on the way from `now` to `next`. That's at once if it's safe.
// Otherwise it's where the waits are shortest, and in a tie, the nearest to `next`.
fn ejecting_temperature(
  instrument: Instrument,
  exit: Range,
  now: Celsius,
  next: Celsius,
) -> Celsius {
  claim is_within(result, exit) and if is_within(now, exit) { result == now }
  claim every other: Celsius {
    ours = waits_via(instrument, now, result, next)
    theirs = waits_via(instrument, now, other, next)
    if is_within(other, exit) and not is_within(now, exit) {
      ours < theirs or (ours == theirs and (result - next).abs() <= (other - next).abs())
    }
  }

  if exit.low <= now <= exit.high { return now }
  proof no_stop_saves_time(instrument, now, next)
  if exit.low <= next <= exit.high { return next }

  // Both ramps are rounded up, so stopping short, after whole minutes, can save one.
  nearest = next.clamp(exit.low, exit.high)
  short = now + (nearest - now) / instrument.degrees_per_minute * instrument.degrees_per_minute
  proof rounding_on_the_way(instrument, exit, now, next, nearest, short)
  is_quicker = exit.low <= short <= exit.high
    and waits_via(instrument, now, short, next) < waits_via(instrument, now, nearest, next)
  if is_quicker { short } else { nearest }
}

// Returns all the waits from `now` to `target`, if the next sample is loaded at `stop`.
fn exchange_waits(
  instrument: Instrument,
  exit: Range,
  now: Celsius,
  stop: Celsius,
  target: Celsius,
) -> Size {
  waits_via(instrument, now, ejecting_temperature(instrument, exit, now, stop), stop)
    + temperature_wait(instrument, stop, target)
}

spec fn is_as_good(
  instrument: Instrument,
  exit: Range,
  now: Celsius,
  target: Celsius,
  chosen: Celsius,
  other: Celsius,
) -> Bool {
  ours = exchange_waits(instrument, exit, now, chosen, target)
  theirs = exchange_waits(instrument, exit, now, other, target)
  ours < theirs or (ours == theirs and wins_tie(chosen, other, now, target))
}

// Returns where in `entry` to load, so that the waits are shortest, with those for ejecting within
// `exit`. In a tie, that's the present temperature, or else the nearest to the target.
fn loading_temperature(
  instrument: Instrument,
  exit: Range,
  entry: Range,
  now: Celsius,
  target: Celsius,
) -> Celsius {
  claim is_within(result, entry)
  claim every other: Celsius {
    if is_within(other, entry) { is_as_good(instrument, exit, now, target, result, other) }
  }

  (low, high) = (entry.low, entry.high)

  // The ramps are rounded up, so the shortest isn't always the nearest, and each has to be tried.
  var best: Celsius = if low <= now <= high { now } else { low }
  var shortest = exchange_waits(instrument, exit, now, best, target)
  for stop in low..high + 1 {
    invariant low <= best <= high
      and shortest == exchange_waits(instrument, exit, now, best, target)
    invariant if low <= now <= high { is_as_good(instrument, exit, now, target, best, now) }
    invariant every other: Celsius {
      if low <= other < stop { is_as_good(instrument, exit, now, target, best, other) }
    }

    waits = exchange_waits(instrument, exit, now, stop, target)
    is_nearer = best != now and (stop - target).abs() < (best - target).abs()
    if waits < shortest or (waits == shortest and is_nearer) { (best, shortest) = (stop, waits) }
  }

  best
}

// `entry` has the temperatures at which the experiment's sample can be loaded.
fn work_out(
  instrument: Instrument,
  probe: Probe,
  position: Size,
  sample: Sample,
  entry: Range,
  experiment: Experiment,
) -> Setup {
  proved require lift_range(instrument, sample.allowed) == some(entry)
  claim is_setup_from(instrument, probe, position, experiment, result)
    and is_loaded_safely(instrument, sample, result)
  claim is_best_setup(instrument, probe, position, sample, experiment, result)

  (now, target) = (probe.temperature, experiment.temperature)
  tuning = if probe.nucleus == experiment.nucleus { 0 } else { instrument.tune_minutes }
  if probe.sample is some(inside) and inside.position == position {
    settling = temperature_wait(instrument, now, target)
    return Setup { ejecting: none, loading: none, settling, tuning }
  }

  exit = match probe.sample {
    some(inside) => lift_range(instrument, inside.allowed) else panic("what went in can come out")
    none => any_temperature
  }

  temperature = loading_temperature(instrument, exit, entry, now, target)
  emptied_at = ejecting_temperature(instrument, exit, now, temperature)
  wait = temperature_wait(instrument, emptied_at, temperature)
  prove every other: Setup {
    if is_setup_from(instrument, probe, position, experiment, other)
        and other.loading is some(load) {
      is_no_better(instrument, exit, now, target, other, load)
    }
  } by {
    no_better_exchange(instrument, probe, position, experiment, exit, other)
  }

  Setup {
    ejecting: if probe.sample is none { none } else { ejection(instrument, now, emptied_at) },
    loading: Loading { wait, temperature, minutes: instrument.load_minutes },
    settling: temperature_wait(instrument, temperature, target),
    tuning,
  }
}

fn ejection(instrument: Instrument, from: Celsius, temperature: Celsius) -> Ejecting {
  Ejecting { wait: temperature_wait(instrument, from, temperature), temperature }
}

// Ejects on the way to the morning temperature, or if there's none, at the nearest that's safe.
fn closing_after(instrument: Instrument, allowed: Range, exit: Range, now: Celsius) -> Closing {
  proved require lift_range(instrument, allowed) == some(exit)
  claim is_closing_from(instrument, allowed, now, result)
    and is_best_closing(instrument, allowed, now, result)
  claim every other: Closing {
    if is_closing_from(instrument, allowed, now, other) {
      closing_wait(result) <= closing_wait(other)
    }
  }

  left_at = instrument.morning_temperature else now.clamp(exit.low, exit.high)
  emptied_at = ejecting_temperature(instrument, exit, now, left_at)
  Closing {
    ejecting: ejection(instrument, now, emptied_at),
    settling: temperature_wait(instrument, emptied_at, left_at),
  }
}

// Fits an experiment in straight after whatever left the probe as it is, or fails with a Reason.
// `position` is where its sample is in the queue.
pub fn fit(
  instrument: Instrument,
  probe: Probe,
  position: Size,
  sample: Sample,
  experiment: Experiment,
) -> Slot {
  claim if succeeds {
    is_setup_from(instrument, probe, position, experiment, result.setup)
      and is_loaded_safely(instrument, sample, result.setup)
      and is_best_setup(instrument, probe, position, sample, experiment, result.setup)
      and is_within(experiment.temperature, sample.allowed)
      and result.start == probe.free_at
      and result.end == result.start + setup_minutes(result.setup) + experiment.minutes
      and is_closing_from(instrument, sample.allowed, experiment.temperature, result.closing)
      and is_best_closing(instrument, sample.allowed, experiment.temperature, result.closing)
      and result.end + closing_wait(result.closing) <= instrument.end
      and (if sample.spoils_at is some(limit) { result.end <= limit })
  }

  claim if fails {
    is_impossible(instrument, probe, position, sample, experiment)
  }

  claim if fails Reason(reason) {
    reason == reason_for(instrument, probe, position, sample, experiment)
  }

  target = experiment.temperature
  if target > sample.allowed.high { fail Reason.too_hot }
  if target < sample.allowed.low { fail Reason.too_cold }
  safe = lift_range(instrument, sample.allowed) else fail Reason.unloadable
  setup = work_out(instrument, probe, position, sample, safe, experiment)
  end = probe.free_at + setup.minutes() + experiment.minutes
  if sample.spoils_at is some(limit) and limit < instrument.end and end > limit {
    fail if limit <= instrument.start { Reason.spoiled } else { Reason.spoils }
  }

  closing = closing_after(instrument, sample.allowed, safe, target)
  if end + closing.minutes() > instrument.end { fail Reason.no_time }
  Slot { start: probe.free_at, setup, end, closing }
}
