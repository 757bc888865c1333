// What it means for a setup or a closing to be safe and shortest, and for an experiment to be
// impossible. Only claims use these, and they share no code with what they judge.
part of setup

pub spec fn is_within(temperature: Int, range: Range) -> Bool {
  range.low <= temperature <= range.high
}

// One lift takes samples in and out, so the loading range holds for both.
spec fn can_lift(instrument: Instrument, allowed: Range, temperature: Int) -> Bool {
  is_within(temperature, allowed) and is_within(temperature, instrument.loading_range)
}

// A part of a minute counts as a whole one.
pub spec fn is_wait_for(instrument: Instrument, from: Int, to: Int, wait: Int) -> Bool {
  ramp = wait - instrument.settle_minutes
  rate = instrument.degrees_per_minute
  if from == to { wait == 0 } else { (ramp - 1) * rate < (to - from).abs() <= ramp * rate }
}

// **Safe ejecting.** The sample comes out where it can be lifted, and at once if it's there
// already.
pub spec fn is_ejection(
  instrument: Instrument,
  allowed: Range,
  from: Int,
  eject: Ejecting,
) -> Bool {
  can_lift(instrument, allowed, eject.temperature)
    and is_wait_for(instrument, from, eject.temperature, eject.wait)
    and (if can_lift(instrument, allowed, from) { eject.temperature == from })
}

// Whether no temperature at which the sample can be lifted is nearer to `from`.
spec fn is_nearest(instrument: Instrument, allowed: Range, from: Int, chosen: Int) -> Bool {
  opaque
  every other: Celsius {
    if can_lift(instrument, allowed, other) { (chosen - from).abs() <= (other - from).abs() }
  }
}

// Whether the closing has just the waits that it takes to get the sample out, and the probe to any
// morning temperature.
pub spec fn is_closing_from(
  instrument: Instrument,
  allowed: Range,
  from: Int,
  closing: Closing,
) -> Bool {
  emptied_at = closing.ejecting.temperature
  left_at = instrument.morning_temperature else emptied_at
  is_ejection(instrument, allowed, from, closing.ejecting)
    and is_wait_for(instrument, emptied_at, left_at, closing.ramp_and_settle)
}

pub spec fn closing_wait(closing: Closing) -> Int {
  closing.ejecting.wait + closing.ramp_and_settle
}

// **The best closing.** No safe closing is shorter, and none that's as short ejects nearer to the
// morning temperature. If there isn't one, it ejects at the nearest temperature that's safe.
pub spec fn is_best_closing(
  instrument: Instrument,
  allowed: Range,
  from: Int,
  closing: Closing,
) -> Bool {
  opaque
  emptied_at = closing.ejecting.temperature
  match instrument.morning_temperature {
    none => is_nearest(instrument, allowed, from, emptied_at)
    some(morning) => every other: Closing {
      (ours, theirs) = (closing_wait(closing), closing_wait(other))
      is_as_near = (emptied_at - morning).abs() <= (other.ejecting.temperature - morning).abs()
      if is_closing_from(instrument, allowed, from, other) {
        ours < theirs or (ours == theirs and is_as_near)
      }
    }
  }
}

// Whether the setup has just the waits that it takes to get from `probe` to the experiment.
pub spec fn is_setup_from(
  instrument: Instrument,
  probe: Probe,
  position: Int,
  experiment: Experiment,
  setup: Setup,
) -> Bool {
  is_loaded = probe.sample is some(inside) and inside.position == position
  tuning = if probe.nucleus == experiment.nucleus { 0 } else { instrument.tune_minutes }
  emptied_at = if setup.ejecting is some(eject) { eject.temperature } else { probe.temperature }
  is_emptied = match probe.sample {
    none => setup.ejecting is none
    some(inside) => setup.ejecting is some(eject)
      and is_ejection(instrument, inside.allowed, probe.temperature, eject)
  }

  setup.tuning == tuning and match setup.loading {
    none => is_loaded
      and setup.ejecting is none
      and is_wait_for(instrument, probe.temperature, experiment.temperature, setup.ramp_and_settle)
    some(load) => not is_loaded
      and is_emptied
      and load.minutes == instrument.load_minutes
      and is_wait_for(instrument, emptied_at, load.temperature, load.wait)
      and is_wait_for(instrument, load.temperature, experiment.temperature, setup.ramp_and_settle)
  }
}

pub spec fn is_loaded_safely(instrument: Instrument, sample: Sample, setup: Setup) -> Bool {
  if setup.loading is some(load) { can_lift(instrument, sample.allowed, load.temperature) }
}

pub spec fn setup_minutes(setup: Setup) -> Int {
  (if setup.ejecting is some(eject) { eject.wait } else { 0 })
    + (if setup.loading is some(load) { load.wait + load.minutes } else { 0 })
    + setup.ramp_and_settle
    + setup.tuning
}

// **The best setup.** No safe setup is shorter. Of those that are as short, it loads at the present
// temperature, or else at the nearest to the experiment's, and then it ejects at the nearest to
// that.
pub spec fn is_best_setup(
  instrument: Instrument,
  probe: Probe,
  position: Int,
  sample: Sample,
  experiment: Experiment,
  setup: Setup,
) -> Bool {
  opaque
  every other: Setup {
    if is_setup_from(instrument, probe, position, experiment, other)
        and is_loaded_safely(instrument, sample, other) {
      is_tie = setup_minutes(setup) == setup_minutes(other)
      setup_minutes(setup) <= setup_minutes(other)
        and if is_tie and setup.loading is some(ours) and other.loading is some(theirs) {
          wins_tie(ours.temperature, theirs.temperature, probe.temperature, experiment.temperature)
            and if ours.temperature == theirs.temperature {
              ejects_as_near(setup, other, ours.temperature)
            }
        }
    }
  }
}

spec fn wins_tie(chosen: Int, other: Int, now: Int, target: Int) -> Bool {
  chosen == now or (other != now and (chosen - target).abs() <= (other - target).abs())
}

spec fn ejects_as_near(setup: Setup, other: Setup, loading: Int) -> Bool {
  if setup.ejecting is some(ours) and other.ejecting is some(theirs) {
    (ours.temperature - loading).abs() <= (theirs.temperature - loading).abs()
  }
}

// **No needless refusal.** Whether there's no safe way to run the experiment next that ends before
// its sample spoils, and leaves time for the closing wait by morning.
pub spec fn is_impossible(
  instrument: Instrument,
  probe: Probe,
  position: Int,
  sample: Sample,
  experiment: Experiment,
) -> Bool {
  opaque
  not is_within(experiment.temperature, sample.allowed) or every setup: Setup {
    end = probe.free_at + setup_minutes(setup) + experiment.minutes
    if is_setup_from(instrument, probe, position, experiment, setup)
        and is_loaded_safely(instrument, sample, setup) {
      (sample.spoils_at is some(limit) and end > limit) or every closing: Closing {
        if is_closing_from(instrument, sample.allowed, experiment.temperature, closing) {
          end + closing_wait(closing) > instrument.end
        }
      }
    }
  }
}

// Whether the measuring would end after `limit`, with any safe setup.
pub spec fn must_end_after(
  instrument: Instrument,
  probe: Probe,
  position: Int,
  sample: Sample,
  experiment: Experiment,
  limit: Int,
) -> Bool {
  opaque
  every setup: Setup {
    if is_setup_from(instrument, probe, position, experiment, setup)
        and is_loaded_safely(instrument, sample, setup) {
      probe.free_at + setup_minutes(setup) + experiment.minutes > limit
    }
  }
}

// Whether some temperature is in both ranges.
pub spec fn can_load(instrument: Instrument, sample: Sample) -> Bool {
  sample.allowed.low <= instrument.loading_range.high
    and instrument.loading_range.low <= sample.allowed.high
}

// Returns the reason to give for an experiment that's impossible. If its temperatures allow it to
// run, it must be too late. That's for spoiling only if the sample spoils before morning, and
// before the measuring could end.
pub spec fn reason_for(
  instrument: Instrument,
  probe: Probe,
  position: Int,
  sample: Sample,
  experiment: Experiment,
) -> Reason {
  if experiment.temperature > sample.allowed.high { return :too_hot }
  if experiment.temperature < sample.allowed.low { return :too_cold }
  if not can_load(instrument, sample) { return :unloadable }
  if sample.spoils_at is some(limit)
      and limit < instrument.end
      and must_end_after(instrument, probe, position, sample, experiment, limit) {
    return if limit <= instrument.start { :spoils_before_night } else { :spoils_during_night }
  }

  :no_time
}
