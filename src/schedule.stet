// Goes down the queue, and decides when each experiment runs or why it doesn't.
import ./night { Experiment, Night, Sample }
import ./setup {
  Occupant, Probe, Reason, Slot, closing_wait, is_best_closing, is_best_setup, is_closing_from,
  is_impossible, is_loaded_safely, is_setup_from, is_within, reason_for, setup_minutes,
}

pub data Run { place: night.Place, slot: Slot }
pub data LeftOut { place: night.Place, reason: Reason }

// A plan holds the night that it was made from and can't be edited, so it's never out of date.
pub type Plan {
  pub readonly night: Night,
  pub readonly runs: List<Run>,
  pub readonly left_out: List<LeftOut>,
}
  claim are_sound(@night, @runs)
  // **Nothing goes missing.** Each experiment runs once or is left out once, and never both.
  claim every item in @left_out { is_queued(@night, item.place) }
  claim every place: night.Place {
    if is_queued(@night, place) { times_listed(@runs, @left_out, place) == 1 }
  }
  claim every item in @left_out { is_rightly_left_out(@night, @runs, item) }

spec fn times_listed(runs: [Run], left_out: [LeftOut], place: night.Place) -> Int {
  runs.count(run => run.place == place) + left_out.count(item => item.place == place)
}

spec fn are_sound(night: Night, runs: [Run]) -> Bool {
  (every run in runs { is_queued(night, run.place) }) and every i in 0..runs.size {
    is_safe(night, runs[i])
      and is_on_time(night, runs[i])
      and if i == 0 { opens(night, runs[i]) } else { follows(night, runs[i - 1], runs[i]) }
  }
}

spec fn is_queued(night: Night, place: night.Place) -> Bool {
  place.sample < night.samples.size
    and place.experiment < night.samples[place.sample].experiments.size
}

// **Safe temperatures.** The sample is within its range when it's loaded and when it's measured. If
// the night ends here, it comes out safely, with the best closing wait.
spec fn is_safe(night: Night, run: Run) -> Bool {
  sample = night.samples[run.place.sample]
  measured_at = sample.experiments[run.place.experiment].temperature
  is_loaded_safely(night.instrument, sample, run.slot.setup)
    and is_within(measured_at, sample.allowed)
    and is_closing_from(night.instrument, sample.allowed, measured_at, run.slot.closing)
    and is_best_closing(night.instrument, sample.allowed, measured_at, run.slot.closing)
}

// **On time.** The experiment gets all of its minutes before its sample spoils, and leaves time for
// the closing wait by morning.
spec fn is_on_time(night: Night, run: Run) -> Bool {
  sample = night.samples[run.place.sample]
  measuring = sample.experiments[run.place.experiment].minutes
  run.slot.end == run.slot.start + setup_minutes(run.slot.setup) + measuring
    and run.slot.end + closing_wait(run.slot.closing) <= night.instrument.end
    and (if sample.spoils_at is some(limit) { run.slot.end <= limit })
}

// **Real setup.** The first run is set up from how the instrument is left in the evening.
spec fn opens(night: Night, run: Run) -> Bool { is_set_up_after(night, run, evening_probe(night)) }

// Each other run is set up from the run before it, which is earlier in the queue.
spec fn follows(night: Night, previous: Run, run: Run) -> Bool {
  is_before(previous.place, run.place.sample, run.place.experiment)
    and is_set_up_after(night, run, probe_left_by(night, previous))
}

spec fn evening_probe(night: Night) -> Probe {
  Probe {
    free_at: night.instrument.start,
    sample: none,
    temperature: night.instrument.temperature,
    nucleus: night.instrument.nucleus,
  }
}

spec fn probe_left_by(night: Night, run: Run) -> Probe {
  experiment = night.samples[run.place.sample].experiments[run.place.experiment]
  Probe {
    free_at: run.slot.end,
    sample: Occupant {
      position: run.place.sample,
      allowed: night.samples[run.place.sample].allowed,
    },
    temperature: experiment.temperature,
    nucleus: experiment.nucleus,
  }
}

spec fn is_set_up_after(night: Night, run: Run, probe: Probe) -> Bool {
  sample = night.samples[run.place.sample]
  experiment = sample.experiments[run.place.experiment]
  run.slot.start == probe.free_at
    and is_setup_from(night.instrument, probe, run.place.sample, experiment, run.slot.setup)
    and is_best_setup(night.instrument, probe, run.place.sample, sample, experiment, run.slot.setup)
}

// **Every experiment gets its turn.** One is left out only if it's impossible after the runs that
// are ahead of it in the queue, and it has the true reason.
spec fn is_rightly_left_out(night: Night, runs: [Run], item: LeftOut) -> Bool {
  sample = night.samples[item.place.sample]
  experiment = sample.experiments[item.place.experiment]
  ahead = runs.last_where(run => is_before(run.place, item.place.sample, item.place.experiment))
  probe = if ahead is some(run) { probe_left_by(night, run) } else { evening_probe(night) }
  is_impossible(night.instrument, probe, item.place.sample, sample, experiment)
    and item.reason == reason_for(night.instrument, probe, item.place.sample, sample, experiment)
}

spec fn is_before(place: night.Place, sample: Int, experiment: Int) -> Bool {
  place.sample < sample or (place.sample == sample and place.experiment < experiment)
}

// Returns the instrument as the last of these runs leaves it.
pub fn probe_after(night: Night, runs: [Run]) -> Probe {
  last = runs.last() else return Probe {
    free_at: night.instrument.start,
    sample: none,
    temperature: night.instrument.temperature,
    nucleus: night.instrument.nucleus,
  }

  experiment = night.samples[last.place.sample].experiments[last.place.experiment]
  Probe {
    free_at: last.slot.end,
    sample: Occupant {
      position: last.place.sample,
      allowed: night.samples[last.place.sample].allowed,
    },
    temperature: experiment.temperature,
    nucleus: experiment.nucleus,
  }
}

// An experiment that can't run is passed over, and those after it still get their turn.
pub fn Plan.new(take night: Night) -> Plan {
  claim result.night == night

  var runs = List<Run>(), left_out = List<LeftOut>()
  for position, sample in night.samples {
    invariant are_sound(night, runs)
    invariant every item in left_out { is_queued(night, item.place) }
    invariant every item in left_out { item.place.sample < position }
    invariant every item in left_out { is_rightly_left_out(night, runs, item) }
    invariant every place: night.Place {
      is_done = is_queued(night, place) and is_before(place, position, 0)
      times_listed(runs, left_out, place) == if is_done { 1 } else { 0 }
    }

    for index, experiment in sample.experiments {
      invariant are_sound(night, runs)
      invariant if runs.last() is some(last) { is_before(last.place, position, index) }
      invariant every item in left_out { is_queued(night, item.place) }
      invariant every item in left_out { is_before(item.place, position, index) }
      invariant every item in left_out { is_rightly_left_out(night, runs, item) }
      invariant every other: night.Place {
        is_done = is_queued(night, other) and is_before(other, position, index)
        times_listed(runs, left_out, other) == if is_done { 1 } else { 0 }
      }

      place = night.Place { sample: position, experiment: index }
      probe = probe_after(night, runs)
      slot = setup.fit(night.instrument, probe, position, sample, experiment) catch reason {
        left_out.push(LeftOut { place, reason })
        continue
      }

      runs.push(Run { place, slot })
    }
  }

  Plan { night, runs, left_out }
}

pub fn Plan.sample(self, place: night.Place) -> read Sample { @night.samples[place.sample] }

pub fn Plan.experiment(self, place: night.Place) -> read Experiment {
  @night.samples[place.sample].experiments[place.experiment]
}

// The wait to eject the last sample and reach any morning temperature. It's setup, but no run's.
pub fn Plan.closing_minutes(self) -> Size {
  if @runs.last() is some(last) { last.slot.closing.minutes() } else { 0 }
}

// From the start of the night until the closing wait is over.
pub fn Plan.minutes_used(self) -> Size {
  last = @runs.last() else return 0
  last.slot.end + last.slot.closing.minutes() - @night.instrument.start
}

pub fn Plan.setup_minutes(self) -> Size {
  claim result == @runs.sum(run => setup_minutes(run.slot.setup)) + @closing_minutes()

  @runs.sum(run => run.slot.setup.minutes()) + @closing_minutes()
}
