// Goes down the queue, and decides when each experiment runs or why it doesn't.
import ./night { Experiment, Night, Sample }
import ./setup {
  Probe, Reason, Slot, can_load, is_best_setup, is_impossible, is_loaded_safely, is_setup_from,
  is_within, reason_for, setup_minutes,
}

pub data Run { place: night.Place, slot: Slot }
pub data LeftOut { place: night.Place, reason: Reason }

// A plan holds the night that it was made from and can't be edited, so it's never out of date.
pub type Plan {
  pub readonly night: Night,
  pub readonly runs: List<Run>,
  pub readonly left_out: List<LeftOut>,
}
  claim are_sound(@night, @runs)
  claim @runs.size + @left_out.size == @night.samples.sum(sample => sample.experiments.size)
  // **Nothing goes missing.** Each experiment runs once or is left out once, and never both.
  claim every item in @left_out { is_queued(@night, item.place) }
  claim every place: night.Place {
    if is_queued(@night, place) { times_listed(@runs, @left_out, place) == 1 }
  }
  claim every item in @left_out { is_rightly_left_out(@night, @runs, item) }

spec fn times_listed(runs: [Run], left_out: [LeftOut], place: night.Place) -> Int {
  runs.count(run => run.place == place) + left_out.count(item => item.place == place)
}

spec fn are_sound(night: Night, runs: [Run]) -> Bool {
  (every run in runs { is_queued(night, run.place) }) and every i in 0..runs.size {
    is_safe(night, runs[i])
      and is_on_time(night, runs[i])
      and if i == 0 { opens(night, runs[i]) } else { follows(night, runs[i - 1], runs[i]) }
  }
}

spec fn is_queued(night: Night, place: night.Place) -> Bool {
  place.sample < night.samples.size
    and place.experiment < night.samples[place.sample].experiments.size
}

// **Safe temperatures.** The sample is within its range when it's loaded and when it's measured.
spec fn is_safe(night: Night, run: Run) -> Bool {
  sample = night.samples[run.place.sample]
  is_loaded_safely(night.instrument, sample, run.slot.setup)
    and is_within(sample.experiments[run.place.experiment].temperature, sample.allowed)
}

// **On time.** The experiment gets all of its minutes, before morning and before its sample spoils.
spec fn is_on_time(night: Night, run: Run) -> Bool {
  sample = night.samples[run.place.sample]
  measuring = sample.experiments[run.place.experiment].minutes
  run.slot.end == run.slot.start + setup_minutes(run.slot.setup) + measuring
    and run.slot.end <= night.instrument.end
    and (if sample.spoils_at is some(limit) { run.slot.end <= limit })
}

// **Real setup.** The first run is set up from how the instrument is left in the evening.
spec fn opens(night: Night, run: Run) -> Bool { is_set_up_after(night, run, evening_probe(night)) }

// Each other run is set up from the run before it, which is earlier in the queue.
spec fn follows(night: Night, previous: Run, run: Run) -> Bool {
  is_before(previous.place, run.place.sample, run.place.experiment)
    and is_set_up_after(night, run, probe_left_by(night, previous))
}

spec fn evening_probe(night: Night) -> Probe {
  Probe {
    free_at: night.instrument.start,
    sample: none,
    temperature: night.instrument.temperature,
    nucleus: night.instrument.nucleus,
  }
}

spec fn probe_left_by(night: Night, run: Run) -> Probe {
  experiment = night.samples[run.place.sample].experiments[run.place.experiment]
  Probe {
    free_at: run.slot.end,
    sample: run.place.sample,
    temperature: experiment.temperature,
    nucleus: experiment.nucleus,
  }
}

spec fn is_set_up_after(night: Night, run: Run, probe: Probe) -> Bool {
  sample = night.samples[run.place.sample]
  experiment = sample.experiments[run.place.experiment]
  run.slot.start == probe.free_at
    and is_setup_from(night.instrument, probe, run.place.sample, experiment, run.slot.setup)
    and is_best_setup(night.instrument, probe, run.place.sample, sample, experiment, run.slot.setup)
}

// **Every experiment gets its turn.** One is left out only if it's impossible after the runs that
// are ahead of it in the queue, and it has the true reason.
spec fn is_rightly_left_out(night: Night, runs: [Run], item: LeftOut) -> Bool {
  sample = night.samples[item.place.sample]
  experiment = sample.experiments[item.place.experiment]
  ahead = runs.last_where(run => is_before(run.place, item.place.sample, item.place.experiment))
  probe = if ahead is some(run) { probe_left_by(night, run) } else { evening_probe(night) }
  is_impossible(night.instrument, probe, item.place.sample, sample, experiment)
    and item.reason == reason_for(night.instrument, sample, experiment)
}

spec fn is_before(place: night.Place, sample: Int, experiment: Int) -> Bool {
  place.sample < sample or (place.sample == sample and place.experiment < experiment)
}

// Returns the instrument as the last of these runs leaves it.
pub fn probe_after(night: Night, runs: [Run]) -> Probe {
  last = runs.last() else return Probe {
    free_at: night.instrument.start,
    sample: none,
    temperature: night.instrument.temperature,
    nucleus: night.instrument.nucleus,
  }

  experiment = night.samples[last.place.sample].experiments[last.place.experiment]
  Probe {
    free_at: last.slot.end,
    sample: last.place.sample,
    temperature: experiment.temperature,
    nucleus: experiment.nucleus,
  }
}

// An experiment that can't run is passed over, and those after it still get their turn.
pub fn Plan.new(take night: Night) -> Plan {
  claim result.night == night

  var runs = List<Run>(), left_out = List<LeftOut>()
  for position, sample in night.samples {
    invariant are_sound(night, runs)
    invariant runs.size + left_out.size
      == night.samples[..position].sum(done => done.experiments.size)

    invariant every item in left_out { is_queued(night, item.place) }
    invariant every item in left_out { item.place.sample < position }
    invariant every item in left_out { is_rightly_left_out(night, runs, item) }
    invariant every run in runs { can_load(night.instrument, night.samples[run.place.sample]) }
    invariant every place: night.Place {
      is_done = is_queued(night, place) and is_before(place, position, 0)
      times_listed(runs, left_out, place) == if is_done { 1 } else { 0 }
    }

    for index, experiment in sample.experiments {
      invariant are_sound(night, runs)
      invariant if runs.last() is some(last) { is_before(last.place, position, index) }
      invariant runs.size + left_out.size
        == night.samples[..position].sum(done => done.experiments.size) + index

      invariant every item in left_out { is_queued(night, item.place) }
      invariant every item in left_out { is_before(item.place, position, index) }
      invariant every item in left_out { is_rightly_left_out(night, runs, item) }
      invariant every run in runs { can_load(night.instrument, night.samples[run.place.sample]) }
      invariant every other: night.Place {
        is_done = is_queued(night, other) and is_before(other, position, index)
        times_listed(runs, left_out, other) == if is_done { 1 } else { 0 }
      }

      place = night.Place { sample: position, experiment: index }
      probe = probe_after(night, runs)
      slot = setup.fit(night.instrument, probe, position, sample, experiment) catch reason {
        left_out.push(LeftOut { place, reason })
        continue
      }

      runs.push(Run { place, slot })
    }
  }

  Plan { night, runs, left_out }
}

pub fn Plan.sample(self, place: night.Place) -> read Sample { @night.samples[place.sample] }

pub fn Plan.experiment(self, place: night.Place) -> read Experiment {
  @night.samples[place.sample].experiments[place.experiment]
}

// From the start of the night to the end of the last run.
pub fn Plan.minutes_used(self) -> Size {
  if @runs.last() is some(last) { last.slot.end - @night.instrument.start } else { 0 }
}

pub fn Plan.setup_minutes(self) -> Size {
  claim result == @runs.sum(run => setup_minutes(run.slot.setup))

  @runs.sum(run => run.slot.setup.minutes())
}
