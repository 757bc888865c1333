// What it means for a run sheet to be safe and complete. An imagined instrument takes the steps one
// at a time, and knows only the steps before and what the manager asked for.
part of sheet

// `inside` is a position in the queue, and `measured` counts the runs that are done.
spec data Machine { now: Int, temperature: Int, nucleus: Nucleus, inside: Size?, measured: Int }

spec fn evening_machine(instrument: Instrument) -> Machine {
  Machine {
    now: instrument.start,
    temperature: instrument.temperature,
    nucleus: instrument.nucleus,
    inside: none,
    measured: 0,
  }
}

// Whether the step starts as the last one ends, finds the instrument ready, and takes its due time.
spec fn can_take(plan: Plan, machine: Machine, step: Step) -> Bool {
  if step.run >= plan.runs.size { return false }
  instrument = plan.night.instrument
  place = plan.runs[step.run].place
  sample = plan.night.samples[place.sample]
  experiment = sample.experiments[place.experiment]
  is_next = step.run == machine.measured
  is_latest = step.run == machine.measured - 1
  is_closing = is_latest and machine.measured == plan.runs.size
  is_ready = machine.inside == some(place.sample) and machine.temperature == experiment.temperature
  end = step.start + step.minutes
  step.start == machine.now and end <= instrument.end and match step.action {
    :change_temperature(from, to) => (is_next or is_closing)
      and from == machine.temperature
      and from != to
      and is_wait_for(instrument, from, to, step.minutes)
    :load(temperature) => is_next
      and machine.inside is none
      and temperature == machine.temperature
      and is_within(temperature, sample.allowed)
      and is_within(temperature, instrument.loading_range)
      and step.minutes == instrument.load_minutes
    :tune => is_next
      and is_ready
      and machine.nucleus != experiment.nucleus
      and step.minutes == instrument.tune_minutes
    :measure => is_next
      and is_ready
      and machine.nucleus == experiment.nucleus
      and step.minutes == experiment.minutes
      and (if sample.spoils_at is some(limit) { end <= limit })
    :eject(temperature) => is_latest
      and machine.inside == some(place.sample)
      and temperature == machine.temperature
      and is_within(temperature, sample.allowed)
      and is_within(temperature, instrument.loading_range)
      and step.minutes == 0
  }
}

spec fn after_step(plan: Plan, machine: Machine, step: Step) -> Machine {
  run = plan.runs.get(step.run) else return machine
  experiment = plan.night.samples[run.place.sample].experiments[run.place.experiment]
  later = Machine { ..machine, now: machine.now + step.minutes }
  match step.action {
    :change_temperature(_, to) => Machine { ..later, temperature: to }
    :load(_) => Machine { ..later, inside: run.place.sample }
    :tune => Machine { ..later, nucleus: experiment.nucleus }
    :measure => Machine { ..later, measured: machine.measured + 1 }
    :eject(_) => Machine { ..later, inside: none }
  }
}

// A range has no gaps, so a sample that's within it before and after a step is within it
// throughout.
spec fn is_unharmed(night: Night, machine: Machine) -> Bool {
  if machine.inside is some(position) {
    position < night.samples.size
      and is_within(machine.temperature, night.samples[position].allowed)
  }
}

// **No wait in the morning.** The steps are over in time, and if anything was measured, they leave
// the probe at the morning temperature. It's settled, since each change takes its whole wait.
spec fn is_ready_for_morning(plan: Plan, machine: Machine) -> Bool {
  instrument = plan.night.instrument
  machine.now <= instrument.end
    and if machine.measured > 0 and instrument.morning_temperature is some(target) {
      machine.temperature == target
    }
}

// Returns the instrument after the steps, or none if one of them can't be taken or harms a sample.
spec fn follow(plan: Plan, start: Machine, steps: [Step]) -> Machine? {
  last = steps.last() else return start
  before = try follow(plan, start, steps[..steps.size - 1])
  after = after_step(plan, before, last)
  if can_take(plan, before, last) and is_unharmed(plan.night, after) { after } else { none }
}

// The instrument between two runs. The last one's sample is still in.
spec fn machine_before(plan: Plan, index: Int) -> Machine {
  if not 0 < index <= plan.runs.size { return evening_machine(plan.night.instrument) }
  last = plan.runs[index - 1]
  experiment = plan.night.samples[last.place.sample].experiments[last.place.experiment]
  Machine {
    now: last.slot.end,
    temperature: experiment.temperature,
    nucleus: experiment.nucleus,
    inside: last.place.sample,
    measured: index,
  }
}

proof fn follow_joined(plan: Plan, start: Machine, first: [Step], second: [Step]) {
  claim if follow(plan, start, first) is some(middle) {
    follow(plan, start, first + second) == follow(plan, middle, second)
  }

  if second.size > 0 { follow_joined(plan, start, first, second[..second.size - 1]) }
}
