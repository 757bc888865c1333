// The run sheet: what the instrument does through the night, one step to a line.
part sheet_rules

import ./charges
import ./night { Instrument, Night }
import ./nucleus { Nucleus }
import ./schedule { Plan }
import ./setup { is_wait_for, is_within }
import ./text_table { Table }
import ./units { Celsius, Time, celsius_text, clock_text, length_text }

pub type Action =
  | change_temperature(from: Celsius, to: Celsius)
  | load(Celsius)
  | tune
  | measure
  | eject(Celsius)

// `run` is a position in the plan's runs: the one that pays, or for an ejection, the one that's
// done.
pub data Step { run: Size, start: Time, minutes: Size, action: Action }

// A wait that takes no time isn't a step.
fn add_step(edit steps: List<Step>, edit now: Time, run: Size, action: Action, minutes: Size) {
  if minutes > 0 { steps.push(Step { run, start: now, minutes, action }) }
  now += minutes
}

// Returns the steps of the run at `index`. If it needs another sample, they begin by ejecting the
// last one. The time for the lift is part of loading.
pub fn steps_of(plan: Plan, index: Size) -> List<Step> {
  require index < plan.runs.size

  // The sheet accounts for every minute of the run.
  claim result.sum(step => step.minutes) == plan.runs[index].slot.end - plan.runs[index].slot.start

  // Each step is safe to take, and they bring the instrument from where the last run left it to
  // where this one leaves it.
  claim follow(plan, machine_before(plan, index), result) == some(machine_before(plan, index + 1))

  run = plan.runs[index]
  waits = run.slot.setup
  experiment = plan.experiment(run.place)
  var temperature = schedule.probe_after(plan.night, plan.runs[..index]).temperature
  var steps = List<Step>(), now: Time = run.slot.start

  // The proof follows the instrument a step at a time. Stating these facts makes it much quicker.
  spec first = machine_before(plan, index)
  prove first.now == now and first.temperature == temperature and first.measured == index
  prove is_unharmed(plan.night, first)
  prove waits.tuning
    == if first.nucleus == experiment.nucleus { 0 } else { plan.night.instrument.tune_minutes }
  if waits.ejecting is some(eject) {
    prove is_wait_for(plan.night.instrument, temperature, eject.temperature, eject.wait)
    leaving = Action.change_temperature(temperature, eject.temperature)
    add_step(edit steps, edit now, index, leaving, eject.wait)
    temperature = eject.temperature
    prove follow(plan, first, steps) == some(Machine { ..first, now, temperature })
    steps.push(Step { run: index - 1, start: now, minutes: 0, action: :eject(temperature) })
  }

  spec inside = if waits.loading is none { some(run.place.sample) } else { none }
  prove follow(plan, first, steps) == some(Machine { ..first, now, temperature, inside })
  if waits.loading is some(load) {
    prove is_wait_for(plan.night.instrument, temperature, load.temperature, load.wait)
    preparing = Action.change_temperature(temperature, load.temperature)
    add_step(edit steps, edit now, index, preparing, load.wait)
    temperature = load.temperature
    prove follow(plan, first, steps) == some(Machine { ..first, now, temperature, inside })
    add_step(edit steps, edit now, index, :load(temperature), load.minutes)
  }

  spec loaded = Machine { ..first, now, temperature, inside: run.place.sample }
  prove follow(plan, first, steps) == some(loaded)
  prove is_wait_for(
    plan.night.instrument, temperature, experiment.temperature, waits.ramp_and_settle,
  )
  arriving = Action.change_temperature(temperature, experiment.temperature)
  add_step(edit steps, edit now, index, arriving, waits.ramp_and_settle)
  spec settled = Machine { ..loaded, now, temperature: experiment.temperature }
  prove follow(plan, first, steps) == some(settled)
  add_step(edit steps, edit now, index, :tune, waits.tuning)
  spec tuned = Machine { ..settled, now, nucleus: experiment.nucleus }
  prove follow(plan, first, steps) == some(tuned)
  add_step(edit steps, edit now, index, :measure, experiment.minutes)
  steps
}

// Returns the steps that take out the night's last sample, and reach any morning temperature.
fn closing_steps(plan: Plan) -> List<Step> {
  claim follow(plan, machine_before(plan, plan.runs.size), result) is some(morning)
    and morning.measured == plan.runs.size
    and morning.inside is none
    and morning.now == machine_before(plan, plan.runs.size).now + plan.closing_minutes()
    and is_ready_for_morning(plan, morning)

  last = plan.runs.last() else return []
  (index, eject) = (plan.runs.size - 1, last.slot.closing.ejecting)
  var steps = List<Step>(), now: Time = last.slot.end
  leaving = Action.change_temperature(plan.experiment(last.place).temperature, eject.temperature)
  add_step(edit steps, edit now, index, leaving, eject.wait)
  steps.push(Step { run: index, start: now, minutes: 0, action: :eject(eject.temperature) })
  if plan.night.instrument.morning_temperature is some(target) {
    arriving = Action.change_temperature(eject.temperature, target)
    add_step(edit steps, edit now, index, arriving, last.slot.closing.ramp_and_settle)
  }

  steps
}

fn all_steps(plan: Plan) -> List<Step> {
  // **A safe sheet.** Each step can be taken after those before it, and no sample is ever out of
  // its range while it's inside. By the end, every run is measured and the probe is empty.
  claim follow(plan, evening_machine(plan.night.instrument), result) is some(morning)
    and morning.measured == plan.runs.size
    and morning.inside is none
    and morning.now == plan.night.instrument.start + plan.minutes_used()
    and is_ready_for_morning(plan, morning)

  // If nothing runs, the probe is left alone.
  claim if plan.runs.is_empty() { result.is_empty() }

  var steps = List<Step>()
  for index in 0..plan.runs.size {
    invariant follow(plan, evening_machine(plan.night.instrument), steps)
      == some(machine_before(plan, index))
    invariant machine_before(plan, index).now >= plan.night.instrument.start

    next = steps_of(plan, index)

    // Following the joined list is following one part and then the other.
    proof follow_joined(plan, evening_machine(plan.night.instrument), steps, next)
    steps.append(next)
  }

  closing = closing_steps(plan)
  proof follow_joined(plan, evening_machine(plan.night.instrument), steps, closing)
  steps + closing
}

fn describe(plan: Plan, step: Step) -> Text {
  place = plan.runs[step.run].place
  experiment = plan.experiment(place)
  match step.action {
    :change_temperature(from, to) =>
      "{if to > from { "Warm" } else { "Cool" }} from {from} to {celsius_text(to)}"
    :load(temperature) => "Load {plan.sample(place).name} at {celsius_text(temperature)}"
    :tune => "Tune to {experiment.nucleus}"
    :measure =>
      "Measure {experiment.name} ({experiment.nucleus}, {celsius_text(experiment.temperature)})"
    :eject(temperature) => "Eject {plan.sample(place).name} at {celsius_text(temperature)}"
  }
}

// Returns the time, the length, the step and the group that pays for it.
fn cells(plan: Plan, step: Step) -> List<Text> {
  if step.minutes == 0 {
    return [clock_text(step.start), "", describe(plan, step), ""]
  }

  group = plan.sample(plan.runs[step.run].place).group
  [clock_text(step.start), length_text(step.minutes), describe(plan, step), group]
}

pub fn summary(plan: Plan) -> Text {
  instrument = plan.night.instrument
  used = plan.minutes_used()
  hours = "{clock_text(instrument.start)} to {clock_text(instrument.end)}"
  free = length_text(instrument.end - instrument.start - used)
  "{hours}: {length_text(used)} used, {length_text(plan.setup_minutes())} of it setup, {free} free"
}

fn steps_table(plan: Plan) -> Table {
  var rows: List<List<Text>> = [["Time", "Takes", "Step", "Group"]]
  for step in all_steps(plan) { rows.push(cells(plan, step)) }
  Table { rows, align: [:left, :right] }
}

fn charges_table(plan: Plan) -> Table {
  used = plan.minutes_used()
  waiting = plan.setup_minutes()
  total = charges.Charge { group: "Total", setup: waiting, measuring: used - waiting }
  var rows: List<List<Text>> = [["Group", "Measuring", "Setup", "Charged", "Minutes", "Share"]]
  for charge in charges.by_group(plan).values() + [total] {
    rows.push([
      charge.group,
      length_text(charge.measuring),
      length_text(charge.setup),
      length_text(charge.minutes()),
      "{charge.minutes()}",
      charges.share_text(charge.minutes(), used),
    ])
  }

  Table { rows, align: [:left, :right, :right, :right, :right, :right] }
}

fn left_out_table(plan: Plan) -> Table {
  var rows: List<List<Text>> = [["Left out", "Sample", "Group", "Why"]]
  for item in plan.left_out {
    sample = plan.sample(item.place)
    rows.push([plan.experiment(item.place).name, sample.name, sample.group, item.reason.label])
  }

  Table { rows, align: [] }
}

// Returns the whole sheet as plain text, to print and pin up, or to show in `width` columns.
pub fn to_text(plan: Plan, width: Size? = none) -> Text {
  var sections: List<Text> = [
    "Run sheet, {summary(plan)}\n",
    steps_table(plan).to_text(width),
    charges_table(plan).to_text(width),
  ]
  if not plan.left_out.is_empty() { sections.push(left_out_table(plan).to_text(width)) }
  sections.join("\n")
}
