// The run sheet: what the instrument does through the night, one step to a line.
part sheet_rules

import unicode
import ./charges
import ./night { Instrument, Night }
import ./nucleus { Nucleus }
import ./schedule { Plan }
import ./setup { is_wait_for, is_within }
import ./units { Celsius, Time, celsius_text, clock_text, length_text }

pub type Action =
  | change_temperature(from: Celsius, to: Celsius)
  | load(Celsius)
  | tune
  | measure
  | eject

// `run` is a position in the plan's runs.
pub data Step { run: Size, start: Time, minutes: Size, action: Action }

spec fn is_safe_step(plan: Plan, index: Int, action: Action) -> Bool {
  if action is :load(temperature) {
    is_within(temperature, plan.night.samples[plan.runs[index].place.sample].allowed)
      and is_within(temperature, plan.night.instrument.loading_range)
  }
}

// A wait that takes no time isn't a step.
fn add_step(edit steps: List<Step>, edit now: Time, run: Size, action: Action, minutes: Size) {
  if minutes > 0 { steps.push(Step { run, start: now, minutes, action }) }
  now += minutes
}

// Returns the steps of the run at `index`. A sample is ejected as its last run ends, so it's never
// inside while the temperature changes for the next. The time for that is part of loading.
pub fn steps_of(plan: Plan, index: Size) -> List<Step> {
  require index < plan.runs.size

  // The sheet accounts for every minute of the run, and only ever says to load where that's safe.
  claim result.sum(step => step.minutes) == plan.runs[index].slot.end - plan.runs[index].slot.start
  claim every step in result { is_safe_step(plan, index, step.action) }

  // They take the instrument from where the last run left it to where the next one needs it.
  claim follow(plan, machine_before(plan, index), result) == some(machine_before(plan, index + 1))

  run = plan.runs[index]
  waits = run.slot.setup
  experiment = plan.experiment(run.place)
  var temperature = schedule.probe_after(plan.night, plan.runs[..index]).temperature
  var steps = List<Step>(), now: Time = run.slot.start

  // The proof follows the instrument a step at a time. Stating these facts makes it much quicker.
  spec first = machine_before(plan, index)
  prove first.now == now and first.temperature == temperature and first.measured == index
  prove first.inside == if waits.loading is none { some(run.place.sample) } else { none }
  prove is_unharmed(plan.night, first)
  prove waits.tuning
    == if first.nucleus == experiment.nucleus { 0 } else { plan.night.instrument.tune_minutes }
  if waits.loading is some(load) {
    prove is_wait_for(plan.night.instrument, temperature, load.temperature, load.wait)
    preparing = Action.change_temperature(temperature, load.temperature)
    add_step(edit steps, edit now, index, preparing, load.wait)
    temperature = load.temperature
    prove follow(plan, first, steps) == some(Machine { ..first, now, temperature })
    add_step(edit steps, edit now, index, :load(temperature), load.minutes)
  }

  spec loaded = Machine { ..first, now, temperature, inside: run.place.sample }
  prove follow(plan, first, steps) == some(loaded)
  prove is_wait_for(plan.night.instrument, temperature, experiment.temperature, waits.settling)
  settling = Action.change_temperature(temperature, experiment.temperature)
  add_step(edit steps, edit now, index, settling, waits.settling)
  spec settled = Machine { ..loaded, now, temperature: experiment.temperature }
  prove follow(plan, first, steps) == some(settled)
  add_step(edit steps, edit now, index, :tune, waits.tuning)
  spec tuned = Machine { ..settled, now, nucleus: experiment.nucleus }
  prove follow(plan, first, steps) == some(tuned)
  add_step(edit steps, edit now, index, :measure, experiment.minutes)
  prove follow(plan, first, steps) == some(Machine { ..tuned, now, measured: index + 1 })

  stays_in = plan.runs.get(index + 1) is some(next) and next.place.sample == run.place.sample
  if not stays_in {
    steps.push(Step { run: index, start: now, minutes: 0, action: :eject })
  }

  steps
}

fn all_steps(plan: Plan) -> List<Step> {
  // **A safe sheet.** Each step can be taken after those before it, and no sample is ever out of
  // its range while it's inside. By the end, every run is measured and the probe is empty.
  claim follow(plan, evening_machine(plan.night.instrument), result) is some(morning)
    and morning.measured == plan.runs.size
    and morning.inside is none
    and morning.now == plan.night.instrument.start + plan.minutes_used()

  var steps = List<Step>()
  for index in 0..plan.runs.size {
    invariant follow(plan, evening_machine(plan.night.instrument), steps)
      == some(machine_before(plan, index))

    next = steps_of(plan, index)
    proof follow_joined(plan, evening_machine(plan.night.instrument), steps, next)
    steps.append(next)
  }

  steps
}

fn describe(plan: Plan, step: Step) -> Text {
  place = plan.runs[step.run].place
  experiment = plan.experiment(place)
  match step.action {
    :change_temperature(from, to) =>
      "{if to > from { "Warm" } else { "Cool" }} from {from} to {celsius_text(to)}"
    :load(temperature) => "Load {plan.sample(place).name} at {celsius_text(temperature)}"
    :tune => "Tune to {experiment.nucleus}"
    :measure =>
      "Measure {experiment.name} ({experiment.nucleus}, {celsius_text(experiment.temperature)})"
    :eject => "Eject {plan.sample(place).name}"
  }
}

// Returns the time, the length, the step and the group that pays for it.
fn cells(plan: Plan, step: Step) -> List<Text> {
  if step.minutes == 0 {
    return [clock_text(step.start), "", describe(plan, step), ""]
  }

  group = plan.sample(plan.runs[step.run].place).group
  [clock_text(step.start), length_text(step.minutes), describe(plan, step), group]
}

pub fn summary(plan: Plan) -> Text {
  instrument = plan.night.instrument
  used = plan.minutes_used()
  hours = "{clock_text(instrument.start)} to {clock_text(instrument.end)}"
  free = length_text(instrument.end - instrument.start - used)
  "{hours}: {length_text(used)} used, {length_text(plan.setup_minutes())} of it setup, {free} free"
}

fn steps_table(plan: Plan) -> Text {
  var rows: List<List<Text>> = [["Time", "Takes", "Step", "Group"]]
  for step in all_steps(plan) { rows.push(cells(plan, step)) }
  unicode.format_table(rows, [:left, :right])
}

fn charges_table(plan: Plan) -> Text {
  used = plan.minutes_used()
  waiting = plan.setup_minutes()
  total = charges.Charge { group: "Total", setup: waiting, measuring: used - waiting }
  var rows: List<List<Text>> = [["Group", "Measuring", "Setup", "Charged", "Minutes", "Share"]]
  for charge in charges.by_group(plan).values() + [total] {
    rows.push([
      charge.group,
      length_text(charge.measuring),
      length_text(charge.setup),
      length_text(charge.minutes()),
      "{charge.minutes()}",
      charges.share_text(charge.minutes(), used),
    ])
  }

  unicode.format_table(rows, [:left, :right, :right, :right, :right, :right])
}

fn left_out_table(plan: Plan) -> Text {
  var rows: List<List<Text>> = [["Left out", "Sample", "Group", "Why"]]
  for item in plan.left_out {
    sample = plan.sample(item.place)
    rows.push([plan.experiment(item.place).name, sample.name, sample.group, item.reason.label])
  }

  unicode.format_table(rows, [])
}

// Returns the whole sheet as plain text, to print and pin up.
pub fn to_text(plan: Plan) -> Text {
  var sections: List<Text> = [
    "Run sheet, {summary(plan)}\n",
    steps_table(plan),
    charges_table(plan),
  ]
  if not plan.left_out.is_empty() { sections.push(left_out_table(plan)) }
  sections.join("\n")
}
