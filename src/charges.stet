// Shares the minutes used among the research groups. An experiment's setup is charged with it, and
// the closing wait with the last.
import unicode
import ./schedule { Plan, Run }
import ./setup { closing_wait, setup_minutes }

// `group` is the name as it's first spelled in the queue.
pub data Charge { group: Text, setup: Size = 0, measuring: Size = 0 }

pub fn Charge.minutes(self) -> Size { @setup + @measuring }

// "Okafor" and "okafor" are one group.
pub fn group_key(group: Str) -> Text { unicode.name_key(group) }

spec fn measuring_of_group(plan: Plan, runs: [Run], key: Text) -> Int {
  runs.sum(run => {
    sample = plan.night.samples[run.place.sample]
    if group_key(sample.group) == key {
      sample.experiments[run.place.experiment].minutes
    } else {
      0
    }
  })
}

spec fn setup_of_group(plan: Plan, runs: [Run], key: Text) -> Int {
  runs.sum(run => {
    is_theirs = group_key(plan.night.samples[run.place.sample].group) == key
    if is_theirs { setup_minutes(run.slot.setup) } else { 0 }
  })
}

spec fn closing_of_group(plan: Plan, key: Text) -> Int {
  last = plan.runs.last() else return 0
  is_theirs = group_key(plan.night.samples[last.place.sample].group) == key
  if is_theirs { closing_wait(last.slot.closing) } else { 0 }
}

// Returns each group's charge by its `group_key`, in the order of the queue. A group that gets no
// time is listed too.
pub fn by_group(plan: Plan) -> Map<Text, Charge> {
  // **Exact charges.** They add up to the minutes used.
  claim result.values().sum(charge => charge.setup + charge.measuring) == plan.minutes_used()

  // **The split.** Measuring is the time that a group asked for, and setup is the waits before it,
  // with the closing wait if its sample is the last.
  claim every key, charge in result {
    charge.measuring == measuring_of_group(plan, plan.runs, key)
      and charge.setup == setup_of_group(plan, plan.runs, key) + closing_of_group(plan, key)
  }

  // Each column adds up to the total that the sheet prints below it.
  spec all_setup = plan.runs.sum(run => setup_minutes(run.slot.setup)) + plan.closing_minutes()
  claim result.values().sum(charge => charge.setup) == all_setup
  claim result.values().sum(charge => charge.measuring) == plan.minutes_used() - all_setup

  // Every group is listed, and no charge is under another group's name.
  claim every sample in plan.night.samples { result.has(group_key(sample.group)) }
  claim every key, charge in result { group_key(charge.group) == key }

  var charges = Map<Text, Charge>()
  for at, sample in plan.night.samples {
    invariant every done in plan.night.samples[..at] { charges.has(group_key(done.group)) }

    _ = charges.get_or_insert(group_key(sample.group), Charge { group: sample.group })
  }

  for at, run in plan.runs {
    invariant charges.values().sum(charge => charge.setup + charge.measuring)
      == if at == 0 { 0 } else { plan.runs[at - 1].slot.end - plan.night.instrument.start }
    invariant charges.values().sum(charge => charge.setup)
      == plan.runs[..at].sum(done => setup_minutes(done.slot.setup))
    invariant every key: Text {
      measuring_of_group(plan, plan.runs[..at], key)
        == if charges.get(key) is some(charge) { charge.measuring } else { 0 }
    }

    invariant every key: Text {
      setup_of_group(plan, plan.runs[..at], key)
        == if charges.get(key) is some(charge) { charge.setup } else { 0 }
    }

    invariant every sample in plan.night.samples { charges.has(group_key(sample.group)) }

    group = plan.sample(run.place).group
    edit charge = charges.get_or_insert(group_key(group), Charge { group })
    charge.setup += run.slot.setup.minutes()
    charge.measuring += plan.experiment(run.place).minutes
  }

  if plan.runs.last() is some(last) {
    group = plan.sample(last.place).group
    edit charge = charges.get_or_insert(group_key(group), Charge { group })
    charge.setup += last.slot.closing.minutes()
  }

  charges
}

// Returns a share such as "33.3%", to the nearest tenth.
pub fn share_text(minutes: Size, total: Size) -> Text {
  tenths = if total == 0 { 0 } else { (minutes * 2000 + total) / (2 * total) }
  "{tenths / 10}.{tenths % 10}%"
}
