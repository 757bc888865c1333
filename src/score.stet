// What makes one order better than another.
import ./charges
import ./schedule { Plan }

pub data Score {
  // The experiments that are left out on samples that have a time to spoil.
  perishable_left_out: Size,
  // The groups with nothing measured.
  idle_groups: Size,
  left_out: Size,
  measuring: Size,
  setup: Size,
}

pub spec fn is_better(ours: Plan, theirs: Plan) -> Bool {
  if perishable_left_out(ours) != perishable_left_out(theirs) {
    return perishable_left_out(ours) < perishable_left_out(theirs)
  }

  if idle_groups(ours) != idle_groups(theirs) { return idle_groups(ours) < idle_groups(theirs) }
  if ours.left_out.size != theirs.left_out.size { return ours.left_out.size < theirs.left_out.size }
  if measuring(ours) != measuring(theirs) { return measuring(ours) > measuring(theirs) }
  ours.setup_minutes() < theirs.setup_minutes()
}

spec fn perishable_left_out(plan: Plan) -> Int {
  plan.left_out.count(item => plan.night.samples[item.place.sample].spoils_at is not none)
}

spec fn idle_groups(plan: Plan) -> Int {
  charges.by_group(plan).values().count(charge => charge.measuring == 0)
}

spec fn measuring(plan: Plan) -> Int {
  plan.runs.sum(
    run => plan.night.samples[run.place.sample].experiments[run.place.experiment].minutes
  )
}

pub fn improves_on(ours: Plan, theirs: Plan) -> Bool {
  claim result == is_better(ours, theirs)

  Score.of(ours).beats(Score.of(theirs))
}

pub fn Score.of(plan: Plan) -> Score {
  claim result.perishable_left_out == perishable_left_out(plan)
    and result.left_out == plan.left_out.size
  claim result.idle_groups == idle_groups(plan)
  claim result.measuring == measuring(plan) and result.setup == plan.setup_minutes()

  Score {
    perishable_left_out: plan.left_out.count(item => plan.sample(item.place).spoils_at is not none),
    idle_groups: charges.by_group(plan).values().count(charge => charge.measuring == 0),
    left_out: plan.left_out.size,
    measuring: plan.runs.sum(run => plan.experiment(run.place).minutes),
    setup: plan.setup_minutes(),
  }
}

// The first difference decides.
pub fn Score.beats(self, other: Score) -> Bool { @rank() < other.rank() }

fn Score.rank(self) -> (Int, Int, Int, Int, Int) {
  (@perishable_left_out, @idle_groups, @left_out, -@measuring, @setup)
}
