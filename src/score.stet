// What makes one order better than another.
import ./charges
import ./schedule { Plan }

pub data Score {
  // The experiments that are left out on samples that have a time to spoil.
  perishable_left_out: Size,
  // The groups with nothing measured.
  idle_groups: Size,
  left_out: Size,
  measuring: Size,
  setup: Size,
}

pub fn Score.of(plan: Plan) -> Score {
  Score {
    perishable_left_out: plan.left_out.count(item => plan.sample(item.place).spoils_at is not none),
    idle_groups: charges.by_group(plan).values().count(charge => charge.measuring == 0),
    left_out: plan.left_out.size,
    measuring: plan.runs.sum(run => plan.experiment(run.place).minutes),
    setup: plan.setup_minutes(),
  }
}

// The first difference decides.
pub fn Score.beats(self, other: Score) -> Bool { @rank() < other.rank() }

fn Score.rank(self) -> (Int, Int, Int, Int, Int) {
  (@perishable_left_out, @idle_groups, @left_out, -@measuring, @setup)
}
