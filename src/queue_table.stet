// The table of samples and experiments, and the sentence that explains the selected row.
import extra/term_ui as ui
import extra/tui { Style }
import ./board { Board, Row }
import ./night { Place, Range, Sample, any_temperature }
import ./sheet
import ./timeline
import ./units { clock_text, length_text }

table Column  | title: Str | width: ui.Length | align: ui.Align {
  item        | "Sample"   | :weighted(2)     | :left
  group       | "Group"    | :fill            | :left
  nucleus     | "Nuc."     | :fixed(5)        | :right
  temperature | "°C"       | :fit             | :right
  spoils      | "Spoils"   | :fixed(6)        | :right
  setup       | "Setup"    | :fit             | :right
  takes       | "Takes"    | :fixed(5)        | :right
  when        | "When"     | :fixed(12)       | :right
}

// Returns the row that's now selected.
pub fn show(board: Board, selected: Size) -> Size {
  columns = Column.all.map(column => {
    ui.TableColumn { title: column.title, width: column.width, align: column.align }
  })

  ui.table_list("queue", columns, board.rows.size, selected, (row, column) => {
    cell(board, board.rows[row], Column.all[column])
  })
}

fn cell(board: Board, row: Row, column: Column) {
  text = match row.item {
    :sample(position) => sample_cell(board, row, board.plan.night.samples[position], column)
    :experiment(place) => experiment_cell(board, row, place, column)
  }

  color: tui.Color = match row.item {
    :sample(position) => timeline.color_of(board, board.plan.night.samples[position].group)
    :experiment(_) => if row.reason is not none { :red } else { :usual }
  }

  ui.label(text, style: Style { color, bold: row.item is :sample(_) }, align: column.align)
}

fn sample_cell(board: Board, row: Row, sample: Sample, column: Column) -> Text {
  match column {
    :item => if sample.is_pinned { "*{sample.name}" } else { sample.name }
    :group => sample.group
    :temperature => limits_text(sample.allowed)
    :spoils => if sample.spoils_at is some(time) { clock_text(time) } else { "" }
    :when => span_text(board, row) else "not loaded"
    :nucleus | :setup | :takes => ""
  }
}

fn experiment_cell(board: Board, row: Row, place: Place, column: Column) -> Text {
  experiment = board.plan.experiment(place)
  is_last = place.experiment + 1 == board.plan.sample(place).experiments.size
  setup = board.runs_of(row).sum(run => run.slot.setup.minutes())
  match column {
    :item => "{if is_last { "└" } else { "├" }} {experiment.name}"
    :nucleus => experiment.nucleus
    :temperature => "{experiment.temperature}"
    :setup => if setup > 0 { "+{length_text(setup)}" } else { "" }
    :takes => length_text(experiment.minutes)
    :when => match row.reason {
      some(reason) => reason.short
      none => span_text(board, row) else panic("an experiment that isn't left out has a run")
    }
    :group | :spoils => ""
  }
}

fn span_text(board: Board, row: Row) -> Text? {
  runs = board.runs_of(row)
  "{clock_text((try runs.first()).slot.start)}-{clock_text((try runs.last()).slot.end)}"
}

fn limits_text(allowed: Range) -> Text {
  match (allowed.low > any_temperature.low, allowed.high < any_temperature.high) {
    (true, true) => "{allowed.low}..{allowed.high}"
    (true, false) => "≥{allowed.low}"
    (false, true) => "≤{allowed.high}"
    (false, false) => ""
  }
}

pub fn explanation(board: Board, row: Row) -> Text {
  plan = board.plan
  if row.reason is some(reason) { return "Left out: {reason.label}." }
  if row.item is :sample(position) {
    count = plan.night.samples[position].experiments.size
    minutes = board.runs_of(row).sum(run => run.slot.end - run.slot.start)
    fitted = row.end_run - row.first_run
    return "Runs {fitted} of {count.with_noun("experiment", "experiments")}, in {length_text(minutes)}."
  }

  waits = sheet.steps_of(plan, row.first_run).filter_map(wait_text)
  setup = if waits.is_empty() { "no setup" } else { waits.join(", ") }
  if row.first_run == 0 { return "First of the night: {setup}." }
  previous = plan.runs[row.first_run - 1].place
  "After {plan.experiment(previous).name}: {setup}."
}

fn wait_text(step: sheet.Step) -> Text? {
  length = length_text(step.minutes)
  match step.action {
    :change_temperature(from, to) => "{length} from {from} to {to} °C"
    :load(_) => "{length} to load"
    :tune => "{length} to tune"
    :measure | :eject(_) => none
  }
}
