import ./testing/fixtures { example_night, trial_evening }
import ./testing/reading { table_rows }
import ./night { Night }
import ./sheet

fn proposal_for(queue: Night) -> Proposal? {
  present = Plan.new(queue)
  var search = Search.new(present)
  while not search.proceed(100_000) {}
  search.proposal(present)
}

test "the example's page has what changes, each group's minutes and the new order" {
  expect page(proposal_for(example_night()) else panic("there's none"), 79) == """
    Better order: left out 3 → 2, setup 3h50 → 3h40.

    Now runs  Sample    Group
    HSQC      kinase    Lindqvist
    NOESY     alkaloid  Moreau

    No longer runs  Sample      Group   Why
    carbon          polyolefin  Okafor  it wouldn't end by morning

    Group      Minutes charged
    Okafor     243 → 82
    Tanaka     253 → 217
    Lindqvist  0 → 170
    Moreau     324 → 371

    New order    Experiments
    Pd catalyst  phosphorus, cold phosphorus, cold proton
    kinase       HSQC, melt
    fluoroarene  fluorine
    alkaloid     carbon, COSY, NOESY
    polyolefin   proton, carbon

    """
}

test "the page says just what the printed run sheets do, before and after" (seed: u64) {
  set_time_limit(120s)
  is_small = each(true, false)
  queue = if is_small { trial_evening(seed, 4, 8) } else { trial_evening(seed, 12, 24) }
  proposal = proposal_for(queue) else return
  shown = page(proposal, 1000)
  (before, after) = (sheet.to_text(Plan.new(queue)), sheet.to_text(Plan.new(proposal.after.night)))
  (was_out, is_out) = (table_rows(before, "Left out"), table_rows(after, "Left out"))
  (was_setup, is_setup) = (before.words().list()[7], after.words().list()[7])
  left_out = compared("{was_out.size}", "{is_out.size}")
  expect shown.lines()[0]
    == "Better order: left out {left_out}, setup {compared(was_setup, is_setup)}."

  gained = was_out.filter(row => is_out.all(other => other[0] != row[0])).map(row => copy row[..3])
  lost = is_out.filter(row => was_out.all(other => other[0] != row[0]))
  expect table_rows(shown, "Now runs").sorted() == gained.sorted()
  expect table_rows(shown, "No longer runs") == lost
  expect shown.contains("Now runs") == (gained.size > 0)
  expect shown.contains("No longer runs") == (lost.size > 0)

  charged = table_rows(after, "Group").filter(row => row[0] != "Total").map(row => {
    was = table_rows(before, "Group")
        .first_where(other => { charges.group_key(other[0]) == charges.group_key(row[0]) })
      else panic("the group is new")
    line: List<Text> = [row[0], was[4], "→", row[4]]
    line
  })

  expect table_rows(shown, "Group").sorted() == charged.sorted()

  // What's measured comes in the order that's listed.
  listed = table_rows(shown.replace(",", ""), "New order").flat_map(row => copy row[1..])
  measured = table_rows(after, "Time").filter(row => row[2] == "Measure").map(row => row[3])
  expect listed.filter(name => is_out.all(row => row[0] != name)) == measured
  expect listed.size == measured.size + is_out.size
}
