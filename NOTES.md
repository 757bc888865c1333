# Notes

## Rules that must always hold
1. A sample never goes in or comes out outside its own range or the instrument's loading range. It's
   never spoiled by heat, and never measured once it has spoiled.
2. Setup time is always worked out from the experiment that actually comes before, and never from
   one that was left out.
3. The minutes charged to all groups add up exactly to the minutes used, with the closing wait among
   them. Each group pays only for its own experiments, their setup and its own closing wait.
4. No experiment goes missing: it's on the run sheet, or listed with the reason why not. Those that
   run do so one at a time, in full and in the manager's order.
5. A night in which anything runs is over by morning, with the probe empty and settled at the
   morning temperature. With none set, it ends as its last sample comes out, at the nearest safe
   temperature.
6. The manager's work isn't lost to a slip of the finger, a crash or a second copy of the program.
   One stray key and then `q` never loses a sample or an experiment, and undoing and then `q` never
   loses work without a warning. A run that changed the queue ends with it in the file or printed,
   and never replaces what someone else saved. This falls short if the terminal is closed and the
   queue can't be saved, since the printed copy is then lost.
7. Any number of undos and then as many redos gives back exactly the same queue. A `u` that finds
   nothing to undo doesn't count.
8. A proposal is an allowed order of exactly the same samples and experiments, and is better than
   the present one. It never costs a pinned sample its position, or an experiment that was going to
   run. It changes nothing until it's accepted, and the run sheet then says just what it showed.

## Other rules
These add to SPEC.md and README.md.

### The plan
- An experiment that can't run is passed over, and later ones still run if they fit. It gets the
  first reason that applies: too hot, too cold, can't be loaded, or too late.
- Only the measuring has to end by the time to spoil, and not the closing wait. If an experiment is
  too late, its sample is said to spoil only if it does so before the night ends, and before the
  measuring would. At or before the night's start, it "spoils before the night starts".
- The probe starts empty. Waits never overlap, and come in this order: change the temperature with
  the last sample in, eject it, change the empty probe's, load, change the temperature, tune.
- A change of temperature takes its degrees divided by the rate, rounded up to a minute, and then
  the time to settle. Loading or ejecting alone needs no settling, and the time for loading covers
  the lift both ways.
- If setups tie for shortest, loading is at the temperature that the last experiment left, or else
  the nearest to the next one's, and ejecting is at the nearest to that.
- With a morning temperature, a last sample that can't come out at once is ejected where the closing
  wait is shortest, and in a tie, nearest to that temperature. The probe goes on to it empty, so it
  may be outside the sample's range.
- Another isotope of the same element, such as 2H after 1H, needs tuning too.

### Charges
- The wait to eject a sample is part of the next experiment's setup, so a group that follows a very
  hot experiment pays for the cooling. Time that's left over in the morning is charged to nobody.
- In matching groups, the capital of i is taken to be I, so the Turkish Işık and IŞIK are two.
- Percentages are of the minutes used, and are rounded to a tenth, so they may not add up to 100.0.

### Forms and the screen
- Temperatures are whole degrees from -273 to 999 °C, and limits include their ends. Lengths of time
  are whole minutes, up to 24 hours. An element typed alone, such as C, is its usual isotope.
- Samples with one name are separate.
- A sample's form says which times mean today, and to leave the time empty if it lasts the night.
- An experiment's "When" includes its setup. The closing wait is on the time bar, and in no row.
- At 80 columns or more, the run sheet and a proposal lose nothing on the screen: they scroll, and
  wide cells are wrapped within their columns. The printed sheet is never wrapped.

### Proposals
- Pinning is saved and undone like any change, and editing keeps a pin. Moving, adding or deleting
  other samples by hand can shift a pinned one.
- An experiment can't pass one at another temperature, even one that's left out.
- The first measure counts experiments left out for any reason, even if the time to spoil is after
  morning.
- The 50,000 orders are counted by places alone, and samples that are empty or alike count
  separately. A tie for best goes to the order whose first differing sample is now higher in the
  queue, and then likewise for the experiments, read from the top of the new order.
- With more orders, a block of samples is taken and moved as if the pinned ones weren't there. "Not
  every order was tried." follows "No better order found.", or is under the proposal's heading.
- The same queue always gets the same proposal. If there's none, the status line says whether
  nothing better was found or the queue is too large.
- With the usual settings, 30 samples and 80 experiments are searched in under five seconds.
- During a search the queue stays on the screen, and the selection can move. `q` stops the search or
  drops its proposal, and then acts as usual. Only Enter on the proposal's page changes the queue,
  and it leaves the same item selected.
- A proposal lists the groups in the present order, spelled as the new run sheet will spell them.

### Undoing and quitting
- `U` selects the row that `u` was pressed on. A key or a form that leaves the queue as it was
  doesn't end redoing.
- `u` and `U` say "Undid" or "Redid", and what: adding, editing, deleting, moving (also for `<` and
  `>`), pinning or unpinning with the item's name, its new one if edited, or else changing the
  instrument or reordering.
- When `q` warns, on any page, it shows the queue. A second `q` straight after quits. Any other key
  does its usual job, and the next `q` warns again. Ctrl-C and signals don't warn.
- One warning is for deletions, and one, on top, for undone changes other than deletions. Each names
  the one that its key reaches first, and counts the others. If other changes come before that one,
  it says how many: "u undoes 1 later change first", or "U redoes 2 other changes first".

### The file
- A change is saved within a fifth of a second, and before Ctrl-Z suspends the program.
- A run has changed the queue even if it has since saved or undone it all. A run that changed
  nothing writes and prints nothing.
- FILE CHANGED includes a file that's gone or can't be read, but not the same queue laid out
  differently, or a new queue with no file yet. NOT SAVED takes its place.
- A file that isn't a valid queue is refused and left alone. In the file, a time is the number of
  minutes after noon, and a pin or a morning temperature that isn't mentioned isn't set.
