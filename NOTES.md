# Notes

## Open questions about the spec
None.

## Rules that must always hold
1. A sample never goes in or comes out outside its own range or the instrument's loading range, and
   the probe is empty by morning.
2. Setup time is always worked out from the experiment that actually comes before, and never from
   one that was left out.
3. The minutes charged to all groups add up exactly to the minutes used, with the closing wait among
   them. Each group pays only for its own experiments, their setup and its own closing wait.
4. The instrument never spoils a sample by heat, and never measures one that has spoiled.
5. Experiments run one at a time, in the manager's order, and are over by morning.
6. No experiment goes missing: it's on the run sheet, or listed with the reason why not.
7. The manager's work isn't lost, to a slip of the finger, a crash or a second copy of the program.
   The rule below on failed saves says where this falls short.
8. One stray key and then `q` never loses a sample or an experiment. Undoing and then `q` never
   loses work without a warning.
9. A proposal is an allowed order of exactly the same samples and experiments, and is better than
   the present one. It changes nothing until the manager accepts it.
10. A proposal never costs a pinned sample its position, or one of its experiments that was going to
    run.
11. What a proposal shows is just what the run sheet says once it's accepted.
12. With a morning temperature set, a night in which anything runs ends with the probe settled at
    it, by morning.
13. With none set, the night ends as its last sample comes out, at the nearest safe temperature.
14. Any number of undos and then as many redos gives back exactly the same queue. A `u` that finds
    nothing to undo doesn't count.
15. A run that changed the queue ends with it in the file or printed, and never replaces what
    someone else saved.

## Other rules
- The group whose experiment needs the setup pays for it. So a group that follows a very hot
  experiment pays for the cooling. Time that's left over in the morning is charged to nobody.
- A sample spoils at a time on the clock, by which its experiment must have ended.
- An experiment that can't run is passed over, and later ones still run if they fit. The program
  never reorders the queue unasked, and never cuts an experiment short.
- An experiment that's left out gets the first reason that applies: too hot, too cold, can't be
  loaded, or too late. If it's too late, the sample is said to spoil only if it does so before the
  night ends, and before the measuring would.
- A night lies between two noons. So 12:00 to 23:59 is this evening, and 00:00 to 11:59 is tomorrow.
  The sample's form says so, and to leave the time empty if the sample lasts the night.
- If the reason is spoiling, and the time is at or before the night's start, the sheet and the
  status line say "the sample spoils before the night starts".
- The probe starts empty. Waits never overlap, and come in this order: change the temperature with
  the last sample in, eject it, change the empty probe's, load, change the temperature, tune.
- A change of temperature takes its degrees divided by the rate, rounded up to a minute, and then
  the time to settle. Loading or ejecting alone needs no settling.
- A sample that's at a safe temperature comes out at once. Otherwise the temperature changes first,
  as part of the next experiment's setup. The lift's own time is covered by the time for loading.
- The temperatures for ejecting and loading are the safe pair that makes the setup shortest. In a
  tie, loading is at the temperature that the last experiment left, or else the nearest to the next
  one's, and ejecting is at the nearest to that.
- The closing wait begins straight after the night's last experiment, and any free time follows. It
  gets the sample out, and takes the probe to the morning temperature if there is one, with no
  tuning. It's all setup, and that sample's group pays. If nothing runs, there's none.
- With a morning temperature, a last sample that can't come out at once is ejected where the closing
  wait is shortest, and in a tie, nearest to that temperature. No experiment's setup depends on it.
- The morning temperature may be outside the loading range or a sample's, since the probe goes on to
  it empty. It's not set in a new queue or an old file.
- An experiment runs only if its closing wait, were it last, would end by morning. Only the
  measuring has to end before the sample spoils.
- Another isotope of the same element, such as 2H after 1H, needs tuning too. An element typed
  alone, such as C, is its usual isotope.
- Temperatures are whole degrees from -273 to 999 °C, and limits include their ends. Lengths of time
  are whole minutes, up to 24 hours.
- In matching groups, the capital of i is taken to be I, so the Turkish Işık and IŞIK are two.
  Samples with one name are still separate.
- Percentages are of the minutes used, and are rounded to a tenth, so they may not add up to 100.0.
- An experiment's "When" includes its setup. The closing wait is on the time bar, and in no row.
- At 80 columns or more, the run sheet on the screen has all that the printed one says. Cells that
  are too wide are wrapped within their columns. The printed sheet is never wrapped.
- A pin only binds proposals. Editing keeps it, and moving, adding or deleting by hand can still
  shift a pinned sample. Pinning is saved and undone like any change. Old files have nothing pinned.
- In an allowed order, samples change places with their own experiments, and an experiment moves
  only within an unbroken stretch of its sample's at one temperature. One that's left out still ends
  a stretch. A pinned sample keeps its position, its experiments' order and all that it runs now.
- The first difference decides which order is better: fewer left out, for any reason, on samples
  with a time to spoil (even one after morning); fewer groups with nothing measured; fewer left out;
  more minutes of measuring; less setup, with the closing wait.
- If the rules on places allow at most 50,000 orders, the best allowed one is proposed. Samples that
  are empty or alike count separately. A tie goes to the order whose first differing sample is now
  higher in the queue, and then likewise for the experiments, read from the top of the new order.
- With more orders, no single allowed move makes the proposal better. A move takes one experiment
  elsewhere in its stretch, or a block of neighbouring unpinned samples elsewhere among the
  unpinned, or swaps any two unpinned samples. "Not every order was tried." then follows "No better
  order found.", or is the line under the proposal's heading.
- The same queue always gets the same proposal. There's none if nothing is found that beats the
  present order, or above 60 samples or 200 experiments, and the status line says which.
- With the usual settings, 30 samples and 80 experiments are searched in under five seconds.
- During a search the queue stays on the screen and the selection can move. Esc stops the search or
  drops its proposal, and `q` does that and then acts as usual. Only Enter on the proposal's page
  changes the queue, as one change that leaves the same item selected.
- A proposal lists the groups in the present order, spelled as the new run sheet will spell them.
  Its page scrolls and wraps like the run sheet.
- Undo goes back as far as the start of this run of the program.
- While a deletion isn't undone, `q` on any page shows the queue with a warning, which names the
  latest and counts the others. A second `q` straight after quits. Any other key does its usual job,
  and the next `q` warns again. Ctrl-C and signals don't warn.
- `U` redoes what was undone, latest undo first, and selects the row that `u` was pressed on. Any
  other change to the queue ends that, but a key or a form that leaves it as it was doesn't.
- `u` and `U` say "Undid" or "Redid", and what: adding, editing, deleting, moving (also for `<` and
  `>`), pinning or unpinning with the item's name, its new one if edited, or else changing the
  instrument or reordering.
- `q` also warns while `U` can redo anything but deletions. Of those changes, it names the one that
  `U` reaches first, and counts the others. If both warnings apply, this one is on top.
- If other changes come before the one that a warning names, it says how many: "u undoes 1 later
  change first", or "U redoes 2 other changes first".
- A change is saved within a fifth of a second, and before Ctrl-Z suspends the program. If saving
  fails, or someone else has changed the file, the screen says NOT SAVED and it's tried again. If it
  still fails at the end, the queue is printed as JSON, and the exit code is 1, or the signal's if
  one ended the program. There's no rescue file, so that work is lost if the terminal is closed.
- However the screen closes, a run that has changed the queue looks at the file, even if it has
  saved or undone it all. A missing file is written again. One that holds anything else, or can't be
  read, is left alone, and the run ends as after a failed save. A run that changed nothing writes
  and prints nothing.
- While the file doesn't hold the queue that this copy last read or saved, every page says FILE
  CHANGED, within two seconds. That includes a file that's gone or can't be read, but not the same
  queue laid out differently, or a new queue with no file yet. NOT SAVED takes its place. Nothing is
  reloaded.
- A file that isn't a valid queue is refused and left alone. In the file, a time is the number of
  minutes after noon.
