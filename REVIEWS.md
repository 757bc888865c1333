# Reviews
The owner has since settled all of the questions below. 1, 2, 4, 6, 8 and 9 are mended, and
README.md gives the rest as limits.

## 2027-01-07, at 7e05c87
**No bug found.** All of this was tried on the built program.

- **Sheets.** On 4,000 random queues, `--print` gave the same steps, charges and reasons as a model
  that tries every temperature for ejecting and loading. Three in four had a morning temperature.
- **Proposals.** On 300 small queues, with pins, `o` and Enter saved the order that trying every
  order gives, ties included. Searches of up to 60 samples and 200 experiments took at most 1.5 s.
- **The screen.** 200 runs of 150 random keys, clicks and resizes, down to 1 by 1, gave no panic and
  left a valid file. Also tried: setting and undoing the morning temperature, undoing a proposal,
  wrong fields, a paste on the queue, and names that are wide, invisible or hold escape codes.
- **The file.** Empty, cut short, piped, linked, in a missing folder, with a repeated or unknown
  field, deleted or spoiled while open, and open in two copies. Nobody's save was overwritten.

### For the owner to decide
These follow the rules as they're written, but could hurt a user. The worst is first.

1. **A stray `u` loses an edit for good.** In the example, set the polyolefin's "Highest °C" to 50,
   and press `u` and `q`. It quits with no warning, the limit is gone, and the sample runs at 90 °C
   again. The status line doesn't say what was undone, and `U` doesn't bring it back. Rule 7 in
   NOTES.md says that a slip of the finger loses no work. Should there be a redo?
2. **`u` pressed twice loses something new.** In the example, press `p`, add a sample, and press `u`
   twice. `U` then does nothing, and `q` doesn't warn. After adding a sample and an experiment, and
   `u` twice, `U` brings back only the sample. A redo would cover this too.
3. **A sample with no limits may be loaded hot.** Queue a (1h at 60 °C) and b (1h at 4 °C), with no
   limits. The sheet has "Load b at 60 °C", and b then cools inside the probe for 38m. Cooling the
   empty probe to 5 °C first would cost 11m more. Is an empty "Highest °C" meant to allow that?
4. **A second copy shows an old run sheet, with no warning.** Open one file twice, and press `J` in
   the first copy. The second's `r` still shows the old order. It only finds out when it has a
   change of its own to save. That change then stays NOT SAVED, and is lost if the terminal is
   closed, as NOTES.md says.
5. **The morning temperature may be one at which nothing can be loaded.** 250, as a slip for 25, is
   accepted. After one experiment at 25 °C, the empty probe is warmed for 2h03, that group pays,
   and the morning's first user has to cool it again. Should the form warn of a temperature outside
   the loading range?

The open question in NOTES.md stands: 12h31 at 90 °C runs with a morning temperature of 30, with 2m
free. That agrees with the ticket's rules.

## 2027-01-07, a second look, at 376e09f
**No bug found.** This looked where the review above didn't, and all of it used the built program.

- **Editing.** 150 runs of 120 random actions (all three forms, moves, pins, deleting, `u` and `U`),
  typed without waiting for the screen, each saved just the queue that a separate model gave.
- **Proposals above 50,000 orders.** On 200 queues of 10 to 16 samples, with pins, a separate model
  found no single move that was better, and no pinned experiment lost. Queues in which nearly
  everything fits, and one sample with 200 experiments, were searched in under a second.
- **The screen.** Nights of 1 minute to 23h59, wrapping beside a minus sign or a name with a line
  break, a paste into a form, the warning at `q` on a short screen, Ctrl-S, and no color.
- **The file.** Fractions, nulls, huge numbers, half a range, a byte-order mark, two queues in one
  file, a very long name, a link to nothing, its permissions, and `--print` to a full disk.

### For the owner to decide
These follow the rules as they're written, but could hurt a user. The worst is first. The numbers
go on from those above, which are still open.

6. **Doing what the warning at `q` says can lose an edit.** In the example, delete the fluoroarene,
   set the polyolefin's "Highest °C" to 50, and press `q`. It says "Deleted fluoroarene. u undoes,
   q quits." But `u` takes away the limit, for good, and only says "Undone." The fluoroarene is
   still gone. After another `u`, `q` quits with no warning, and the polyolefin runs at 90 °C. The
   words are those of an earlier ticket. Should they differ when later changes would be undone
   first? Unlike 1 and 2, this needs no slip of the finger.
7. **Yesterday's spoiled sample is measured tonight.** In the example, the kinase is left out, and
   spoils at 01:00. Use the file for the next night by deleting the other samples. The HSQC then
   runs at 18:23, 17 hours after the sample spoiled, and Lindqvist is charged 2h23. NOTES.md says
   to check the times, but the screen doesn't. Should the file have a date?
8. **From nine samples, `o` may leave one to spoil that it could save.** Queue a (2h, spoils at
   01:00), b (3h, 00:00) and c (1h, 22:00), and then five samples of 10m, all in one group, on 1H at
   25 °C. `o` proposes c, b, a, and everything runs. With a sixth sample of 10m, it says "No better
   order found.", and c spoils, with 7h28 free. The screen doesn't say that only some orders were
   tried. On 4 of the 200 queues above, swapping two samples would have left out fewer experiments,
   or fewer that spoil. Should the search try swaps, or say when it wasn't complete?
9. **`q` doesn't notice that the file has lost the work.** Add a sample, and let it be saved. Then
   delete the file, or copy the example over it, as README.md's first steps do. The screen still
   shows the sample, and `q` exits with 0 and prints nothing, so the last copy is gone. Should it
   look at the file before it quits?
10. **An experiment's temperature can be far from what was meant.** If the field is left empty in a
    new one, it takes "Starts at °C". So on an evening that starts at 60 °C, it's measured at 60 °C.
    The form only shows that as a hint, and neither README.md nor NOTES.md has the rule. The nucleus
    works the same way. And 298, meant as kelvin, heats a sample with no limits to 298 °C. Should
    there be a fixed default, and a limit for the probe?
11. **Groups can be joined or split by their spelling.** "Weiß" and "Weiss" count as one, so Weiss's
    steps are on the sheet under that name, but Weiß is charged for them. "Van Dijk" with one space
    and with two are charged separately. Should a form say whether its group is a new one?
