# Reviews

## 2027-01-07, at 7e05c87
**No bug found.** All of this was tried on the built program.

- **Sheets.** On 4,000 random queues, `--print` gave the same steps, charges and reasons as a model
  that tries every temperature for ejecting and loading. Three in four had a morning temperature.
- **Proposals.** On 300 small queues, with pins, `o` and Enter saved the order that trying every
  order gives, ties included. Searches of up to 60 samples and 200 experiments took at most 1.5 s.
- **The screen.** 200 runs of 150 random keys, clicks and resizes, down to 1 by 1, gave no panic and
  left a valid file. Also tried: setting and undoing the morning temperature, undoing a proposal,
  wrong fields, a paste on the queue, and names that are wide, invisible or hold escape codes.
- **The file.** Empty, cut short, piped, linked, in a missing folder, with a repeated or unknown
  field, deleted or spoiled while open, and open in two copies. Nobody's save was overwritten.

### For the owner to decide
These follow the rules as they're written, but could hurt a user. The worst is first.

1. **A stray `u` loses an edit for good.** In the example, set the polyolefin's "Highest °C" to 50,
   and press `u` and `q`. It quits with no warning, the limit is gone, and the sample runs at 90 °C
   again. The status line doesn't say what was undone, and `U` doesn't bring it back. Rule 7 in
   NOTES.md says that a slip of the finger loses no work. Should there be a redo?
2. **`u` pressed twice loses something new.** In the example, press `p`, add a sample, and press `u`
   twice. `U` then does nothing, and `q` doesn't warn. After adding a sample and an experiment, and
   `u` twice, `U` brings back only the sample. A redo would cover this too.
3. **A sample with no limits may be loaded hot.** Queue a (1h at 60 °C) and b (1h at 4 °C), with no
   limits. The sheet has "Load b at 60 °C", and b then cools inside the probe for 38m. Cooling the
   empty probe to 5 °C first would cost 11m more. Is an empty "Highest °C" meant to allow that?
4. **A second copy shows an old run sheet, with no warning.** Open one file twice, and press `J` in
   the first copy. The second's `r` still shows the old order. It only finds out when it has a
   change of its own to save. That change then stays NOT SAVED, and is lost if the terminal is
   closed, as NOTES.md says.
5. **The morning temperature may be one at which nothing can be loaded.** 250, as a slip for 25, is
   accepted. After one experiment at 25 °C, the empty probe is warmed for 2h03, that group pays,
   and the morning's first user has to cool it again. Should the form warn of a temperature outside
   the loading range?

The open question in NOTES.md stands: 12h31 at 90 °C runs with a morning temperature of 30, with 2m
free. That agrees with the ticket's rules.
