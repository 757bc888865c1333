# Notes

## Open questions about the spec
- **Whose range is "its allowed temperature range"?** It could be the sample's or the instrument's.
  Both are kept: a sample has its own limits, the instrument has a range in which it can load, and a
  sample is loaded only at a temperature that's inside both.
- **Who pays for setup?** The group whose experiment needs it. So a group that follows a very hot
  experiment pays for the cooling. Time that's left over in the morning is charged to nobody.
- **What is "a set time" to spoil?** A time on the clock, so that starting the night later doesn't
  make a sample last longer. An experiment has to be finished by then, and not just started.

## Rules that must always hold
1. A sample is never loaded while the instrument is outside the allowed temperature range.
2. Setup time is always worked out from the experiment that actually comes before, and never from
   one that was left out.
3. The minutes charged to all groups add up exactly to the minutes used, and each group pays only
   for its own samples.
4. The instrument never spoils a sample by heat, and never measures one that has spoiled.
5. Experiments run one at a time, in the manager's order, and are over by morning.
6. No experiment goes missing: it's on the run sheet, or listed with the reason why not.
7. The manager's work isn't lost, to a slip of the finger, a crash or a second copy of the program.
