# Spectrometer Night Queue

Chemists leave more samples each evening than a shared magnetic resonance instrument can measure by
morning. This program helps the instrument's manager to plan the night. You put the samples and
their experiments in order, and it inserts the waits for loading, tuning and changing temperature,
which it calls setup. It says what won't fit and why, and prints a run sheet with each research
group's share of the hours. It doesn't control the instrument.

## Plan and print a night
Build the program, and open a copy of the example in a terminal of at least 80 columns by 24.

    stet build
    cp examples/thursday.json tonight.json
    tmp/main tonight.json

This is the top of the screen that opens. The bar shows the night to scale, with `░` for setup.

    18:00 to 08:00: 13h40 used, 3h50 of it setup, 20m free                3 left out
    ▏18:00     ▏20:00     ▏22:00      ▏00:00     ▏02:00      ▏04:00     ▏06:00
    ░░░░█░█████████████████░░░░░████░░░░░████████░░░░░██░███████████████████████░█··
    ▲▲▲▲▲▲▲▲▲▲▲▲▲▲▲▲▲▲▲▲▲▲▲▲────────────────────────────────────────────────────────
    Sample                 Group         Nuc.    °C Spoils Setup Takes         When
    polyolefin             Okafor                                       18:00-22:03┃
    ├ proton                               1H    90         +47m   10m  18:00-18:57┃
    └ carbon                              13C    90          +6m  3h00  18:57-22:03┃
    Pd catalyst            Tanaka               ≤40                     22:03-01:51┃
    ├ phosphorus                          31P    25         +53m   40m  22:03-23:36┃
    ├ cold proton                          1H   -40         +49m   20m  23:36-00:45┃
    └ cold phosphorus                     31P   -40          +6m  1h00  00:45-01:51┃
    kinase                 Lindqvist          4..30  01:00               not loaded┃
    ├ HSQC                                15N    20               2h00 spoils first┃
    └ melt                                 1H    45                30m      too hot┃

The kinase spoils at 01:00, before its turn. To rescue it, press `↓` seven times to select it, and
a capital `K` twice to move it to the top. Changes are saved as you make them, so press `q` to quit,
and print the run sheet.

    tmp/main tonight.json --print

The steps in the middle of the night aren't shown here.

    Run sheet, 18:00 to 08:00: 13h35 used, 4h15 of it setup, 25m free

    Time   Takes  Step                                   Group
    18:00     4m  Load kinase at 25 °C                   Lindqvist
    18:04    13m  Cool from 25 to 20 °C                  Lindqvist
    18:17     6m  Tune to 15N                            Lindqvist
    18:23   2h00  Measure HSQC (15N, 20 °C)              Lindqvist
    20:23         Eject kinase at 20 °C
    20:23     4m  Load polyolefin at 20 °C               Okafor
    20:27    45m  Warm from 20 to 90 °C                  Okafor
    …
    07:20    15m  Measure fluorine (19F, 25 °C)          Tanaka
    07:35         Eject fluoroarene at 25 °C

    Group      Measuring  Setup  Charged  Minutes   Share
    Lindqvist       2h00    23m     2h23      143   17.5%
    Okafor          3h10   1h01     4h11      251   30.8%
    Tanaka          2h15   1h58     4h13      253   31.0%
    Moreau          1h55    53m     2h48      168   20.6%
    Total           9h20   4h15    13h35      815  100.0%

    Left out  Sample    Group      Why
    melt      kinase    Lindqvist  too hot for the sample
    carbon    alkaloid  Moreau     it wouldn't end by morning

To plan a night of your own, name a file that doesn't exist yet. Press `i` to check the instrument's
settings, and then `s` to add each sample and `e` to add its experiments.

## Keys
| Key | What it does |
|-|-|
| `↑` `↓` or `k` `j` | Select a sample or an experiment. |
| `K` `J` or Shift with `↑` `↓` | Move it up or down, and say how that changed the setup time. |
| `<` `>` | Move an experiment to the sample above or below. |
| `s`, `e` | Add a sample, or an experiment. |
| Enter | Edit what's selected. |
| `d` or Delete | Delete what's selected. |
| `u` | Undo a change, as far back as when you opened the file. |
| `U` | Redo what was undone, latest undo first. Any other change to the queue ends that. |
| `o` | Propose a better order. Enter accepts it, and Esc drops it or stops a long search. |
| `p` | Pin or unpin a sample. It gets a `*` before its name. |
| `i` | Set the night's hours and the instrument's waits, loading range and morning temperature. |
| `r` | Show the run sheet, or go back. |
| `q` | Quit. It warns first while a deletion isn't undone, or `U` can redo anything but deletions. |

## A better order
`o` shows a better order, with what it gains and what it costs. Nothing changes until you accept it,
and one `u` takes it back. Samples move with their experiments. Heat can change a sample, so an
experiment only moves among its neighbours at the same temperature. A pinned sample keeps its place,
its experiments' order, and each of them that runs now. You can still move it by hand.

Two orders are compared by these measures, and the first difference decides:
1. Fewer experiments are left out on samples that have a time to spoil.
2. Fewer groups have nothing measured.
3. Fewer experiments are left out.
4. There are more minutes of measuring.
5. There is less setup.

With up to 50,000 possible orders, you get the best. With more, you get one that can't be improved
by moving one experiment or one block of samples, or by swapping two samples. A better one may
exist, so the screen then says "Not every order was tried."

## The morning temperature
A night can end with the probe hot or cold, and the morning's first user then waits. To prevent
that, press `i` and fill in "Morning °C", which is empty at first. Straight after the last
experiment, a closing wait then gets the sample out and settles the probe at that temperature,
without retuning it. With the setting empty, the wait is only for getting the sample out.

The closing wait is setup. The last sample's group pays for it, proposals count it, and an
experiment that doesn't leave time for it is left out. If nothing runs, the probe is left alone.

## Sharing the file
The program doesn't replace what someone else has saved. If the file stops holding the queue that
your copy last read or saved, every page says FILE CHANGED within two seconds. Nothing is reloaded,
so quit and open it again to see the new queue. A change that can't be saved is marked NOT SAVED,
and the save is tried again.

If you've changed the queue, the program looks at the file when the screen closes, and writes it
again if it's missing. If it holds anything else, or can't be read or written, your queue is printed
as JSON, and the exit code is 1, or the signal's if one ended the program. There's no rescue file,
so copy what's printed before you close the terminal.

## Limits
- A time has no date. 12:00 to 23:59 means today, and 00:00 to 11:59 means tomorrow, so tomorrow
  afternoon can't be entered. Leave the time to spoil empty if the sample lasts the night.
- A file has no date, so yesterday's spoiled samples must be deleted by hand.
- An empty limit allows any temperature, in loading too.
- The morning temperature isn't checked against the loading range. The probe has no limit of its
  own.
- A new experiment's empty nucleus and temperature are those that the instrument starts with.
- Groups are matched ignoring case, so Weiß is Weiss, but a doubled space makes another.
- `o` takes up to 60 samples and 200 experiments, which it searches in a second or two.

## What's proved, and what's only tested
The compiler proves these for every queue. They're about what the program works out, and they don't
rule out its stopping with an internal error.
- **Samples are kept safe.** A sample goes in and comes out within both its own range and the
  instrument's loading range. It stays within its own range while it's inside, given that the
  temperature doesn't overshoot, and its measuring ends by the time that it spoils.
- **Setup is real.** It's worked out from the experiment that actually runs before. A finished
  sample comes out at once if that's safe, and given that, no safe setup would be shorter.
- **The night ends on time.** By morning the probe is empty, and if anything ran, it's settled at
  any morning temperature.
- **No experiment goes missing.** Each runs once, in full and in your order, or is left out, with
  the true reason, because it can't run when its turn comes.
- **The charges are exact.** They add up to the minutes used, and each group pays for just its own
  experiments and their setup, with the closing wait if its sample is the last.
- **A proposal is allowed, and better.** The search isn't proved, so its answer is checked on every
  call. The check passes only an order that loses nothing, keeps to the rules on pins and heat, and
  wins by the five measures. Accepting it gives exactly the plan that was proposed.
- **Your work is kept.** Moving loses nothing, every change can be undone, and a redo exactly
  reverses an undo. `q` warns just as the table says, going by which changes were recorded as
  deletions. When the screen closes, a changed queue is saved, read back from the file or printed.

Everything else is only tested. That includes:
- reading your keys, forms and file, and which spellings of a name count as one group;
- the words and figures on the screen and on the printed sheet;
- that the search finds the best order, or one that no move improves;
- what a save writes, that it copes with a failing disk, and that it never replaces someone else's.

NOTES.md has the finer rules, and AGENTS.md shows a programmer around the code.
