# Spectrometer Night Queue

Plans a night on a shared magnetic resonance instrument. You nest experiments under samples and put
both in order. The program inserts the waits for loading, tuning and changing temperature, says what
won't fit and why, and makes a run sheet with each research group's share of the hours.

    stet build
    cp examples/thursday.json tonight.json
    tmp/main tonight.json            # edit the queue, or start one if there's no such file
    tmp/main tonight.json --print    # print the run sheet

In the example, the kinase spoils before its turn. Select it and press `K` twice to rescue it, or
press `o` to have a better order proposed. The screen is best at 80 by 24 or more.

    18:00 to 08:00: 13h35 used, 4h15 of it setup, 25m free                2 left out
    ▏18:00     ▏20:00     ▏22:00      ▏00:00     ▏02:00      ▏04:00     ▏06:00
    ░░████████████░░░░░███████████████████░░░░░███░░░░░██░█████░░░░░███████████░██··
    ▲▲▲▲▲▲▲▲▲▲▲▲▲▲──────────────────────────────────────────────────────────────────
    Sample                 Group         Nuc.    °C Spoils Setup Takes         When
    kinase                 Lindqvist          4..30  01:00              18:00-20:23
    ├ HSQC                                15N    20         +23m  2h00  18:00-20:23
    └ melt                                 1H    45                30m      too hot
    polyolefin             Okafor                                       20:23-00:34
    ├ proton                               1H    90         +55m   10m  20:23-21:28

| Key | What it does |
|-|-|
| `↑` `↓` or `k` `j` | Select a sample or an experiment |
| `K` `J` or Shift with `↑` `↓` | Move it up or down, and say how that changed the setup time |
| `<` `>` | Move an experiment to the sample above or below |
| `o` | Propose a better order. Enter accepts it, and Esc drops it or stops a long search |
| `p` | Pin or unpin a sample. It gets a `*` before its name |
| `s`, `e` | Add a sample, or an experiment |
| Enter, `d`, `u` | Edit, delete, undo |
| `U` | Redo what was undone, latest undo first. Any other change to the queue ends that |
| `i` | Set the night's hours and the instrument's waits, loading range and morning temperature |
| `r` | Show the run sheet, or go back |
| `q` | Quit. Changes are saved as you make them. It warns first while a deletion isn't undone, or `U` can redo anything but deletions |

A time to spoil has no date. 12:00 to 23:59 means today, and 00:00 to 11:59 means tomorrow, so
tomorrow afternoon can't be entered. Leave the time empty if the sample lasts the night.

## Sharing the file
The program doesn't replace what someone else has saved. If the file stops holding the queue that
your copy last read or saved, every page says FILE CHANGED within two seconds. Nothing is reloaded,
so quit and open it again to see the new queue. A change that can't be saved is marked NOT SAVED.

If you've changed the queue, the program looks at the file when the screen closes, and writes it
again if it's missing. If it holds anything else, or can't be read or written, your queue is printed
as JSON, and the exit code is 1, or the signal's if one ended the program.

## The morning temperature
A night can end with the probe hot or cold, and the morning's first user then waits. To prevent
that, press `i` and fill in "Morning °C". Straight after the last experiment, the closing wait then
gets the sample out and takes the probe to that temperature, with the usual settling. It isn't
retuned. A sample that can come out at once does, and any other is ejected where the wait is
shortest.

The closing wait is setup. The last sample's group pays for it, proposals count it, and an
experiment that doesn't leave time for it is left out. If nothing runs, the probe is left alone.
With the setting empty, as it is at first, the probe only goes as far as it must to eject the last
sample.

## A better order
`o` shows a better order, with what it gains and what it costs. Nothing changes until you accept it,
and one `u` takes it back. Samples move with their experiments. Heat can change a sample, so an
experiment only moves among its neighbours at the same temperature. A pinned sample keeps its place,
its experiments' order, and each of them that runs now. You can still move it by hand.

The first difference decides which order is better:
1. Fewer experiments left out on samples that have a time to spoil.
2. Fewer groups with nothing measured.
3. Fewer experiments left out.
4. More minutes of measuring.
5. Less setup.

With up to 50,000 possible orders, you get the best. With more, you get one that can't be improved
by moving one experiment or one block of samples, or by swapping two samples. A better one may
exist, so the screen then says "Not every order was tried." The limit is 60 samples and 200
experiments, which take a second or two.

## Limits
- An empty limit allows any temperature, in loading too.
- The morning temperature isn't checked against the loading range. The probe has no limit of its
  own.
- A file has no date, so yesterday's spoiled samples must be deleted by hand.
- A new experiment's empty nucleus and temperature are those that the instrument starts with.
- Groups are matched ignoring case, so Weiß is Weiss, but a doubled space makes another.

## What's proved
These hold for every queue, though they don't rule out a panic. They're about what the program works
out. Reading your keys, forms and file is only tested, and so are the words on the screen and the
printed sheet. So is which spellings of a name count as one group.

**The plan** (src/schedule.stet, src/setup.stet)
- A sample is loaded and ejected only at a safe temperature: one within both its own range and the
  instrument's loading range. It's measured only within its own range.
- A sample that's done comes out at once if it's at a safe temperature.
- If the night's last sample can't come out at once, it's ejected at the nearest safe temperature.
  With a morning temperature, it's instead ejected where the closing wait is shortest, and in a tie,
  nearest to that temperature.
- Each experiment's setup is worked out from the experiment that really runs before it, or for the
  first, from how the instrument starts. It has exactly the waits that the settings give.
- No safe setup would be shorter. In a tie, the sample is loaded at the present temperature, or else
  as near as it can be to the experiment's. If the sample before can't come out at once, it's then
  ejected as near as it can be to the loading temperature.
- Experiments run back to back, in the queue's order. Each gets its full time, ends by the time that
  its sample spoils, and leaves time for the closing wait by morning.
- Every experiment runs once or is listed once as left out, and never both.
- An experiment is left out only if it can't run when its turn comes: it's outside its sample's
  range, the sample can't be loaded or would spoil first, or the experiment and its closing wait
  wouldn't end by morning. The reason that's recorded is the true one.

**The run sheet's steps** (src/sheet_rules.stet)
- Each step starts at the time and temperature that the steps before it reached, and takes the time
  that the settings or the experiment give. Together they take exactly the minutes used.
- A sample goes into an empty probe. It goes in and comes out at the temperature that the step
  names, which is a safe one. It stays within its own range until it's ejected, given that the
  temperature doesn't overshoot.
- Each experiment that runs is measured once, in order, with its own sample, temperature and
  nucleus. The probe is empty by morning.
- If a morning temperature is set and anything runs, the probe is settled at it by morning. If
  nothing runs, there are no steps.

**The charges** (src/charges.stet)
- The minutes charged to the groups add up exactly to the minutes used. Every group is listed, under
  its own name.
- A group's measuring is the time of its own experiments that run, and its setup is the waits before
  them, with the closing wait if its sample is the night's last. The groups' setup adds up to the
  night's.

**A proposal** (src/proposal.stet, src/score.stet, src/app.stet)

The search itself isn't proved, so it's only tested that it finds a better order. Its answer is
checked on every call, and the check is proved to pass only an order of which these are true:
- It has the same samples, each with its own experiments, and the same settings. No experiment has
  passed one at another temperature.
- A pinned sample has the same position and the same order of experiments, and each of those that
  ran still runs.
- It's better than the present order, by the five rules above.

Searching leaves the queue as it is. An open proposal was made for the queue as it is now, and
accepting it gives exactly the proposed plan. That the page shows this proposal, and not an earlier
one, is only tested.

**The manager's work** (src/app.stet, src/night.stet, src/main.stet)
- Moving a sample or an experiment loses and repeats nothing. That a key makes the right move is
  only tested.
- Every change can be undone, latest first. Each redo exactly reverses an undo, and what's undone
  can be redone until another change is made.
- A first request to quit is answered by a warning just when a deletion isn't undone, or something
  other than a deletion can be redone. Which changes are recorded as deletions, the warning's words,
  and that any other key clears it, are only tested.
- Every change marks the queue as unsaved, and only a successful save of that queue clears the mark.
  What a save writes, and what it replaces, are only tested.
- When the screen closes, a run that has changed the queue saves it, reads it back from the file, or
  prints it. An earlier save isn't enough. If the terminal has been closed by then, the printed copy
  is lost.

## What's only tested
- The printed sheet: its words, times, groups, percentages and list of what's left out. On generated
  queues, a model instrument follows the printed steps, and each printed charge is added up again
  from them. The plan is also compared with a plain version.
- The screen and its keys, including that each row has its own times or reason, the time bar,
  deleting, and that a form gives a sample the limits that were typed. So is that one stray key and
  then `q` loses nothing, and that from 80 columns up, the run sheet shows all of the printed one.
- The words for each undo and redo, which are compared with a plain model on generated runs, and
  that doing what a warning says brings back the change that it names.
- That the morning temperature is the one that was typed, is saved and undone, and is empty in an
  old file.
- That the search finds the best order, with the right tie, or one that no move improves, and so
  misses nothing that it should propose. It's compared with a plain version on generated queues. A
  script times it, and stops it with Esc and a signal.
- A proposal's page, which is compared with the printed sheets before and after. Its keys are
  tested too, and that the same item stays selected, and that a pin is saved and survives editing.
- Reading the file, and saving it within a fifth of a second, with a full or failing disk, crashes,
  signals, Ctrl-Z and a closed terminal. So is never replacing what someone else has saved, which is
  compared with a plain model on generated runs.
- FILE CHANGED, and the file and exit code after each way to quit, when the file has been deleted,
  replaced, damaged or made unreadable. So is that a run with no changes writes and prints nothing.

The ranges of numbers and the names of nuclei are checked at run time, as they're typed or read from
the file. The program doesn't control an instrument. NOTES.md has the choices made where the
specification is silent.
