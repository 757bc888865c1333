# Spectrometer Night Queue

Plans a night on a shared magnetic resonance instrument. You nest experiments under samples and put
both in order. The program inserts the waits for loading, tuning and changing temperature, says what
won't fit and why, and makes a run sheet with each research group's share of the hours.

    stet build
    cp examples/thursday.json tonight.json
    tmp/main tonight.json            # edit the queue, or start one if there's no such file
    tmp/main tonight.json --print    # print the run sheet

In the example, the kinase spoils before its turn. Select it and press `K` twice to rescue it. The
screen is best at 80 by 24 or more.

    18:00 to 08:00: 13h35 used, 4h15 of it setup, 25m free                2 left out
    ▏18:00     ▏20:00     ▏22:00      ▏00:00     ▏02:00      ▏04:00     ▏06:00
    ░░████████████░░░░░███████████████████░░░░░███░░░░░██░█████░░░░░███████████░██··
    ▲▲▲▲▲▲▲▲▲▲▲▲▲▲──────────────────────────────────────────────────────────────────
    Sample               Group        Nuc.       °C Spoils Setup Takes         When
    kinase               Lindqvist            4..30  01:00              18:00-20:23
    ├ HSQC                             15N       20         +23m  2h00  18:00-20:23
    └ melt                              1H       45                30m      too hot
    polyolefin           Okafor                                         20:23-00:34
    ├ proton                            1H       90         +55m   10m  20:23-21:28

| Key | What it does |
|-|-|
| `↑` `↓` or `k` `j` | Select a sample or an experiment |
| `K` `J` or Shift with `↑` `↓` | Move it up or down, and say how that changed the setup time |
| `<` `>` | Move an experiment to the sample above or below |
| `s`, `e` | Add a sample, or an experiment |
| Enter, `d`, `u` | Edit, delete, undo |
| `i` | Set the night's hours and the instrument's waits and loading range |
| `r` | Show the run sheet, or go back |
| `q` | Quit. Changes are saved as you make them |

## What's proved
For every queue, the plan keeps these rules:
- A sample is loaded only at a temperature that's within both its own range and the instrument's
  loading range, and is measured only within its own.
- Each experiment's setup is worked out from the experiment that really runs before it, or for the
  first, from how the instrument starts. It has exactly the waits that the settings give.
- Experiments run back to back, in the queue's order. Each gets its full time, and ends by morning
  and by the time that its sample spoils.
- The minutes charged to the groups add up exactly to the minutes used, and each group's are those
  of its own samples.
- Given what ran before it, an experiment is accepted if any safe setup would let it end in time.
  Those that run and those left out add up to the number in the queue.
- An experiment's steps on the run sheet add up to its minutes, and a step to load names a safe
  temperature.

## What's only tested
- That the plan gives every experiment its turn, and the right reason for leaving one out. It's
  compared with a plain version on generated queues.
- The order and wording of the run sheet's steps, including that a sample is ejected before the
  temperature changes for the next. A model instrument follows generated sheets to check them.
- Matching groups' names, the percentages, the screen, the forms, reordering and undo.
- Reading and saving the file, with a full disk, crashes, signals and two copies at once.

The ranges of numbers and the names of nuclei are checked at run time, as they're typed or read from
the file. The program doesn't control an instrument. NOTES.md has the choices made where the
specification is silent.
