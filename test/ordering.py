#!/usr/bin/env python3
# Times the search for a better order in the built program, on a terminal of its own.
import random
import signal

from program import Program


def evening(sample_count, experiment_count, instrument):
    dice = random.Random(1)
    samples = [{"name": f"s{i}", "group": f"g{i % 7}", "experiments": []} for i in range(sample_count)]
    for sample in samples[::3]:
        sample["spoils_at"] = dice.randrange(480, 1200)
    for i in range(experiment_count):
        dice.choice(samples)["experiments"].append({
            "name": f"e{i}",
            "nucleus": dice.choice(["1H", "13C", "31P"]),
            "temperature": dice.choice([25, 25, 25, 25, 25, 4, 40, 80]),
            "minutes": dice.randint(1, 1600 // experiment_count),
        })
    return {"instrument": instrument, "samples": samples}


for settings in [{}, {"morning_temperature": 25}]:
    with Program(evening(30, 80, settings)) as program:
        program.press("o", "Better", 5)

# This is the largest queue, and each setup tries every temperature of the loading range.
largest = evening(60, 200, {"loading_range": {"low": -273, "high": 999}})
with Program(largest) as program:
    program.press("o", "Searching", 1)
    program.press("\x1b", "instrument", 1)
    program.press("o", "Better", 60)

with Program(largest) as program:
    program.press("o", "Searching", 1)
    program.process.terminate()
    assert program.process.wait(1) == -signal.SIGTERM
