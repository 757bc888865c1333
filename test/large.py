#!/usr/bin/env python3
# Prints the sheets for the example, and for a queue that's far larger than any night's.
import json
from pathlib import Path

from program import EXAMPLE, sheet

assert "13h40 used, 3h50 of it setup, 20m free" in sheet(EXAMPLE)

samples = [
    {
        "name": f"s{i}",
        "group": f"g{i % 500}",
        "experiments": [
            {"name": f"e{j}", "nucleus": "1H", "temperature": 25, "minutes": 1} for j in range(5)
        ],
    }
    for i in range(10_000)
]
instrument = {"start": 0, "end": 1439, "load_minutes": 1, "loading_range": {"low": -273, "high": 999}}
Path("large.json").write_text(json.dumps({"instrument": instrument, "samples": samples}))
_, steps, charges, left_out = [part.splitlines()[1:] for part in sheet("large.json").split("\n\n")]

# 239 samples take six minutes each, and the five that are left hold a load and four experiments.
measured = sum("Measure" in line for line in steps)
assert measured == 239 * 5 + 4 and measured + len(left_out) == 50_000
minutes = [int(line.split()[-2]) for line in charges]
assert len(minutes) == 501 and sum(minutes[:-1]) == minutes[-1] == 1439

# At 999 °C, every temperature of the loading range is tried for each sample.
for sample in samples:
    for experiment in sample["experiments"]:
        experiment["temperature"] = 999
instrument["loading_range"]["high"] = 998
Path("hot.json").write_text(json.dumps({"instrument": instrument, "samples": samples}))
ejections = [line for line in sheet("hot.json").splitlines() if "Eject" in line]

# The first sample takes 503 minutes, each other 28, and the closing wait 11.
assert len(ejections) == 1 + (1439 - 503 - 11) // 28
assert all(line.endswith("at 998 °C") for line in ejections)

# Cooling to 25 °C for the morning makes the closing wait 497.
instrument["morning_temperature"] = 25
Path("morning.json").write_text(json.dumps({"instrument": instrument, "samples": samples}))
ejections = [line for line in sheet("morning.json").splitlines() if "Eject" in line]
assert len(ejections) == 1 + (1439 - 503 - 497) // 28 and ejections[-1].endswith("at 25 °C")
