#!/usr/bin/env python3
# Times the search for a better order in the built program, on a terminal of its own.
import fcntl
import json
import os
import pty
import random
import select
import signal
import struct
import subprocess
import termios
import time
from pathlib import Path


def evening(sample_count, experiment_count, instrument):
    dice = random.Random(1)
    samples = [{"name": f"s{i}", "group": f"g{i % 7}", "experiments": []} for i in range(sample_count)]
    for sample in samples[::3]:
        sample["spoils_at"] = dice.randrange(480, 1200)
    for i in range(experiment_count):
        dice.choice(samples)["experiments"].append({
            "name": f"e{i}",
            "nucleus": dice.choice(["1H", "13C", "31P"]),
            "temperature": dice.choice([25, 25, 25, 25, 25, 4, 40, 80]),
            "minutes": dice.randint(1, 1600 // experiment_count),
        })
    return {"instrument": instrument, "samples": samples}


class Program:
    def __init__(self, queue):
        Path("night.json").write_text(json.dumps(queue))
        self.terminal, theirs = pty.openpty()
        fcntl.ioctl(theirs, termios.TIOCSWINSZ, struct.pack("HHHH", 24, 80, 0, 0))
        command = [os.environ["PROGRAM"], "night.json"]
        self.process = subprocess.Popen(command, stdin=theirs, stdout=theirs, start_new_session=True)
        os.close(theirs)
        self.press("", "quit", 10)

    def __enter__(self):
        return self

    def __exit__(self, *_):
        self.process.kill()
        self.process.wait()
        os.close(self.terminal)

    # Types the keys, and waits for the word to be drawn.
    def press(self, keys, word, seconds):
        os.write(self.terminal, keys.encode())
        start, drawn = time.monotonic(), b""
        while word.encode() not in drawn:
            left = start + seconds - time.monotonic()
            assert left > 0 and select.select([self.terminal], [], [], left)[0], f"no {word} in time"
            drawn += os.read(self.terminal, 65536)
        print(f"{word}: {time.monotonic() - start:.3f} s")


for settings in [{}, {"morning_temperature": 25}]:
    with Program(evening(30, 80, settings)) as program:
        program.press("o", "Better", 5)

# This is the largest queue, and each setup tries every temperature of the loading range.
largest = evening(60, 200, {"loading_range": {"low": -273, "high": 999}})
with Program(largest) as program:
    program.press("o", "Searching", 1)
    program.press("\x1b", "instrument", 1)
    program.press("o", "Better", 60)

with Program(largest) as program:
    program.press("o", "Searching", 1)
    program.process.terminate()
    assert program.process.wait(1) == -signal.SIGTERM
