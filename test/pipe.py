#!/usr/bin/env python3
# Gives the built program a named pipe as its file, which the simulated disk can't do.
import os
import threading
from pathlib import Path

from program import EXAMPLE, Program, sheet

# A pipe that's written once will do for --print.
os.mkfifo("once")
threading.Thread(target=Path("once").write_bytes, args=[EXAMPLE.read_bytes()], daemon=True).start()
assert sheet("once") == sheet(EXAMPLE)

# Reading a pipe waits for a writer. That mustn't freeze the screen, or stop the queue being printed.
queue = {"samples": [{"name": "polymer", "group": "Okafor"}]}
with Program(queue) as program:
    os.mkfifo("pipe")
    os.replace("pipe", "night.json")
    program.press("", "CHANGED", 5)
    program.press("pq", '"is_pinned": true', 5)
    assert program.process.wait(5) == 1
