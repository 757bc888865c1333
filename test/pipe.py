#!/usr/bin/env python3
# Reading a pipe waits for a writer. That mustn't freeze the screen, or stop the queue being printed.
import os

from program import Program

queue = {"samples": [{"name": "polymer", "group": "Okafor"}]}
with Program(queue) as program:
    os.mkfifo("pipe")
    os.replace("pipe", "night.json")
    program.press("", "CHANGED", 5)
    program.press("pq", '"is_pinned": true', 5)
    assert program.process.wait(5) == 1
