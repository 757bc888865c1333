# The ways in which the scripts run the built program.
import fcntl
import json
import os
import pty
import select
import struct
import subprocess
import termios
import time
from pathlib import Path

EXAMPLE = Path(__file__).resolve().parent.parent / "examples" / "thursday.json"


# Returns what --print writes, and fails unless it exits with 0.
def sheet(path):
    command = [os.environ["PROGRAM"], str(path), "--print"]
    return subprocess.run(command, check=True, capture_output=True, timeout=60).stdout.decode()


# Runs it on a terminal of its own, with a queue in night.json.
class Program:
    def __init__(self, queue):
        Path("night.json").write_text(json.dumps(queue))
        self.terminal, theirs = pty.openpty()
        fcntl.ioctl(theirs, termios.TIOCSWINSZ, struct.pack("HHHH", 24, 80, 0, 0))
        command = [os.environ["PROGRAM"], "night.json"]
        self.process = subprocess.Popen(command, stdin=theirs, stdout=theirs, start_new_session=True)
        os.close(theirs)
        self.press("", "quit", 10)

    def __enter__(self):
        return self

    def __exit__(self, *_):
        self.process.kill()
        self.process.wait()
        os.close(self.terminal)

    # Types the keys, and waits for the word to be drawn.
    def press(self, keys, word, seconds):
        os.write(self.terminal, keys.encode())
        start, drawn = time.monotonic(), b""
        while word.encode() not in drawn:
            left = start + seconds - time.monotonic()
            assert left > 0 and select.select([self.terminal], [], [], left)[0], f"no {word} in time"
            drawn += os.read(self.terminal, 65536)
        print(f"{word}: {time.monotonic() - start:.3f} s")
