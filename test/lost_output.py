#!/usr/bin/env -S python3 -B
"""Sends each kind of output where it can't be written in full, and to readers that are slow or stop."""
import os
import resource
import signal
import subprocess
import time

from helpers import command, run

LOST = "The program couldn't write its standard output.\n"

FILES = {
    "map": "speed 1\ntrail Gate, Pond, Ridge, Gate\n",
    "right": "ranger Gate\nranger Pond, Ridge\n",
    "wrong": "ranger Gate\n",
    # These two have markings that are larger than a buffer or a pipe.
    "long_right": "ranger Gate\nranger " + "Pond, " * 5000 + "Ridge\n",
    "long_wrong": "ranger " + "Gate, " * 5000 + "Pond\n",
}

# The arguments, and the exit code if all of the output is written.
COMMANDS = [
    ("map --check wrong", 4),
    ("map --check long_wrong", 4),
    ("map --check wrong --star", 4),
    ("map --check right --star --memory 1", 3),
    ("map --check long_right --star --memory 1", 3),
    ("map --check right --star", 0),
    ("map --check right", 0),
    ("map --check long_right", 0),
    ("map", 0),
    ("--help", 0),
]


def run_with_room_for(size, arguments):
    def limit_files():
        signal.signal(signal.SIGXFSZ, signal.SIG_IGN)
        resource.setrlimit(resource.RLIMIT_FSIZE, (size, size))

    with open("out", "w") as out:
        return run(*arguments, stdout=out, preexec_fn=limit_files)


def expect(result, code, stderr):
    assert (result.returncode, result.stderr) == (code, stderr), result


for name, text in FILES.items():
    with open(name, "w") as file:
        file.write(text)

for line, code in COMMANDS:
    arguments = line.split()
    saved = run(*arguments)
    assert saved.returncode == code and LOST not in saved.stderr, saved

    with open("/dev/full", "w") as full:
        expect(run(*arguments, stdout=full), 101, saved.stderr + LOST)
    expect(run(*arguments, preexec_fn=lambda: os.close(1)), 101, saved.stderr + LOST)

    size = len(saved.stdout.encode())
    for room in [1, size // 2, size - 1]:
        expect(run_with_room_for(room, arguments), 101, saved.stderr + LOST)
    expect(run_with_room_for(size, arguments), code, saved.stderr)

    # A reader that has stopped ends the program quietly, whether or not SIGPIPE is ignored.
    reader, writer = os.pipe()
    os.close(reader)
    expect(run(*arguments, stdout=writer), -signal.SIGPIPE, "")
    expect(run(*arguments, stdout=writer, restore_signals=False), 141, "")
    os.close(writer)

# A slow reader loses nothing, even on a pipe that doesn't block.
reader, writer = os.pipe()
os.set_blocking(writer, False)
with subprocess.Popen(command("map", "--check", "long_wrong"), stdout=writer) as process:
    os.close(writer)
    time.sleep(3)
    with open(reader) as pipe:
        assert pipe.read() == run("map", "--check", "long_wrong").stdout
assert process.returncode == 4

# A run that has nothing to print keeps its exit code.
for arguments, code in [(["map", "--memory", "0"], 3), (["wrong"], 1), (["missing"], 2)]:
    expect(run(*arguments, preexec_fn=lambda: os.close(1)), code, run(*arguments).stderr)
