#!/usr/bin/env python3
"""Counts the reads that the built program, $PROGRAM, makes to watch a large application."""
import json
import os
import re
import signal
import subprocess
import sys
import time
from concurrent.futures import ThreadPoolExecutor
from pathlib import Path

# Ten processes, each with 30 threads that share 100 descriptors.
Path("app.py").write_text("""
import os, signal, sys, threading, time
mode = sys.argv[1]
for _ in range(97):
    os.open("/dev/null", os.O_RDWR)
number = next((number for number in range(1, 10) if os.fork() == 0), 0)
signal.alarm(100)
if mode == "writing" and number == 9:
    document = open("letter", "a")
def ask(*_):
    with open("asked", "a") as asked:
        asked.write(f"{number} ")
    signal.alarm(3)
signal.signal(signal.SIGTERM, ask)
for _ in range(29):
    threading.Thread(target=time.sleep, args=[100], daemon=True).start()
while True:
    time.sleep(0.2 if mode == "waking" else 100)
""")

Path("data/profiles").mkdir(parents=True)
pattern = {"arrival": {"count": 9, "first_look": 1, "last_look": 60}, "levels": []}
Path("data/profiles/large.json").write_text(json.dumps({"sample_ms": 1000, "pattern": pattern}))

# A process has a file for each descriptor, two for each thread and a few more. Each takes two reads.
READS_PER_LOOK = 10 * (100 + 2 * 30 + 3) * 2


def run(name, mode, *options):
    options = [*options, "--warn-with", "true"]
    command = [sys.executable, "app.py", mode]
    return subprocess.Popen([os.environ["PROGRAM"], "--data", "data", "run", *options, name, *command])


def events(sweeper):
    records = [line.split(" ", 3) for line in Path("data/records.log").read_text().splitlines()]
    return [record[3] for record in records if record[2] == str(sweeper.pid)]


def check_is_cheap(name, mode, idle, holds):
    began = time.monotonic()
    sweeper = run(name, mode, "--idle", idle)
    time.sleep(12)
    reads = int(re.search(r"syscr: (\d+)", Path(f"/proc/{sweeper.pid}/io").read_text())[1])
    looks = int(time.monotonic() - began)
    told = events(sweeper)

    lists = Path(f"/proc/{sweeper.pid}/task").glob("*/children")
    for child in [int(word) for path in lists for word in path.read_text().split()]:
        os.killpg(child, signal.SIGKILL)
    sweeper.wait(30)

    assert told == ["started"] + ["left for staff: " + hold for hold in holds], told
    assert reads <= 1.5 * READS_PER_LOOK * looks, (name, mode, idle, reads // looks)


cases = [
    ("large", "resting", "30m", []),
    ("large", "waking", "30m", []),
    ("large", "waking", "1s", []),
    ("unknown", "resting", "1s", ["the application has no usable calibration"]),
    ("large", "writing", "1s", ["it's idle, but has a document open for writing"]),
]

with ThreadPoolExecutor(len(cases)) as pool:
    list(pool.map(lambda case: check_is_cheap(*case), cases))

# Left alone, it's warned, and each of its processes is asked once.
sweeper = run("large", "resting", "--idle", "3s", "--grace", "2s")
assert sweeper.wait(90) == 0
kinds = [event.split(":")[0] for event in events(sweeper)]
assert kinds[:4] == ["started", "warned", "closing", "asked to exit"], kinds
assert sorted(map(int, Path("asked").read_text().split())) == list(range(10))
