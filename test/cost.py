#!/usr/bin/env python3
"""Counts the reads that the built program, $PROGRAM, makes to watch a large application."""
import re
import sys
import time
from pathlib import Path

from room import Session, run_together, write_silent_profile

# Ten processes, each with 30 threads that share 100 descriptors.
Path("app.py").write_text("""
import os, signal, sys, threading, time
mode = sys.argv[1]
for _ in range(97):
    os.open("/dev/null", os.O_RDWR)
number = next((number for number in range(1, 10) if os.fork() == 0), 0)
signal.alarm(100)
if mode == "writing" and number == 9:
    document = open("letter", "a")
def ask(*_):
    with open("asked", "a") as asked:
        asked.write(f"{number} ")
    signal.alarm(3)
signal.signal(signal.SIGTERM, ask)
for _ in range(29):
    threading.Thread(target=time.sleep, args=[100], daemon=True).start()
while True:
    time.sleep(0.2 if mode == "waking" else 100)
""")

write_silent_profile("data", sample_ms=1000, helpers=9)

# A process has a file for each descriptor, two for each thread and a few more. Each takes two reads.
READS_PER_LOOK = 10 * (100 + 2 * 30 + 3) * 2


def start(profile, mode, **options):
    return Session("data", [sys.executable, "app.py", mode], profile, **options).start()


def check_is_cheap(profile, mode, idle, holds):
    session = start(profile, mode, idle=idle)
    time.sleep(12)
    reads = int(re.search(r"syscr: (\d+)", Path(f"/proc/{session.number}/io").read_text())[1])
    looks = int(time.monotonic() - session.began)
    told = session.events()
    session.kill_application()

    assert told == ["started"] + ["left for staff: " + hold for hold in holds], told
    assert reads <= 1.5 * READS_PER_LOOK * looks, (profile, mode, idle, reads // looks)


run_together(
    lambda: check_is_cheap("app", "resting", "30m", []),
    lambda: check_is_cheap("app", "waking", "30m", []),
    lambda: check_is_cheap("app", "waking", "1s", []),
    lambda: check_is_cheap("unknown", "resting", "1s", ["the application has no usable calibration"]),
    lambda: check_is_cheap("app", "writing", "1s", ["it's idle, but has a document open for writing"]),
)

# Left alone, it's warned, and each of its processes is asked once.
session = start("app", "resting", idle="3s", grace="2s")
assert session.process.wait(90) == 0
assert session.story()[:4] == ["started", "warned", "closing", "asked to exit"], session.story()
assert sorted(map(int, Path("asked").read_text().split())) == list(range(10))
