#!/usr/bin/env python3
"""Runs the built program, $PROGRAM, through a real closing time. It takes two or three minutes."""
import json
import os
import subprocess
import sys
import tempfile
import time
from datetime import datetime
from pathlib import Path
from zoneinfo import ZoneInfo

PROGRAM = Path(os.environ["PROGRAM"]).resolve()
ZONE = "America/New_York"
SAMPLE = 2
GRACE = 10

# Each process is the child of the one before, and has 100 writable descriptors.
APPLICATION = """
import os, sys
for _ in range(100):
    os.set_inheritable(os.open("/dev/null", os.O_RDWR), True)
for _ in range(int(sys.argv[1]) - 1):
    if os.fork() != 0:
        break
os.execvp("sleep", ["sleep", sys.argv[2]])
"""

closes = (int(time.time()) + 85) // 60 * 60 + 60


def run(name, zone, process_count=1):
    """The application exits by itself 20 seconds after closing time."""
    pattern = {"arrival": {"count": process_count - 1, "first_look": 1, "last_look": 60}, "levels": []}
    Path(f"data/profiles/{name}.json").write_text(json.dumps({"sample_ms": SAMPLE * 1000, "pattern": pattern}))
    clock = datetime.fromtimestamp(closes, ZoneInfo(ZONE)).strftime("%H:%M")
    options = ["--closing-time", clock, "--grace", f"{GRACE}s", "--warn-with", "true"]
    application = [sys.executable, "-c", APPLICATION, str(process_count), str(closes + 20 - time.time())]
    command = [PROGRAM, "--data", "data", "run", *options, name, *application]
    return subprocess.Popen(command, env={**os.environ, "TZ": zone}, stderr=subprocess.PIPE, text=True)


def records(name):
    """Returns each record's seconds after closing time, and its event."""
    lines = [line.split(" ", 3) for line in Path("data/records.log").read_text().splitlines()]
    return [
        (datetime.strptime(when, "%Y-%m-%dT%H:%M:%S.%f%z").timestamp() - closes, event)
        for when, whose, _, event in lines
        if whose == name
    ]


with tempfile.TemporaryDirectory() as folder:
    os.chdir(folder)
    Path("data/profiles").mkdir(parents=True)
    sweepers = [run("large", ZONE, 300), run("abroad", "Asia/Tokyo"), run("lost", "Nowhere/Else")]
    errors = [sweeper.communicate(timeout=200)[1] for sweeper in sweepers]
    assert all(sweeper.returncode == 0 for sweeper in sweepers)
    assert errors[:2] == ["", ""] and "the time zone can't be found" in errors[2], errors

    _, (warned_at, warned), (_, closing), (asked_at, asked), _ = records("large")
    assert warned.startswith("warned: closing time;") and 0 <= warned_at + GRACE <= 4 * SAMPLE, warned_at
    assert "closing time" in closing and "300 processes at rest" in closing, closing
    assert asked == "asked to exit" and 0 <= asked_at <= 4 * SAMPLE, asked_at
    for name in ["abroad", "lost"]:
        assert [event for _, event in records(name)] == ["started", "exited"], records(name)
