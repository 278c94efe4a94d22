#!/usr/bin/env python3
"""Runs the built program, $PROGRAM, with scripts that show a warning."""
import json
import os
import subprocess
import tempfile
import time
from pathlib import Path

PROFILE = {"sample_ms": 100, "pattern": {"arrival": {"count": 0, "first_look": 1, "last_look": 1}, "levels": []}}


def outcome(script, dialog):
    """Returns the record that follows a session's first warning."""
    folder = Path(tempfile.mkdtemp(dir="."))
    (folder / "data/profiles").mkdir(parents=True)
    (folder / "data/profiles/app.json").write_text(json.dumps(PROFILE))
    for name, text in [("warn", script), ("dialog", dialog), ("app", "echo $$ > pid; exec sleep 60")]:
        (folder / name).write_text(f"#!/bin/sh\n{text}\n")
        (folder / name).chmod(0o755)

    log = folder / "data/records.log"
    log.touch()
    options = ["--idle", "1s", "--grace", "5s", "--warn-with", "./warn"]
    sweeper = subprocess.Popen([os.environ["PROGRAM"], "--data", "data", "run", *options, "app", "./app"], cwd=folder)
    while sweeper.poll() is None and log.read_text().count("\n") < 3:
        time.sleep(0.05)
    subprocess.run("kill $(cat pid)", shell=True, cwd=folder)
    assert sweeper.wait(30) == 0
    started, warned, following, *_ = [line.split(" ", 3)[3] for line in log.read_text().splitlines()]
    assert started == "started" and warned.startswith("warned"), log.read_text()
    return following


# The visitor presses Keep a second after the script has exited.
record = outcome("./dialog &", "sleep 1; echo keep")
assert record.startswith("kept"), record
