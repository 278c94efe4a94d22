#!/usr/bin/env python3
"""Runs the built program, $PROGRAM, with scripts that show a warning."""
import json
import os
import subprocess
import tempfile
import time
from concurrent.futures import ThreadPoolExecutor
from pathlib import Path

PROFILE = {"sample_ms": 100, "pattern": {"arrival": {"count": 0, "first_look": 1, "last_look": 1}, "levels": []}}


def outcome(script, dialog):
    """Returns the record that follows a session's first warning."""
    folder = Path(tempfile.mkdtemp(dir="."))
    (folder / "data/profiles").mkdir(parents=True)
    (folder / "data/profiles/app.json").write_text(json.dumps(PROFILE))
    programs = {"warn": script, "dialog": f"exec 9< dialog; flock 9; {dialog}", "app": "echo $$ > pid; exec sleep 60"}
    for name, text in programs.items():
        (folder / name).write_text(f"#!/bin/sh\n{text}\n")
        (folder / name).chmod(0o755)

    log = folder / "data/records.log"
    log.touch()
    options = ["--idle", "1s", "--grace", "5s", "--warn-with", "./warn"]
    sweeper = subprocess.Popen([os.environ["PROGRAM"], "--data", "data", "run", *options, "app", "./app"], cwd=folder)
    while sweeper.poll() is None and log.read_text().count("\n") < 3:
        time.sleep(0.05)
    subprocess.run("kill $(cat pid)", shell=True, cwd=folder, stderr=subprocess.DEVNULL)
    assert sweeper.wait(30) == 0

    # The dialog has been taken down, so its lock is free.
    subprocess.run(["flock", "--wait", "5", "dialog", "true"], cwd=folder, check=True)
    started, warned, following, *_ = [line.split(" ", 3)[3] for line in log.read_text().splitlines()]
    assert started == "started" and warned.startswith("warned"), log.read_text()
    return following


# Each way that a script may start its dialog, and then each way that it may end.
starts = ["./dialog", "./dialog &", "(./dialog &)", "setsid -f ./dialog"]
ends = ["exit 0", "wait", "exec sleep 30"]


def a_press_keeps_the_session(start, end):
    record = outcome(f"{start}\n{end}", "sleep 1; echo keep")
    assert record.startswith("kept"), (start, end, record)


def a_dialog_s_own_work_does_not(start):
    record = outcome(start, "for _ in $(seq 600); do sleep 0.05; done")
    assert record.startswith("closing") and "1 process at rest" in record, (start, record)


def a_failure_is_heard_at_once(start):
    record = outcome(f"{start}\nexit 1", "exec sleep 30")
    assert record.endswith("the warning couldn't be shown"), (start, record)


with ThreadPoolExecutor(20) as pool:
    cases = [pool.submit(a_press_keeps_the_session, start, end) for start in starts for end in ends]
    cases += [pool.submit(a_dialog_s_own_work_does_not, start) for start in starts]
    cases += [pool.submit(a_failure_is_heard_at_once, start) for start in starts[1:]]
    for case in cases:
        case.result()
