#!/usr/bin/env python3
"""Runs the built program, $PROGRAM, with scripts that show a warning."""
import subprocess
import tempfile
from functools import partial
from pathlib import Path

from room import Session, run_together, wait_for, write_script, write_silent_profile


def outcome(script, dialog):
    """Returns the record that follows a session's first warning."""
    folder = Path(tempfile.mkdtemp(dir=".")).resolve()
    write_silent_profile(folder / "data", sample_ms=100)
    write_script(folder / "warn", script)
    write_script(folder / "dialog", f"exec 9< dialog; flock 9; {dialog}")
    write_script(folder / "app", "echo $$ > pid; exec sleep 60")

    session = Session(folder / "data", ["./app"], idle="1s", grace="5s", warn_with="./warn").start(cwd=folder)
    wait_for(lambda: len(session.events()) >= 3, explain=session.events)
    subprocess.run("kill $(cat pid)", shell=True, cwd=folder, stderr=subprocess.DEVNULL)
    assert session.process.wait(30) == 0

    # The dialog has been taken down, so its lock is free.
    subprocess.run(["flock", "--wait", "5", "dialog", "true"], cwd=folder, check=True)
    started, warned, following, *_ = session.events()
    assert started == "started" and warned.startswith("warned"), session.events()
    return following


# Each way that a script may start its dialog, and then each way that it may end.
starts = ["./dialog", "./dialog &", "(./dialog &)", "setsid -f ./dialog"]
ends = ["exit 0", "wait", "exec sleep 30"]


def a_press_keeps_the_session(start, end):
    record = outcome(f"{start}\n{end}", "sleep 1; echo keep")
    assert record.startswith("kept"), (start, end, record)


def a_dialog_s_own_work_does_not(start):
    record = outcome(start, "for _ in $(seq 600); do sleep 0.05; done")
    assert record.startswith("closing") and "1 process at rest" in record, (start, record)


def a_failure_is_heard_at_once(start):
    record = outcome(f"{start}\nexit 1", "exec sleep 30")
    assert record.endswith("the warning couldn't be shown"), (start, record)


run_together(
    *[partial(a_press_keeps_the_session, start, end) for start in starts for end in ends],
    *[partial(a_dialog_s_own_work_does_not, start) for start in starts],
    *[partial(a_failure_is_heard_at_once, start) for start in starts[1:]],
)
