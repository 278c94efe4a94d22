#!/usr/bin/env python3
"""Runs the built program, $PROGRAM, on real applications that run brief jobs, in about seven minutes."""
import os
import signal
import sys
import time
from pathlib import Path

sys.path.append(str(Path(__file__).resolve().parents[1] / "test"))
from room import CLOSED, ReportingSession, calibrate, reporting_application, run_together

REGULARLY = """
def naps():
    for _ in range(30):
        time.sleep(0.001)
due = time.monotonic()
while True:
    due += 3.01
    time.sleep(max(due - time.monotonic(), 0))
    """

JOBS = {
    "child": REGULARLY + "subprocess.run(['sleep', '0.02'])",
    "thread": REGULARLY + "job = threading.Thread(target=naps); job.start(); job.join()",
    "forgotten": "while True: time.sleep(6); os.posix_spawnp('date', ['date'], {})",
}

WAKE = "import time\nfor _ in range(400): time.sleep(0.05)"
WRITE = "head -c 5000000 /dev/zero"

USES = [
    f"subprocess.Popen([sys.executable, '-c', {WAKE!r}])",
    f"threading.Thread(target=exec, args=[{WAKE!r}]).start()",
    f"subprocess.run({WRITE!r}, shell=True)",
    f"subprocess.Popen({WRITE + '; sleep 20'!r}, shell=True)",
]


def calibrate_jobs(kind):
    calibrate(kind, "app", reporting_application("calibrating", JOBS[kind]), "--settle 3s --every 500ms --for 3m")


def warned_session(kind, name, use="None"):
    code = f"signal.signal(signal.SIGUSR1, lambda *_: {use})\n{JOBS[kind]}"
    session = ReportingSession(kind, name, code, idle="3m", grace="30s").start()
    session.wait_for("warned", 190)
    return session


def it_s_closed_on_time(kind):
    session = warned_session(kind, kind)
    session.wait_for("exited")
    assert session.story() == CLOSED, (kind, session.story())


def use_cancels_its_warning(kind, number):
    session = warned_session(kind, f"{kind}{number}", USES[number])
    time.sleep(5)
    assert session.state() == "warned"
    os.kill(session.pid, signal.SIGUSR1)
    session.wait_for("in use again", 6)
    os.killpg(session.pid, signal.SIGKILL)


run_together(*[lambda kind=kind: calibrate_jobs(kind) for kind in JOBS])
run_together(
    *[lambda kind=kind: it_s_closed_on_time(kind) for kind in JOBS],
    *[lambda kind=kind, at=at: use_cancels_its_warning(kind, at) for kind in JOBS for at in range(len(USES))],
)
