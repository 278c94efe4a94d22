#!/usr/bin/env python3
"""Runs the built program, $PROGRAM, on real applications that tick, in about three minutes."""
import socket
import sys
import time
from pathlib import Path

sys.path.append(str(Path(__file__).resolve().parents[1] / "test"))
from room import CLOSED, Session, calibrate, run_together

# It wakes 60 times a second, and once more for each key, which has no counted bytes.
Path("window.py").write_text("""
import random, select, signal, socket, sys, time
signal.alarm(300)
keys = socket.socket(socket.AF_UNIX, socket.SOCK_DGRAM)
keys.bind(sys.argv[1] + ".keys")
due = time.monotonic()
while True:
    due += random.uniform(0.2, 1.8) / 60 if sys.argv[2] == "uneven" else 1 / 60
    while select.select([keys], [], [], max(due - time.monotonic(), 0))[0]:
        keys.recv(16)
""")

# A silent main process, and a helper that wakes 50 times a second.
Path("pair.py").write_text("""
import os, signal, sys, time
def tick(rate, seconds):
    for _ in range(rate * seconds):
        time.sleep(1 / rate)
mode = sys.argv[2]
signal.signal(signal.SIGCHLD, signal.SIG_IGN)
if os.fork() == 0:
    tick(50, 300 if mode == "resting" else 5)
    if mode == "exits":
        os._exit(0)
elif mode != "resting":
    time.sleep(10)
    tick(10, 65)
time.sleep(300)
""")

LOOP = ["sh", "-c", "while sleep 0.1; do date; done"]
TIMES = "--settle 3s --for 60s --every 1s"
PATIENCE = 90  # seconds


def python(script, name, mode):
    return [sys.executable, script, name, mode]


def start(profile, application, period="20s"):
    session = Session("data", application, profile, idle=period, grace=period).start()
    session.wait_for("started")
    return session


def type_for_a_minute(name, rate):
    with socket.socket(socket.AF_UNIX, socket.SOCK_DGRAM) as keys:
        for _ in range(60 * rate):
            time.sleep(1 / rate)
            if Path(name + ".keys").exists():
                keys.sendto(b"a", name + ".keys")


def typing_is_noticed(rate):
    session = start("window", python("window.py", f"typed{rate}", "steady"))
    type_for_a_minute(f"typed{rate}", rate)
    assert session.story() == ["started"], session.story()
    session.expect_closed(PATIENCE)


def typing_cancels_a_warning():
    session = start("window", python("window.py", "late", "steady"))
    session.wait_for("warned", PATIENCE)
    time.sleep(2)
    type_for_a_minute("late", 3)
    assert session.story() == ["started", "warned", "in use again"], session.story()
    session.expect_closed(PATIENCE)


def an_untouched_window_is_closed_on_time():
    session = start("window", python("window.py", "untouched", "steady"))
    assert 20 <= session.wait_for("warned") < 25 and 40 <= session.wait_for("asked to exit") < 46
    session.expect_closed(PATIENCE)
    assert session.story() == CLOSED, session.story()


def a_quiet_process_s_work_is_noticed(mode):
    session = start("pair", python("pair.py", mode, mode))
    time.sleep(70)
    assert session.story() == ["started"], session.story()
    session.expect_closed(PATIENCE)


run_together(
    lambda: calibrate("data", "window", python("window.py", "calibrating", "steady"), TIMES),
    lambda: calibrate("data", "uneven", python("window.py", "calibrating-uneven", "uneven"), TIMES),
    lambda: calibrate("data", "pair", python("pair.py", "calibrating", "resting"), TIMES),
    lambda: calibrate("data", "clock", LOOP, "--settle 1s --for 12s --every 500ms"),
)

run_together(
    lambda: typing_is_noticed(10),
    lambda: typing_is_noticed(3),
    typing_cancels_a_warning,
    an_untouched_window_is_closed_on_time,
    lambda: start("uneven", python("window.py", "uneven", "uneven")).expect_closed(PATIENCE),
    lambda: a_quiet_process_s_work_is_noticed("exits"),
    lambda: a_quiet_process_s_work_is_noticed("falls-silent"),
    lambda: start("pair", python("pair.py", "resting", "resting")).expect_closed(PATIENCE),
    lambda: start("clock", LOOP, "3s").expect_closed(PATIENCE),
)

print(Path("data/records.log").read_text())
