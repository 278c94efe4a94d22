#!/usr/bin/env python3
"""Gives orders to the built program, $PROGRAM, as it watches real processes."""
import fcntl
import json
import os
import re
import signal
import subprocess
import sys
import time
from concurrent.futures import ThreadPoolExecutor
from pathlib import Path

# Two processes that note each request to exit, and stay. SIGUSR1 makes one work from then on.
Path("app.py").write_text("""
import ctypes, os, signal, sys, threading, time
name, mode = sys.argv[1:]
def note(*_):
    with open(name + ".asked", "a") as asked:
        asked.write(f"{time.monotonic()}\\n")
def work(*_):
    while True:
        time.sleep(0.02)
def hold_log():
    # With the flag 2, close_range gives this thread a table of descriptors to itself.
    assert ctypes.CDLL(None).close_range(900, 900, 2) == 0
    log = open("letter-to-doctor", "a")
    time.sleep(100)
signal.signal(signal.SIGTERM, note)
signal.signal(signal.SIGUSR1, work)
is_launched = os.fork() != 0
signal.alarm(100)
if is_launched and mode == "logging":
    threading.Thread(target=hold_log, daemon=True).start()
if is_launched:
    with open(name + ".new", "w") as file:
        file.write(str(os.getpid()))
    os.rename(name + ".new", name + ".pid")
while True:
    signal.pause()
""")

Path("warn").write_text('#!/bin/sh\necho "$1" >> "$WARNINGS"\n')
Path("warn").chmod(0o755)
GRACE = 3


def wait_for(condition):
    deadline = time.monotonic() + 45
    while not condition():
        assert time.monotonic() < deadline
        time.sleep(0.02)


def lines(path):
    return Path(path).read_text().splitlines() if Path(path).exists() else []


def command(data, *words):
    return [os.environ["PROGRAM"], "--data", data, *map(str, words)]


def close(data, *words):
    result = subprocess.run(command(data, "close", *words), capture_output=True, text=True, umask=0o077)
    assert result.stderr == "", result.stderr
    return result.returncode, result.stdout


def orders(data):
    return list(Path(data).glob("sessions/*/order.*"))


sessions = []


class Session:
    """The application has to be silent, and is sampled twice a second."""

    def __init__(self, data, name, mode="quiet", profile="quiet", before=lambda number: None):
        Path(data, "profiles").mkdir(parents=True, exist_ok=True)
        pattern = {"arrival": {"count": 1, "first_look": 1, "last_look": 60}, "levels": []}
        Path(data, "profiles/quiet.json").write_text(json.dumps({"sample_ms": 500, "pattern": pattern}))
        options = ["--grace", f"{GRACE}s", "--warn-with", "./warn"]
        run = command(data, "run", *options, profile, sys.executable, "app.py", name, mode)

        # The shell's ID is known before it becomes the sweeper.
        self.sweeper = subprocess.Popen(
            ["sh", "-c", 'read _; exec "$@"', "sh", *run],
            stdin=subprocess.PIPE,
            env={**os.environ, "WARNINGS": name + ".warnings"},
        )
        self.data, self.name, self.number = data, name, self.sweeper.pid
        before(self.number)
        self.sweeper.stdin.close()
        wait_for(Path(name + ".pid").exists)
        self.pid = int(Path(name + ".pid").read_text())
        sessions.append(self)
        if profile == "quiet":
            wait_for(lambda: "; idle for" in self.status() and self.idle_seconds() >= 2)

    def status(self):
        listed = subprocess.check_output(command(self.data, "status"), text=True)
        return re.search(f" {self.number} (.*)", listed)[1]

    def idle_seconds(self):
        return int(re.search(r"; idle for (\d+) second", self.status())[1])

    def expect_answer(self, code, answer, *options):
        assert close(self.data, *options, self.number) == (code, f"session {self.number} {answer}\n")

    def warnings(self):
        return lines(self.name + ".warnings")

    def wait_until_asked(self):
        wait_for(lambda: len(lines(self.name + ".asked")) == 2)
        return min(map(float, lines(self.name + ".asked")))


def an_order_brings_one_warning_and_one_request():
    session = Session("plain", "rester")
    first = session.idle_seconds()
    time.sleep(3)
    assert first + 3 <= session.idle_seconds() <= first + 5

    ordered = time.monotonic()
    session.expect_answer(0, "is being warned")
    assert session.status().startswith("warned by staff; idle for")
    session.expect_answer(0, "is already warned", "--with-document")
    assert session.wait_until_asked() >= ordered + GRACE
    session.expect_answer(1, "has already been asked to exit")
    assert len(lines("rester.asked")) == 2
    assert session.warnings() == [
        "Staff have asked to close quiet, and it will be closed in 3 seconds. To keep it, just use it."
    ]


def each_option_overlooks_only_what_it_names():
    session = Session("options", "logger", "logging", "unknown")
    session.expect_answer(1, "can't be closed: the application has no usable calibration", "--with-document")
    session.expect_answer(1, "can't be closed: it has a document open for writing", "--uncalibrated")
    session.expect_answer(0, "is being warned", "--with-document", "--uncalibrated")
    session.wait_until_asked()
    log = Path("options/records.log").read_text()
    assert "letter-to-doctor" not in log and "no document" not in log


def a_stuck_sweeper_delays_no_other_and_never_obeys():
    stuck, resting, busy = (Session("room", name) for name in ["stuck", "resting", "busy"])
    author = Session("room", "author", "logging")
    stuck.sweeper.send_signal(signal.SIGSTOP)
    os.kill(busy.pid, signal.SIGUSR1)
    closer = subprocess.Popen(command("room", "close", "--all", "--wait", "5s"), stdout=subprocess.PIPE, text=True)
    wait_for(resting.warnings)
    assert closer.poll() is None
    answers = {
        stuck.number: "hasn't answered",
        resting.number: "is being warned",
        busy.number: "can't be closed: it's in use",
        author.number: "can't be closed: it has a document open for writing",
    }
    assert closer.communicate()[0].splitlines() == [f"session {n} {answers[n]}" for n in sorted(answers)]
    assert closer.returncode == 1

    killed = subprocess.Popen(command("room", "close", stuck.number))
    wait_for(lambda: orders("room"))
    killed.kill()
    killed.wait()
    stuck.sweeper.send_signal(signal.SIGCONT)
    wait_for(lambda: not orders("room"))
    time.sleep(1)
    assert stuck.warnings() == [] and stuck.status().startswith("watching")


def an_order_doesnt_pass_to_a_later_session():
    held = []

    def leave_order(number):
        folder = Path(f"later/sessions/{number}")
        folder.mkdir(parents=True)
        held.append(open(folder / f"order.{1 << 52}.2", "w"))
        fcntl.flock(held[0], fcntl.LOCK_EX)

    assert Session("later", "heir", before=leave_order).warnings() == []


def an_order_belongs_to_the_sweepers_account():
    session = Session("accounts", "visitor")
    session.sweeper.send_signal(signal.SIGSTOP)
    status = Path(f"accounts/sessions/{session.number}/status.json")
    if os.geteuid() == 0:
        for path in [status, status.parent]:
            os.chown(path, 65534, 65534)
    closer = subprocess.Popen(command("accounts", "close", session.number), stdout=subprocess.DEVNULL, umask=0o077)
    wait_for(lambda: orders("accounts"))
    order, model = orders("accounts")[0].stat(), status.stat()
    assert (order.st_uid, order.st_gid, order.st_mode) == (model.st_uid, model.st_gid, model.st_mode)
    session.sweeper.send_signal(signal.SIGCONT)
    assert closer.wait(30) == 0


cases = [
    an_order_brings_one_warning_and_one_request,
    each_option_overlooks_only_what_it_names,
    a_stuck_sweeper_delays_no_other_and_never_obeys,
    an_order_doesnt_pass_to_a_later_session,
    an_order_belongs_to_the_sweepers_account,
]

try:
    with ThreadPoolExecutor(len(cases)) as pool:
        list(pool.map(lambda case: case(), cases))
finally:
    for session in sessions:
        os.killpg(session.pid, signal.SIGKILL)
        session.sweeper.send_signal(signal.SIGCONT)
    for session in sessions:
        session.sweeper.wait(30)
