#!/usr/bin/env python3
"""Runs the built program, $PROGRAM, on real families of processes."""
import os
import signal
import subprocess
import sys
import time
from concurrent.futures import ThreadPoolExecutor
from pathlib import Path

SWEEPER = [os.environ["PROGRAM"], "--data", "data"]
DOCUMENT = "letter-to-doctor"

# An application that holds what a graphical one would, none of which is a document. Its helper is
# an orphan in a session of its own, which a visitor's "keys" reach through a named pipe.
Path("app.py").write_text("""
import ctypes, os, select, signal, socket, sys, tempfile, threading, time
name, mode = sys.argv[1:3]
signal.alarm(120)
held = [os.memfd_create("pixels"), os.eventfd(0), select.epoll(), socket.socketpair(), os.pipe(),
        tempfile.TemporaryFile(), open(sys.argv[0])]
if mode == "stubborn":
    signal.signal(signal.SIGTERM, lambda *_: print("TERM", file=open(name + ".signals", "a")))
if os.fork() == 0:
    os.setsid()
    if os.fork() != 0:
        os._exit(0)
    signal.alarm(120)
    if mode == "writing":
        document = open(sys.argv[3], "a")
    keys = os.open(name + ".keys", os.O_RDWR)
    def listen():
        if mode == "thread-writing":
            # With the flag 2, close_range gives this thread a table of descriptors to itself.
            assert ctypes.CDLL(None).close_range(900, 900, 2) == 0
            document = open(sys.argv[3], "a")
        while True:
            os.read(keys, 1)
    threading.Thread(target=listen, daemon=True).start()
    with open(name + ".new", "w") as file:
        file.write(str(os.getpid()))
    os.rename(name + ".new", name + ".helper")
else:
    os.wait()
    if mode == "launcher":
        sys.exit()
    while mode == "ticking":
        time.sleep(0.02)
        os.write(1, b"tick")
while True:
    signal.pause()
""")

# This leaves an orphan that keeps working, which mustn't be taken for the application's.
Path("warn").write_text("""#!/bin/sh
test $# = 1 || exit 1
echo "$1" >> warnings
(for _ in $(seq 600); do sleep 0.05; done &)
exec sleep 30
""")
Path("warn").chmod(0o755)


def wait_for(condition):
    deadline = time.monotonic() + 45
    while not condition():
        assert time.monotonic() < deadline, Path("data/records.log").read_text()
        time.sleep(0.05)


def is_running(pid):
    try:
        return Path(f"/proc/{pid}/stat").read_text().rpartition(") ")[2][0] != "Z"
    except (FileNotFoundError, ProcessLookupError):
        return False


def application(name, mode):
    os.mkfifo(name + ".keys")
    return [sys.executable, "app.py", name, mode, DOCUMENT]


def calibrate(mode):
    options = ["--settle", "3s", "--for", "6s", "--every", "200ms"]
    command = application("calibrating-" + mode, mode)
    subprocess.run(SWEEPER + ["calibrate", *options, mode, *command], check=True)


class Session:
    def __init__(self, name, profile="quiet", mode="quiet", idle="1s", grace="1s"):
        self.name = name
        options = ["--idle", idle, "--grace", grace, "--warn-with", "./warn"]
        self.sweeper = subprocess.Popen(SWEEPER + ["run", *options, profile, *application(name, mode)])
        wait_for(Path(name + ".helper").exists)
        self.helper = int(Path(name + ".helper").read_text())

    def events(self):
        log = Path("data/records.log")
        records = [line.split(" ", 3) for line in log.read_text().splitlines()] if log.exists() else []
        return [record[3] for record in records if record[2:3] == [str(self.sweeper.pid)]]

    def wait_for(self, text):
        wait_for(lambda: any(text in event for event in self.events()))

    def expect_closed(self):
        wait_for(lambda: self.sweeper.poll() is not None)
        assert self.sweeper.returncode == 0 and not is_running(self.helper)
        kinds = [event.split(":")[0] for event in self.events()]
        assert kinds[-4:] == ["warned", "closing", "asked to exit", "exited"], kinds

    def expect_left_open(self, stop=signal.SIGTERM):
        """The family survives the sweeper too."""
        time.sleep(3)
        family = [self.helper, *children(self.sweeper.pid)]
        self.sweeper.send_signal(stop)
        assert self.sweeper.wait() == -stop
        time.sleep(0.5)
        assert all(is_running(pid) for pid in family)
        for pid in set(family):
            os.kill(pid, signal.SIGKILL)


def children(pid):
    lists = Path(f"/proc/{pid}/task").glob("*/children")
    return [int(word) for path in lists for word in path.read_text().split()]


def a_ticking_family_is_closed():
    Session("ticker", "ticking", "ticking").expect_closed()


def a_family_is_followed_after_its_launcher_exits():
    Session("launched", mode="launcher").expect_closed()


def one_key_cancels_the_warning_beside_a_ticking_member():
    session = Session("typist", "ticking", "ticking", grace="4s")
    session.wait_for("warned")
    Path("typist.keys").write_text("a")
    session.wait_for("in use again")
    session.expect_closed()


def staff_can_keep_a_session():
    session = Session("reserved", idle="2s", grace="5s")
    number = str(session.sweeper.pid)
    wait_for(lambda: f" quiet {number} warned" in subprocess.check_output(SWEEPER + ["status"], text=True))
    subprocess.run(SWEEPER + ["keep", number], check=True)
    assert "kept: someone asked to keep it" in session.events()
    session.expect_closed()


def a_document_is_left_for_staff():
    session = Session("author", mode="writing")
    session.wait_for("has a document open for writing")
    session.expect_left_open()


def a_document_that_only_one_thread_holds_is_left_for_staff():
    session = Session("loner", mode="thread-writing")
    session.wait_for("has a document open for writing")
    session.expect_left_open()


def an_uncalibrated_application_is_left_for_staff():
    session = Session("stranger", "unknown")
    session.wait_for("no usable calibration")
    session.expect_left_open(signal.SIGKILL)


def a_refusal_is_respected():
    session = Session("mule", mode="stubborn")
    session.wait_for("is still running")
    session.expect_left_open()
    assert Path("mule.signals").read_text() == "TERM\n" * 2  # One for each of its two processes.


cases = [
    a_ticking_family_is_closed,
    a_family_is_followed_after_its_launcher_exits,
    one_key_cancels_the_warning_beside_a_ticking_member,
    staff_can_keep_a_session,
    a_document_is_left_for_staff,
    a_document_that_only_one_thread_holds_is_left_for_staff,
    an_uncalibrated_application_is_left_for_staff,
    a_refusal_is_respected,
]

with ThreadPoolExecutor(len(cases)) as pool:
    list(pool.map(calibrate, ["quiet", "ticking"]))
    list(pool.map(lambda case: case(), cases))

assert "will be closed in 1 second." in Path("warnings").read_text()
for path in [Path("warnings"), *Path("data").rglob("*")]:
    assert not path.is_file() or DOCUMENT not in path.read_text(), path
