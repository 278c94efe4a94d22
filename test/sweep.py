#!/usr/bin/env python3
"""Runs the built program, $PROGRAM, on real families of processes."""
import os
import signal
import sys
import time
from pathlib import Path

from room import Session, calibrate, children, is_running, run_together, wait_for, write_script

DOCUMENT = "letter-to-doctor"
HELD_FOR_DOCUMENT = "left for staff: it's idle, but has a document open for writing"

# An application that holds what a graphical one would, none of which is a document. Its helper is
# an orphan in a session of its own, which a visitor's "keys" reach through a named pipe.
Path("app.py").write_text("""
import ctypes, os, select, signal, socket, sys, tempfile, threading, time
name, mode = sys.argv[1:3]
signal.alarm(120)
held = [os.memfd_create("pixels"), os.eventfd(0), select.epoll(), socket.socketpair(), os.pipe(),
        tempfile.TemporaryFile(), open(sys.argv[0])]
if mode == "stubborn":
    signal.signal(signal.SIGTERM, lambda *_: print("TERM", file=open(name + ".signals", "a")))
if os.fork() == 0:
    os.setsid()
    if os.fork() != 0:
        os._exit(0)
    signal.alarm(120)
    if mode == "writing":
        document = open(sys.argv[3], "a")
    keys = os.open(name + ".keys", os.O_RDWR)
    def listen():
        if mode == "thread-writing":
            # With the flag 2, close_range gives this thread a table of descriptors to itself.
            assert ctypes.CDLL(None).close_range(900, 900, 2) == 0
            document = open(sys.argv[3], "a")
        while True:
            os.read(keys, 1)
    threading.Thread(target=listen, daemon=True).start()
    with open(name + ".new", "w") as file:
        file.write(str(os.getpid()))
    os.rename(name + ".new", name + ".helper")
else:
    os.wait()
    if mode == "launcher":
        sys.exit()
    while mode == "ticking":
        time.sleep(0.02)
        os.write(1, b"tick")
while True:
    signal.pause()
""")

# This leaves an orphan that keeps working, which mustn't be taken for the application's.
write_script("warn", """
test $# = 1 || exit 1
echo "$1" >> warnings
(for _ in $(seq 600); do sleep 0.05; done &)
exec sleep 30
""")


def application(name, mode):
    os.mkfifo(name + ".keys")
    return [sys.executable, "app.py", name, mode, DOCUMENT]


def calibrate_as(mode):
    calibrate("data", mode, application("calibrating-" + mode, mode), "--settle 3s --for 6s --every 200ms")


def start(name, profile="quiet", mode="quiet", idle="1s", grace="1s"):
    session = Session("data", application(name, mode), profile, idle=idle, grace=grace, warn_with="./warn").start()
    wait_for(Path(name + ".helper").exists)
    session.helper = int(Path(name + ".helper").read_text())
    return session


def expect_family_closed(session):
    session.expect_closed()
    assert not is_running(session.helper)


def expect_family_left_open(session, stop=signal.SIGTERM):
    """The family survives the sweeper too."""
    time.sleep(3)
    family = [session.helper, *children(session.number)]
    session.process.send_signal(stop)
    assert session.process.wait() == -stop
    time.sleep(0.5)
    assert all(is_running(pid) for pid in family)


def a_ticking_family_is_closed():
    expect_family_closed(start("ticker", "ticking", "ticking"))


def a_family_is_followed_after_its_launcher_exits():
    expect_family_closed(start("launched", mode="launcher"))


def one_key_cancels_the_warning_beside_a_ticking_member():
    session = start("typist", "ticking", "ticking", grace="4s")
    session.wait_for("warned")
    Path("typist.keys").write_text("a")
    session.wait_for("in use again")
    expect_family_closed(session)


def staff_can_keep_a_session():
    session = start("reserved", idle="2s", grace="5s")
    wait_for(lambda: session.state() == "warned")
    assert session.keep()
    assert "kept: someone asked to keep it" in session.events()
    expect_family_closed(session)


def a_document_is_left_for_staff():
    session = start("author", mode="writing")
    session.wait_for(HELD_FOR_DOCUMENT)
    expect_family_left_open(session)


def a_document_that_only_one_thread_holds_is_left_for_staff():
    session = start("loner", mode="thread-writing")
    session.wait_for(HELD_FOR_DOCUMENT)
    expect_family_left_open(session)


def an_uncalibrated_application_is_left_for_staff():
    session = start("uncalibrated", "unknown")
    session.wait_for("left for staff: the application has no usable calibration")
    expect_family_left_open(session, signal.SIGKILL)


def a_refusal_is_respected():
    session = start("mule", mode="stubborn")
    session.wait_for("left for staff: it was asked to exit, and is still running")
    expect_family_left_open(session)
    assert Path("mule.signals").read_text() == "TERM\n" * 2  # One for each of its two processes.


run_together(lambda: calibrate_as("quiet"), lambda: calibrate_as("ticking"))
run_together(
    a_ticking_family_is_closed,
    a_family_is_followed_after_its_launcher_exits,
    one_key_cancels_the_warning_beside_a_ticking_member,
    staff_can_keep_a_session,
    a_document_is_left_for_staff,
    a_document_that_only_one_thread_holds_is_left_for_staff,
    an_uncalibrated_application_is_left_for_staff,
    a_refusal_is_respected,
)

assert "will be closed in 1 second." in Path("warnings").read_text()
for path in [Path("warnings"), *Path("data").rglob("*")]:
    assert not path.is_file() or DOCUMENT not in path.read_text(), path
