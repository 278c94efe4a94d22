#!/usr/bin/env python3
"""Gives orders to the built program, $PROGRAM, as it watches real processes."""
import fcntl
import os
import re
import signal
import subprocess
import time
from pathlib import Path

from room import (
    ReportingSession, lines, request_times, run_together, sweeper_command, wait_for, write_script,
    write_silent_profile,
)

# Two processes that stay when they're asked to exit. SIGUSR1 makes one work from then on.
PAIR = """
stays = True
def work(*_):
    while True:
        time.sleep(0.02)
signal.signal(signal.SIGUSR1, work)
is_launched = os.fork() != 0
signal.alarm(100)
"""

LOGGING_PAIR = PAIR + """
def hold_log():
    # With the flag 2, close_range gives this thread a table of descriptors to itself.
    assert ctypes.CDLL(None).close_range(900, 900, 2) == 0
    log = open("letter-to-doctor", "a")
    time.sleep(100)
if is_launched:
    threading.Thread(target=hold_log, daemon=True).start()
"""

GRACE = 3
write_script("warn", 'echo "$1" >> "$WARNINGS"')
sessions = []


def start_pair(data, name, code=PAIR, profile="app", before=lambda number: None):
    """Returns once it's at rest, if it's calibrated."""
    write_silent_profile(data, sample_ms=500, helpers=1)
    session = ReportingSession(data, name, code, profile=profile, grace=f"{GRACE}s", warn_with="./warn")

    # The shell's ID is known before it becomes the sweeper.
    session.process = subprocess.Popen(
        ["sh", "-c", 'read _; exec "$@"', "sh", *session.command],
        stdin=subprocess.PIPE,
        env={**os.environ, "WARNINGS": name + ".warnings"},
    )
    before(session.process.pid)
    session.process.stdin.close()
    sessions.append(session.wait_for_start())
    if profile == "app":
        wait_for(lambda: "; idle for" in session.status() and idle_seconds(session) >= 2)
    return session


def idle_seconds(session):
    return int(re.search(r"; idle for (\d+) second", session.status())[1])


def warnings(session):
    return lines(session.name + ".warnings")


def wait_until_asked(session):
    """Returns the time of the first of its two requests."""
    wait_for(lambda: session.requests() == 2)
    return min(request_times(session.name))


def start_close(data, *words, **settings):
    return subprocess.Popen(sweeper_command(data, "close", *words), **settings)


def orders(data):
    return list(Path(data).glob("sessions/*/order.*"))


def an_order_brings_one_warning_and_one_request():
    session = start_pair("plain", "rester")
    first = idle_seconds(session)
    time.sleep(3)
    assert first + 3 <= idle_seconds(session) <= first + 5

    ordered = time.monotonic()
    assert session.close() == "is being warned"
    assert session.status().startswith("warned by staff; idle for")
    assert session.close("--with-document") == "is already warned"
    assert wait_until_asked(session) >= ordered + GRACE
    assert session.close() == "has already been asked to exit"
    assert session.requests() == 2
    assert warnings(session) == [
        "Staff have asked to close app, and it will be closed in 3 seconds. To keep it, just use it."
    ]


def each_option_overlooks_only_what_it_names():
    session = start_pair("options", "logger", LOGGING_PAIR, "unknown")
    assert session.close("--with-document") == "can't be closed: the application has no usable calibration"
    assert session.close("--uncalibrated") == "can't be closed: it has a document open for writing"
    assert session.close("--with-document", "--uncalibrated") == "is being warned"
    wait_until_asked(session)
    log = Path("options/records.log").read_text()
    assert "letter-to-doctor" not in log and "no document" not in log


def a_stuck_sweeper_delays_no_other_and_never_obeys():
    stuck, resting, busy = (start_pair("room", name) for name in ["stuck", "resting", "busy"])
    author = start_pair("room", "author", LOGGING_PAIR)
    stuck.process.send_signal(signal.SIGSTOP)
    os.kill(busy.pid, signal.SIGUSR1)
    closer = start_close("room", "--all", "--wait", "5s", stdout=subprocess.PIPE, text=True)
    wait_for(lambda: warnings(resting))
    assert closer.poll() is None
    answers = {
        stuck.number: "hasn't answered",
        resting.number: "is being warned",
        busy.number: "can't be closed: it's in use",
        author.number: "can't be closed: it has a document open for writing",
    }
    assert closer.communicate()[0].splitlines() == [f"session {n} {answers[n]}" for n in sorted(answers)]
    assert closer.returncode == 1

    killed = start_close("room", stuck.number)
    wait_for(lambda: orders("room"))
    killed.kill()
    killed.wait()
    stuck.process.send_signal(signal.SIGCONT)
    wait_for(lambda: not orders("room"))
    time.sleep(1)
    assert warnings(stuck) == [] and stuck.status().startswith("watching")


def an_order_doesnt_pass_to_a_later_session():
    held = []

    def leave_order(number):
        folder = Path(f"later/sessions/{number}")
        folder.mkdir(parents=True)
        held.append(open(folder / f"order.{1 << 52}.2", "w"))
        fcntl.flock(held[0], fcntl.LOCK_EX)

    assert warnings(start_pair("later", "heir", before=leave_order)) == []


def an_order_belongs_to_the_sweepers_account():
    session = start_pair("accounts", "visitor")
    session.process.send_signal(signal.SIGSTOP)
    status = Path(f"accounts/sessions/{session.number}/status.json")
    if os.geteuid() == 0:
        for path in [status, status.parent]:
            os.chown(path, 65534, 65534)
    closer = start_close("accounts", session.number, stdout=subprocess.DEVNULL, umask=0o077)
    wait_for(lambda: orders("accounts"))
    order, model = orders("accounts")[0].stat(), status.stat()
    assert (order.st_uid, order.st_gid, order.st_mode) == (model.st_uid, model.st_gid, model.st_mode)
    session.process.send_signal(signal.SIGCONT)
    assert closer.wait(30) == 0


run_together(
    an_order_brings_one_warning_and_one_request,
    each_option_overlooks_only_what_it_names,
    a_stuck_sweeper_delays_no_other_and_never_obeys,
    an_order_doesnt_pass_to_a_later_session,
    an_order_belongs_to_the_sweepers_account,
)

for session in sessions:
    session.kill_application()
