#!/usr/bin/env python3
"""Runs the built program, $PROGRAM, on sessions that are started, disturbed or stopped in unusual ways."""
import os
import shutil
import signal
import time

from room import (
    CLOSED, ReportingSession, Session, calibrate, is_running, lines, reporting_application, run_together, sweeper,
)

calibrate("calibrated", "notes", reporting_application("calibrating"), "--settle 2s --every 250ms --for 12s")

# A sweeper would inherit these signals' being ignored, as they are under nohup or in the background.
for stop in [signal.SIGINT, signal.SIGHUP]:
    signal.signal(stop, signal.default_int_handler)


def notes(data, name=None, code="", idle="2s"):
    if not os.path.exists(data):
        shutil.copytree("calibrated", data)
    return ReportingSession(data, name or data, code, profile="notes", idle=idle, grace="4s")


def expect_closed_as_usual(session):
    session.wait_for("exited")
    assert session.story() == CLOSED and session.requests() == 1, session.events()


def each_of_three_nested_sessions_is_closed_alone():
    third = notes("nested", "third", idle="30m")
    second = notes("nested", "second", f"subprocess.Popen({third.command!r})", idle="30m")
    first = notes("nested", "first", f"subprocess.Popen({second.command!r})", idle="30m").start()
    second.wait_for_start()
    third.wait_for_start()
    for closed, others in [(second, [first, third]), (first, [third])]:
        time.sleep(3)
        assert closed.close() == "is being warned"
        expect_closed_as_usual(closed)
        for other in others:
            assert (other.state(), other.story(), other.requests()) == ("watching", ["started"], 0), other.events()


def a_launcher_may_be_wrapped_twice():
    inner = notes("wrapped")
    outer = Session("wrapped", inner.command, "notes", idle="2s", grace="4s").start()
    assert outer.process.wait(30) == 0 and outer.events() == ["started", "exited"], outer.events()
    expect_closed_as_usual(inner.wait_for_start())


def the_log_may_be_renamed_during_a_warning():
    session = notes("rotated").start()
    session.wait_for("warned")
    os.rename("rotated/records.log", "rotated/old.log")
    assert session.process.wait(30) == 0 and session.story() == CLOSED[2:], session.events()
    os.rename("rotated/old.log", "rotated/records.log")
    assert session.story() == CLOSED[:2], session.events()


def the_profile_is_only_read_as_a_session_starts():
    earlier = notes("moved", "earlier").start()
    time.sleep(1)
    os.rename("moved/profiles/notes.json", "away.json")
    later = notes("moved", "later").start()
    time.sleep(1)
    os.rename("away.json", "moved/profiles/notes.json")
    expect_closed_as_usual(earlier)

    later.wait_for("left for staff")
    time.sleep(11)  # With no profile, its samples are five seconds apart.
    assert later.events() == ["started", "left for staff: the application has no usable calibration"]


def a_signal_during_a_warning_leaves_the_application_running(stop):
    session = notes(stop.name).start()
    session.wait_for("warned")
    session.process.send_signal(stop)
    assert session.process.wait(30) == -stop
    assert session.events()[-1] == "no longer watched: the sweeper was stopped, and the application was left running"
    assert is_running(session.pid) and session.requests() == 0 and sweeper(stop.name, "status").stdout == ""


def a_run_that_starts_nothing_leaves_no_trace():
    for words, message in [
        ([], "a program has to follow the name"),
        (["--"], "a program has to follow the name"),
        (["./missing"], "can't start the application: no such file or folder"),
    ]:
        result = sweeper("calibrated", "run", "notes", *words)
        assert (result.returncode, result.stderr) == (1, f"sweeper: {message}\n"), result
        assert lines("calibrated/records.log") == [] and sweeper("calibrated", "status").stdout == ""


def a_name_has_up_to_64_letters():
    assert sweeper("named", "run", "a" * 64, "--", "true").returncode == 0
    assert [line.split(" ", 3)[3] for line in lines("named/records.log")] == ["started", "exited"]
    assert sweeper("named", "run", "a" * 65, "true").returncode == 2


def exited_children_are_among_the_processes_at_rest():
    session = notes("forgetful", code="for _ in range(3): os.fork() or os._exit(0)").start()
    expect_closed_as_usual(session)
    assert "; 4 processes at rest;" in session.events()[1], session.events()


# The others copy the folder that this one uses.
a_run_that_starts_nothing_leaves_no_trace()
run_together(
    each_of_three_nested_sessions_is_closed_alone,
    a_launcher_may_be_wrapped_twice,
    the_log_may_be_renamed_during_a_warning,
    the_profile_is_only_read_as_a_session_starts,
    lambda: a_signal_during_a_warning_leaves_the_application_running(signal.SIGINT),
    lambda: a_signal_during_a_warning_leaves_the_application_running(signal.SIGHUP),
    a_name_has_up_to_64_letters,
    exited_children_are_among_the_processes_at_rest,
)
