#!/usr/bin/env python3
"""Replaces the data folder while the built program, $PROGRAM, is warning a real application."""
import os
import shutil
import time

from room import ReportingSession, run_together, wait_for, write_silent_profile


def warned_session(data):
    write_silent_profile(data, sample_ms=250, has_own_level=True)
    session = ReportingSession(data, data, idle="2s", grace="6s").start()
    session.wait_for("warned")
    time.sleep(1)
    return session


def restore(data):
    shutil.copytree(data + ".old", data + ".copy")
    os.rename(data + ".copy", data)


def expect_fresh_start(session, is_kept=False):
    began = time.monotonic()
    wait_for(session.status, 5)
    if is_kept:
        assert session.keep()
    wait_for(session.requests)
    assert time.monotonic() - began >= 8 and session.process.wait(30) == 0
    assert session.story().count("warned") == 2 and session.requests() == 1, session.story()


def the_folder_is_away_for_a_while():
    session = warned_session("away")
    os.rename("away", "away.old")
    time.sleep(20)
    assert session.requests() == 0 and not os.path.exists("away")
    restore("away")
    expect_fresh_start(session, is_kept=True)


def a_copy_takes_its_place_at_once():
    session = warned_session("copied")
    os.rename("copied", "copied.old")
    restore("copied")
    expect_fresh_start(session)


def only_the_sessions_are_removed():
    session = warned_session("cleared")
    os.rename("cleared/sessions", "removed")
    shutil.rmtree("removed")
    expect_fresh_start(session)


run_together(the_folder_is_away_for_a_while, a_copy_takes_its_place_at_once, only_the_sessions_are_removed)
