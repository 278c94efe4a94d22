#!/usr/bin/env python3
"""Runs the built program, $PROGRAM, on a file manager that opens an editor through `run`."""
import os
import signal
import time

from room import (
    CLOSED, ReportingSession, reporting_application, request_times, run_together, sweeper, write_silent_profile,
)

WORKS = "while True: time.sleep(0.02)"
WRITES = "letter = open(sys.argv[1] + '.letter', 'a')"


def new_session(data, name, code, idle):
    write_silent_profile(data, sample_ms=250, has_own_level=True)
    return ReportingSession(data, name, code, idle=idle, grace="6s")


def start_files(data, command, idle="30m", stderr="None"):
    code = f"time.sleep(1); subprocess.Popen({command!r}, stderr={stderr}).wait()"
    return new_session(data, data + "-files", code, idle).start()


def start_both(data, code="", files_idle="30m", editor_idle="30m", editor_data=None, stderr="None"):
    editor = new_session(editor_data or data, data + "-editor", code, editor_idle)
    files = start_files(data, editor.command, files_idle, stderr)
    editor.wait_for_start()
    time.sleep(2)
    return files, editor


def close_all(data):
    lines = sweeper(data, "close", "--all", "--uncalibrated").stdout.splitlines()
    return {int(line.split()[1]): line.split(" ", 2)[2] for line in lines}


def expect_only_files_closed(files, editor):
    assert files.process.wait(30) == 0 and files.story() == CLOSED, files.story()
    assert (files.requests(), editor.requests(), editor.state()) == (1, 0, "watching"), editor.story()


def an_editor_in_use_stays_open():
    files, editor = start_both("busy", WORKS)
    assert close_all("busy") == {files.number: "is being warned", editor.number: "can't be closed: it's in use"}
    expect_only_files_closed(files, editor)


def an_editor_is_in_no_plain_order_s_way(data, code, **options):
    files, editor = start_both(data, code, **options)
    assert files.close() == "is being warned"
    expect_only_files_closed(files, editor)


def an_editor_that_s_kept_stays_open():
    files, editor = start_both("kept")
    assert list(close_all("kept").values()) == ["is being warned"] * 2
    time.sleep(1)
    assert editor.keep()
    expect_only_files_closed(files, editor)


def an_editor_that_stays_is_asked_once():
    files, editor = start_both("stays", "stays = True")
    assert list(close_all("stays").values()) == ["is being warned"] * 2
    editor.wait_for("left for staff")
    assert files.story() == CLOSED and editor.requests() == 1
    assert editor.state() == "left for staff: it was asked to exit, and is still running"


def the_editor_outlasts_files():
    files, editor = start_both("outlasts", files_idle="4s", editor_idle="30s")
    assert files.wait_for("exited") < 15
    expect_only_files_closed(files, editor)
    assert editor.wait_for("warned") > 29 and editor.wait_for("exited") > 35
    assert editor.story() == CLOSED and editor.requests() == 1


def files_outlasts_the_editor():
    files, editor = start_both("swapped", files_idle="30s", editor_idle="4s")
    editor.wait_for("exited")
    time.sleep(1)
    assert editor.story() == CLOSED and files.story() == ["started"] and files.state() == "watching"


def an_editor_without_run_belongs_to_files():
    files = start_files("direct", reporting_application("direct-editor"), "4s")
    files.wait_for("exited")
    assert len(request_times("direct-editor")) == 1


def so_does_one_whose_sweeper_has_stopped(stop):
    files, editor = start_both(stop.name, files_idle="4s")
    os.kill(editor.number, stop)
    files.wait_for("exited")
    assert files.requests() == editor.requests() == 1


run_together(
    an_editor_in_use_stays_open,
    lambda: an_editor_is_in_no_plain_order_s_way("plain", WORKS),
    lambda: an_editor_is_in_no_plain_order_s_way("document", WRITES),
    lambda: an_editor_is_in_no_plain_order_s_way("here", WORKS, editor_data="elsewhere"),
    lambda: an_editor_is_in_no_plain_order_s_way("logged", WORKS, stderr="open('errors', 'a')"),
    an_editor_that_s_kept_stays_open,
    an_editor_that_stays_is_asked_once,
    the_editor_outlasts_files,
    files_outlasts_the_editor,
    an_editor_without_run_belongs_to_files,
    lambda: so_does_one_whose_sweeper_has_stopped(signal.SIGTERM),
    lambda: so_does_one_whose_sweeper_has_stopped(signal.SIGKILL),
)
