#!/usr/bin/env python3
"""Runs the built program, $PROGRAM, through a real closing time. It takes two or three minutes."""
import os
import subprocess
import sys
import time
from datetime import datetime
from pathlib import Path
from zoneinfo import ZoneInfo

sys.path.append(str(Path(__file__).resolve().parents[1] / "test"))
from room import Session, chain_application, write_silent_profile

ZONE = "America/New_York"
SAMPLE = 2
GRACE = 10

closes = (int(time.time()) + 85) // 60 * 60 + 60


def start(data, zone, process_count=1):
    """The application exits by itself 20 seconds after closing time."""
    write_silent_profile(data, sample_ms=SAMPLE * 1000, helpers=process_count - 1)
    clock = datetime.fromtimestamp(closes, ZoneInfo(ZONE)).strftime("%H:%M")
    application = chain_application(process_count, seconds=closes + 20 - time.time())
    session = Session(data, application, closing_time=clock, grace=f"{GRACE}s")
    return session.start(env={**os.environ, "TZ": zone}, stderr=subprocess.PIPE, text=True)


sessions = large, abroad, lost = start("large", ZONE, 300), start("abroad", "Asia/Tokyo"), start("lost", "Nowhere/Else")
errors = [session.process.communicate(timeout=200)[1] for session in sessions]
assert all(session.process.returncode == 0 for session in sessions)
assert errors[:2] == ["", ""] and "the time zone can't be found" in errors[2], errors

_, (warned_at, warned), (_, closing), (asked_at, asked), _ = large.records()
assert warned.startswith("warned: closing time;") and 0 <= warned_at + GRACE - closes <= 4 * SAMPLE, warned_at - closes
assert "closing time" in closing and "300 processes at rest" in closing, closing
assert asked == "asked to exit" and 0 <= asked_at - closes <= 4 * SAMPLE, asked_at - closes
for session in [abroad, lost]:
    assert session.events() == ["started", "exited"], session.events()
