#!/usr/bin/env python3
"""Runs the built program, $PROGRAM, on a family that changes during nearly every look.

One look that can't be judged fails a calibration, and none of these changes should cause one.
"""
import sys
from pathlib import Path

from room import calibrate

Path("app.py").write_text("""
import os, signal, threading, time

def threads():
    thread = threading.Thread(target=time.sleep, args=[0.001])
    thread.start()
    thread.join()

def children_and_orphans():
    if os.fork() == 0:
        os.fork()
        time.sleep(0.001)
        os._exit(0)
    os.wait()

def children_with_threads():
    if os.fork() == 0:
        for _ in range(4):
            threading.Thread(target=time.sleep, args=[1]).start()
        time.sleep(0.005)
        os._exit(0)
    os.wait()

def descriptors():
    held = [os.open("/dev/null", os.O_RDWR) for _ in range(20)]
    time.sleep(0.001)
    for descriptor in held:
        os.close(descriptor)

for change in [threads, children_and_orphans, children_with_threads, descriptors]:
    if os.fork() == 0:
        signal.alarm(60)
        while True:
            change()
time.sleep(60)
""")

printed = calibrate("data", "churn", [sys.executable, "app.py"], "--settle 1s --for 6s --every 10ms", timeout=60)
assert "is calibrated" in printed and "open for writing" not in printed, printed
