"""Helps a script to run sessions of real applications with the built program, $PROGRAM."""
import json
import os
import re
import signal
import subprocess
import sys
import time
from concurrent.futures import ThreadPoolExecutor
from contextlib import suppress
from pathlib import Path

PROGRAM = os.path.abspath(os.environ["PROGRAM"])
CLOSED = ["started", "warned", "closing", "asked to exit", "exited"]

# Each application notes its own ID and its sweeper's, and then each request to exit.
PRELUDE = """
import os, signal, subprocess, sys, threading, time
stays = False
def note(kind, text):
    with open(sys.argv[1] + "." + kind, "a") as file:
        file.write(text + "\\n")
def asked(*_):
    note("asked", "")
    if not stays:
        os._exit(0)
signal.signal(signal.SIGTERM, asked)
signal.alarm(400)
note("ids", f"{os.getpid()} {os.getppid()}")
"""

applications = []


def wait_for(condition, seconds=45):
    deadline = time.monotonic() + seconds
    while not condition():
        assert time.monotonic() < deadline
        time.sleep(0.02)


def read(path):
    with suppress(FileNotFoundError):
        return Path(path).read_text()
    return ""


def sweeper(data, *words):
    return subprocess.run([PROGRAM, "--data", data, *map(str, words)], capture_output=True, text=True)


def application(name, code):
    return [sys.executable, "-c", f"{PRELUDE}\n{code}\nwhile True: signal.pause()", name]


def calibrate_silent(data):
    Path(data, "profiles").mkdir(parents=True, exist_ok=True)
    silent = {"cpu": 20, "io": 0, "wakeups": 0}
    levels = [[span + counter, {"launched": silent[counter]}] for span in ["", "sustained_"] for counter in silent]
    pattern = {"arrival": {"count": 0, "first_look": 1, "last_look": 9}, "levels": levels}
    Path(data, "profiles/app.json").write_text(json.dumps({"sample_ms": 250, "pattern": pattern}))


class Session:
    """It uses the profile `app`. `name` is only for the application's notes."""

    def __init__(self, data, name, code="", idle="30m", grace="6s"):
        self.data, self.name = data, name
        options = ["--idle", idle, "--grace", grace, "--warn-with", "true"]
        self.command = [PROGRAM, "--data", data, "run", *options, "app", *application(name, code)]

    def start(self):
        self.process = subprocess.Popen(self.command)
        return self.wait_for_start()

    def wait_for_start(self):
        wait_for(lambda: read(self.name + ".ids"))
        self.began = time.monotonic()
        self.pid, self.number = map(int, read(self.name + ".ids").split())
        applications.append(os.pidfd_open(self.pid))
        return self

    def story(self):
        return re.findall(rf" app {self.number} ([a-z ]+)[:\n]", read(f"{self.data}/records.log"))

    def wait_for(self, event, seconds=45):
        """Returns the session's age in seconds."""
        wait_for(lambda: event in self.story(), seconds)
        return time.monotonic() - self.began

    def status(self):
        found = re.search(f" {self.number} ([^;\n]*)", sweeper(self.data, "status").stdout)
        return found and found[1]

    def keep(self):
        return sweeper(self.data, "keep", self.number).returncode == 0

    def requests(self):
        return read(self.name + ".asked").count("\n")


def run_together(*cases):
    try:
        with ThreadPoolExecutor(len(cases)) as pool:
            list(pool.map(lambda case: case(), cases))
    finally:
        for each in applications:
            with suppress(ProcessLookupError):
                signal.pidfd_send_signal(each, signal.SIGKILL)
