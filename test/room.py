"""The harness for every script that runs the built program, $PROGRAM, on real applications.

Importing it moves the script to an empty folder. However the script ends, whatever it has left
running is killed, and that folder is removed.
"""
import atexit
import ctypes
import json
import os
import re
import shutil
import signal
import subprocess
import sys
import tempfile
import time
from concurrent.futures import ThreadPoolExecutor
from contextlib import suppress
from datetime import datetime
from pathlib import Path

PROGRAM = os.path.abspath(os.environ["PROGRAM"])
CLOSED = ["started", "warned", "closing", "asked to exit", "exited"]


def run_together(*cases):
    with ThreadPoolExecutor(len(cases)) as pool:
        list(pool.map(lambda case: case(), cases))


def wait_for(condition, seconds=45, explain=lambda: "it didn't happen in time"):
    deadline = time.monotonic() + seconds
    while not condition():
        assert time.monotonic() < deadline, explain()
        time.sleep(0.02)


def lines(path):
    """Returns the lines that have been written in full so far."""
    with suppress(FileNotFoundError):
        return Path(path).read_text().split("\n")[:-1]
    return []


def write_script(path, text):
    Path(path).write_text(f"#!/bin/sh\n{text}\n")
    Path(path).chmod(0o755)


def children(pid):
    found = []
    for path in Path(f"/proc/{pid}/task").glob("*/children"):
        with suppress(FileNotFoundError, ProcessLookupError):  # The thread has just ended.
            found += map(int, path.read_text().split())
    return found


def is_running(pid):
    with suppress(FileNotFoundError, ProcessLookupError):
        return Path(f"/proc/{pid}/stat").read_text().rpartition(") ")[2][0] != "Z"
    return False


def sweeper_command(data, *words):
    return [PROGRAM, "--data", data, *map(str, words)]


def sweeper(data, *words, **settings):
    return subprocess.run(sweeper_command(data, *words), capture_output=True, text=True, **settings)


def calibrate(data, profile, application, times, **settings):
    """Returns what the command printed."""
    result = sweeper(data, "calibrate", *times.split(), profile, *application, **settings)
    assert result.returncode == 0, result.stderr
    return result.stdout


def write_silent_profile(data, sample_ms, helpers=0, has_own_level=False):
    """Writes the profile `app`, by which every process has to be silent.

    Unless the launched one has a level of its own, `close --uncalibrated` overlooks its activity.
    """
    silent = {"cpu": 20, "io": 0, "wakeups": 0} if has_own_level else {}
    levels = [[span + counter, {"launched": silent[counter]}] for span in ["", "sustained_"] for counter in silent]
    pattern = {"arrival": {"count": helpers, "first_look": 1, "last_look": 60}, "levels": levels}
    Path(data, "profiles").mkdir(parents=True, exist_ok=True)
    Path(data, "profiles/app.json").write_text(json.dumps({"sample_ms": sample_ms, "pattern": pattern}))


class Session:
    """One `run` of an application. Each of `options` is one of its own, as in `idle="2s"`."""

    def __init__(self, data, application, profile="app", **options):
        self.data, self.profile = data, profile
        words = []
        for option, value in {"warn_with": "true", **options}.items():
            words += ["--" + option.replace("_", "-"), value]
        self.command = sweeper_command(data, "run", *words, profile, *application)

    def start(self, **settings):
        self.process = subprocess.Popen(self.command, **settings)
        return self.attach(self.process.pid)

    def attach(self, number):
        """Follows the sweeper that's running this session's command, whoever started it."""
        self.number, self.began = number, time.monotonic()
        return self

    def records(self):
        """Returns each one's time, in seconds since 1970, and its event."""
        records = [line.split(" ", 3) for line in lines(f"{self.data}/records.log")]
        return [
            (datetime.strptime(when, "%Y-%m-%dT%H:%M:%S.%f%z").timestamp(), event)
            for when, profile, number, event in records
            if (profile, int(number)) == (self.profile, self.number)
        ]

    def events(self):
        return [event for _, event in self.records()]

    def story(self):
        """Returns each event without its reasons."""
        return [event.split(":")[0] for event in self.events()]

    def wait_for(self, start, seconds=45):
        """Waits for an event that starts this way, and returns the session's age in seconds."""
        wait_for(lambda: any(event.startswith(start) for event in self.events()), seconds, self.events)
        return time.monotonic() - self.began

    def status(self):
        """Returns its line of `status` from the state on, or None if it isn't listed."""
        listed = subprocess.check_output(sweeper_command(self.data, "status"), text=True)
        found = re.search(f" {self.profile} {self.number} (.*)", listed)
        return found and found[1]

    def state(self):
        status = self.status()
        return status and status.split(";")[0]

    def keep(self):
        return sweeper(self.data, "keep", self.number).returncode == 0

    def close(self, *options):
        """Returns the answer, after checking the rest of the result. Staff's umask mustn't matter."""
        result = sweeper(self.data, "close", *options, self.number, umask=0o077)
        found = re.fullmatch(f"session {self.number} (.*)\n", result.stdout)
        assert found and result.stderr == "", result
        assert result.returncode == (0 if found[1] in ["is being warned", "is already warned"] else 1), result
        return found[1]

    def expect_closed(self, seconds=45):
        """It ends by being warned and asked to exit, whatever came before."""
        wait_for(lambda: self.process.poll() is not None, seconds, self.events)
        assert self.process.returncode == 0 and self.story()[-4:] == CLOSED[1:], self.events()

    def kill_application(self):
        """Kills it and any warning's program. Its sweeper then has to exit by itself."""
        for child in children(self.number):
            with suppress(ProcessLookupError):
                os.killpg(child, signal.SIGKILL)
        assert self.process.wait(30) == 0


CHAIN = """
import os, sys
for _ in range(100):
    os.set_inheritable(os.open("/dev/null", os.O_RDWR), True)
for _ in range(int(sys.argv[1]) - 1):
    if os.fork() != 0:
        break
os.execvp("sleep", ["sleep", sys.argv[2]])
"""


def chain_application(process_count, seconds):
    """Each process is the child of the one before, has 100 writable descriptors and sleeps that long."""
    return [sys.executable, "-c", CHAIN, str(process_count), str(seconds)]


# An application that sets `stays` doesn't exit when it's asked to.
PRELUDE = """
import ctypes, os, signal, subprocess, sys, threading, time
stays = False
def note(kind, text):
    with open(sys.argv[1] + "." + kind, "a") as file:
        file.write(f"{text}\\n")
def asked(*_):
    note("asked", time.monotonic())
    if not stays:
        os._exit(0)
signal.signal(signal.SIGTERM, asked)
signal.alarm(400)
note("ids", f"{os.getpid()} {os.getppid()}")
"""


def reporting_application(name, code=""):
    """It runs some Python and then rests, and reports its IDs and each request to exit under `name`."""
    return [sys.executable, "-c", f"{PRELUDE}\n{code}\nwhile True: signal.pause()", name]


def request_times(name):
    """Returns when a reporting application's processes were asked to exit, on the monotonic clock."""
    return [float(line) for line in lines(name + ".asked")]


class ReportingSession(Session):
    """A session of a reporting application."""

    def __init__(self, data, name, code="", **options):
        super().__init__(data, reporting_application(name, code), **options)
        self.name = name

    def start(self, **settings):
        return super().start(**settings).wait_for_start()

    def wait_for_start(self):
        wait_for(lambda: lines(self.name + ".ids"))
        self.pid, number = map(int, lines(self.name + ".ids")[0].split())
        return self.attach(number)

    def requests(self):
        return len(request_times(self.name))


def set_up():
    # An application outlives its sweeper, and this makes it the script's child when it does.
    PR_SET_CHILD_SUBREAPER = 36
    assert ctypes.CDLL(None).prctl(PR_SET_CHILD_SUBREAPER, 1, 0, 0, 0) == 0
    folder = tempfile.mkdtemp()
    os.chdir(folder)
    atexit.register(clean_up, folder)


def clean_up(folder):
    # A child's ID can't pass to another process until the script has waited for it.
    while remaining := children(os.getpid()):
        for pid in set(remaining):
            os.kill(pid, signal.SIGKILL)
            os.waitpid(pid, 0)
    shutil.rmtree(folder)


set_up()
