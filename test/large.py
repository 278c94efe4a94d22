#!/usr/bin/env python3
"""Runs the built program, $PROGRAM, on a family far larger than a browser's."""
import json
import os
import subprocess
import sys
from pathlib import Path

# 300 silent processes, each the child of the one before, and each with 100 writable descriptors.
Path("app.py").write_text("""
import os
for _ in range(100):
    os.set_inheritable(os.open("/dev/null", os.O_RDWR), True)
for _ in range(299):
    if os.fork() != 0:
        break
os.execvp("sleep", ["sleep", "100"])
""")

Path("data/profiles").mkdir(parents=True)
pattern = {"arrival": {"count": 299, "first_look": 1, "last_look": 60}, "levels": []}
Path("data/profiles/large.json").write_text(json.dumps({"sample_ms": 500, "pattern": pattern}))
options = ["--idle", "3s", "--grace", "2s", "--warn-with", "true"]
command = [os.environ["PROGRAM"], "--data", "data", "run", *options, "large", sys.executable, "app.py"]
subprocess.run(command, check=True, timeout=60)

*_, closing, asked, exited = Path("data/records.log").read_text().splitlines()
assert "closing" in closing and "300 processes at rest" in closing, closing
assert asked.endswith("asked to exit") and exited.endswith("exited")
