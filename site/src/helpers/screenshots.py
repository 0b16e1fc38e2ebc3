#!/usr/bin/env python3
# Answers the Screenshots port in screen.tests, since a test can't read the real disk.
import base64
import json
import os
import pathlib
import sys

# Tests that run side by side each have their own copy of this program.
name = f"test-{os.getpid()}"


def collect():
    picture = pathlib.Path("tmp/screenshots", name + ".png")
    contents = picture.read_bytes()
    picture.unlink()  # So a stale picture can never stand in for a new one.
    return base64.b64encode(contents).decode()


operations = {"Screenshots.free_name": lambda: name, "Screenshots.collect": collect}

for line in sys.stdin:
    call = json.loads(line)
    answer = None if "reset" in call else operations[call["op"]]()
    print(json.dumps({"ok": answer}), flush=True)
