#!/usr/bin/env python3
"""Starts the built server with a join code that's too short, and with none."""
import os
import subprocess

from server import JOIN_CODE, Server, credentials

# A code that isn't UTF-8 is measured in its own bytes, and not in those of its escapes.
short = {**os.environb, b"JOIN_CODE": b"\xff" * 15}
assert subprocess.run([os.environ["PROGRAM"]], env=short, capture_output=True, timeout=20).returncode == 2

with Server() as server:
    server.join("dana")
    server.kill()
    server.start(join_code=None)
    for code in [{"code": JOIN_CODE}, {"code": ""}, {}]:
        assert server.refusal("POST", "/join", None, credentials("gus") | code) == (403, "bad_code")
    assert server.call("POST", "/login", body=credentials("dana"))["token"]
