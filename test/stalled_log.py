#!/usr/bin/env python3
"""The built program keeps the pressure though nobody is reading its log."""
import os
import sys
from contextlib import suppress
from pathlib import Path

sys.dont_write_bytecode = True
sys.path.insert(0, str(Path(__file__).resolve().parent.parent / "demo"))
from waterworks import short_night, wait_for

zones = [{"name": "hill", "minimum": 20, "lowest": 49, "full": 50}]
pace = {"step": 1, "poll_seconds": 0.1, "call_seconds": 1, "settle_seconds": 0.1, "stale_seconds": 4}


def fill(log):
    os.set_blocking(log, False)
    with suppress(BlockingIOError):
        while True:
            os.write(log, b".")
    os.set_blocking(log, True)


reader, log = os.pipe()
fill(log)
with short_night(os.environ["PROGRAM"], ".", zones, pace, log) as (gateway, keeper, command):
    wait_for("trimming", lambda: gateway.trimmed("hill") == 1)
    wait_for("the morning", lambda: gateway.trimmed("hill") == 0)
