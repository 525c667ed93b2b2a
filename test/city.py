#!/usr/bin/env python3
"""Takes the built program through a short night in a city of 300 zones, over real connections."""
import os
import sys
from pathlib import Path

sys.dont_write_bytecode = True
sys.path.insert(0, str(Path(__file__).resolve().parent.parent / "demo"))
from waterworks import short_night, wait_for

# Ten trunk zones, each with a tree of others below it.
zones = [
    {"name": f"z{n}", "fed_by": [f"z{(n - 10) // 3}"] if n >= 10 else [], "minimum": 20, "lowest": 49, "full": 50}
    for n in range(300)
]
pace = {"step": 1, "poll_seconds": 0.5, "call_seconds": 2, "settle_seconds": 0.5, "stale_seconds": 4}

with short_night(os.environ["PROGRAM"], ".", zones, pace) as (gateway, keeper, command):
    wait_for("trimming", lambda: gateway.trimmed("z0") == gateway.trimmed("z1") == 1)
    command("fire", "z10")
    assert (gateway.trimmed("z0"), gateway.trimmed("z10"), gateway.trimmed("z1")) == (0, 0, 1)

    wait_for("the report", lambda: list(Path("saved/reports").glob("[0-9]*.txt")))
    assert all(gateway.trimmed(zone["name"]) == 0 for zone in zones)
    assert command("report").count("1/1\n") == len(zones)

    keeper.terminate()
    assert keeper.wait(30) == 0
