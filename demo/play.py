"""python3 demo/play.py PROGRAM: plays a night in the demo town, with a fire, in half a minute."""
import json
import sys
import tempfile
import time
from pathlib import Path

from waterworks import short_night

zones = json.loads(Path(__file__).with_name("config.json").read_text())["zones"]
pace = {"step": 2, "poll_seconds": 0.05, "call_seconds": 0.3, "settle_seconds": 0.4, "stale_seconds": 0.5}

with tempfile.TemporaryDirectory() as folder, short_night(sys.argv[1], folder, zones, pace) as (_, _, command):
    time.sleep(6)
    print("-- fire on the hilltop", flush=True)
    command("fire", "hilltop")
    time.sleep(2)
    command("all-clear", "hilltop")
    time.sleep(18)
    print("\n" + command("report"), end="")
