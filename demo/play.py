"""python3 demo/play.py PROGRAM: plays a night in the demo town, with a fire, in half a minute."""
import sys
import tempfile
import time

from waterworks import demo_pace, demo_zones, short_night

with tempfile.TemporaryDirectory() as folder, short_night(sys.argv[1], folder, demo_zones, demo_pace) as (_, _, command):
    time.sleep(6)
    print("-- fire on the hilltop", flush=True)
    command("fire", "hilltop")
    time.sleep(2)
    command("all-clear", "hilltop")
    time.sleep(18)
    print("\n" + command("report"), end="")
