"""python3 demo/pretend.py FOLDER PORT: sets up a short night in the demo town, and is its gateway for 40 seconds."""
import os
import sys
import time

from waterworks import Gateway, demo_pace, demo_zones, write_config

folder, port = sys.argv[1:]
os.makedirs(folder, exist_ok=True)
write_config(folder, demo_zones, demo_pace)
Gateway(demo_zones, int(port))
time.sleep(40)
