#!/usr/bin/env python3
"""The built program keeps a fire's hold on a real disk, where links and its file limits apply."""
import os
import sys
import time
from concurrent.futures import ThreadPoolExecutor
from contextlib import contextmanager
from pathlib import Path

sys.dont_write_bytecode = True
sys.path.insert(0, str(Path(__file__).resolve().parent.parent / "demo"))
from waterworks import short_night, wait_for

zones = [{"name": name, "minimum": 20, "lowest": 48, "full": 50} for name in ["hill", "lone"]]
pace = {"poll_seconds": 0.05, "call_seconds": 0.5, "settle_seconds": 0.05, "stale_seconds": 4}


@contextmanager
def renamed(path):
    path.rename(f"{path}.away")
    yield
    Path(f"{path}.away").rename(path)


def link_broken(town):
    return renamed(town.parent / "disk")


def town_renamed(town):
    return renamed(town)


@contextmanager
def swapped(town):
    with renamed(town / "saved"):
        (town / "saved").mkdir()
        yield


@contextmanager
def config_changed(town):
    config = town / "config.json"
    text = config.read_text()
    config.write_text(text.replace('"name": "hill",', '"name": "hill", "fed_by": ["lone"],'))
    yield
    config.write_text(text)


def hold_through(mishap):
    name = mishap.__name__
    town = Path(name, "town")
    town.mkdir(parents=True)
    if mishap is link_broken:
        Path(name, "disk").mkdir()
        (town / "saved").symlink_to("../disk")

    log = Path(name, "log")
    with log.open("a") as file, short_night(os.environ["PROGRAM"], town, zones, pace, file) as (gateway, _, command):
        wait_for(f"trimming, before {name}", lambda: gateway.trimmed("lone") > 0)
        command("fire", "hill")
        with mishap(town):
            wait_for(f"every zone to be held, with {name}", lambda: gateway.trimmed("lone") == 0)
            time.sleep(1.5)
            assert gateway.trimmed("hill") == gateway.trimmed("lone") == 0, name
        wait_for(f"trimming, after {name}", lambda: gateway.trimmed("lone") > 0)
        assert gateway.trimmed("hill") == 0, name
        assert "requests: failing" in log.read_text() and "hill: all clear" not in log.read_text(), name
        command("all-clear", "hill")
        wait_for(f"the all-clear, after {name}", lambda: gateway.trimmed("hill") > 0)


with ThreadPoolExecutor(4) as pool:
    list(pool.map(hold_through, [link_broken, town_renamed, swapped, config_changed]))
