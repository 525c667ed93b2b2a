#!/usr/bin/env python3
"""The built program keeps the pressure though nobody is reading its log."""
import os
import socket
import sys
import termios
from concurrent.futures import ThreadPoolExecutor
from contextlib import suppress
from pathlib import Path

sys.dont_write_bytecode = True
sys.path.insert(0, str(Path(__file__).resolve().parent.parent / "demo"))
from waterworks import short_night, wait_for

zones = [{"name": name, "minimum": 20, "lowest": 48, "full": 50} for name in ["hill", "harbor"]]
pace = {"step": 1, "poll_seconds": 0.1, "call_seconds": 1, "settle_seconds": 0.1, "stale_seconds": 4}


def fill(log):
    os.set_blocking(log, False)
    with suppress(BlockingIOError):
        while True:
            os.write(log, b".")
    os.set_blocking(log, True)


def full_pipe():
    _, log = os.pipe()
    fill(log)
    return log


def full_socket():
    _, log = (end.detach() for end in socket.socketpair())
    fill(log)
    return log


def paused_terminal():
    _, log = os.openpty()
    termios.tcflow(log, termios.TCOOFF)
    return log


def pass_night(stalled_log):
    folder = stalled_log.__name__
    os.mkdir(folder)
    with short_night(os.environ["PROGRAM"], folder, zones, pace, stalled_log()) as (gateway, keeper, command):
        wait_for(f"trimming, with a {folder}", lambda: gateway.trimmed("hill") == gateway.trimmed("harbor") == 2)
        command("fire", "hill")
        assert gateway.trimmed("hill") == 0
        wait_for(f"the morning, with a {folder}", lambda: gateway.trimmed("harbor") == 0)
        keeper.terminate()
        assert keeper.wait(30) == 0


with ThreadPoolExecutor(3) as pool:
    list(pool.map(pass_night, [full_pipe, full_socket, paused_terminal]))
