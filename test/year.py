#!/usr/bin/env python3
"""Checks the built program's savings, for 366 dates in towns of up to 300 zones, against a slow model."""
import json
import os
import random
import subprocess
from datetime import date, timedelta
from fractions import Fraction
from pathlib import Path

rng = random.Random(1)
first = date(2028, 1, 1)


def supply_path(fed_by, zones):
    found = set(zones)
    while more := {feeder for zone in found for feeder in fed_by[zone]} - found:
        found |= more
    return found


def signs(fed_by, name):
    """How each zone's flow counts in a row. It's empty if the row's flow can't be known."""
    if name == "whole town":
        sources = {zone for zone in fed_by if not fed_by[zone]}
        is_known = all(sources & supply_path(fed_by, [zone]) for zone in fed_by)
        return dict.fromkeys(sources, 1) if is_known else {}
    below = [zone for zone in fed_by if name in fed_by[zone]]
    if name in supply_path(fed_by, fed_by[name]) or any(set(fed_by[zone]) != {name} for zone in below):
        return {}
    return {name: 1, **dict.fromkeys(below, -1)}


def sampled(tally):
    """Which minutes, or in an older record how many."""
    if "runs" not in tally:
        return tally["minutes"]
    return frozenset(minute for run in tally["runs"] for minute in range(run["first"], run["last"] + 1))


def flow(terms, night):
    if -1 in terms.values() and len({sampled(night["zones"][zone]) for zone in terms}) > 1:
        return None
    total = 0
    for zone, sign in terms.items():
        tally = night["zones"][zone]
        if tally["minutes"] < 96:
            return None
        total += sign * round(Fraction(tally["flow_sum"], tally["minutes"]), 2)
    return total if terms and total >= 0 else None


def row(terms, nights):
    flows = {day: known for day, night in nights.items() if (known := flow(terms, night)) is not None}
    pairs = []
    for day in range(366):
        references = [past for past in range(day - 28, day) if past in flows and nights[past]["reference"]]
        if day in flows and not nights[day]["reference"] and references:
            minutes = min(nights[day]["zones"][zone]["minutes"] for zone in terms)
            pairs.append((flows[max(references)], flows[day], minutes))
    if not pairs:
        return "0/366 - - - -"

    untrimmed, trimmed = (round(sum(pair[side] for pair in pairs) / len(pairs), 2) for side in (0, 1))
    change = f"{float(round((trimmed / untrimmed - 1) * 100, 1)):+.1f}%".replace("+0.0", "0.0") if untrimmed else "-"
    saved = round(sum((before - after) * minutes * 60 for before, after, minutes in pairs) / 1000, 2)
    return f"{len(pairs)}/366 {float(untrimmed):.2f} {float(trimmed):.2f} {change} {float(saved):.2f}"


def random_night(zones):
    tallies = {}
    is_older = rng.random() < 0.3
    for at, zone in enumerate(zones):
        minutes = rng.choice([120] * 20 + [95, 96, 101, 101, 101])
        flow_sum = rng.randrange(-1000, 100_000) // (at + 1)
        tallies[zone] = {"minutes": minutes, "flow_sum": flow_sum, "lowest_pressure": 20}
        if not is_older:
            gap = rng.choice([10, 50])
            ends = [(0, 119)] if minutes == 120 else [(0, gap - 1), (gap + 120 - minutes, 119)]
            tallies[zone]["runs"] = [{"first": start, "last": end} for start, end in ends]
    return {"minutes": 120, "next_minute": 120, "reference": rng.random() < 0.06, "zones": tallies}


def check_town(folder, size, sources, stray_pipes):
    fed_by = {f"z{n}": [f"z{(n - sources) // 2}"] if n >= sources else [] for n in range(size)}
    for _ in range(stray_pipes):  # These make joins, rings and repeats.
        fed_by[f"z{rng.randrange(size)}"].append(f"z{rng.randrange(size)}")
    nights = {day: random_night(fed_by) for day in range(-30, 368) if rng.random() < 0.95}

    Path(folder, "saved/nights").mkdir(parents=True)
    zones = [{"name": name, "fed_by": fed_by[name], "minimum": 15, "lowest": 40, "full": 50} for name in fed_by]
    Path(folder, "config.json").write_text(json.dumps({"time_zone": "UTC", "zones": zones}))
    for day, night in nights.items():
        Path(folder, f"saved/nights/{first + timedelta(day)}.json").write_text(json.dumps(night))

    command = [os.environ["PROGRAM"], "--town", folder, "savings", "2028-01-01", "2028-12-31"]
    lines = subprocess.check_output(command, text=True, timeout=60).splitlines()[3:]
    assert len(lines) == size + 1
    for name, line in zip([*fed_by, "whole town"], lines):
        expected = f"{name} {row(signs(fed_by, name), nights)}"
        assert line.split() == expected.split(), f"{folder}: {line} should be {expected}"


check_town("city", size=300, sources=10, stray_pipes=20)
for number in range(12):
    check_town(f"village{number}", size=6, sources=2, stray_pipes=number % 4)
