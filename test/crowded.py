#!/usr/bin/env python3
"""Checks that many stations take about as long to map as the same number of grabs at one station.

It compares processor times, so that a slow or busy machine makes little difference.
"""
import random

from helpers import run, write

GRABS = 40_000
SIDE = 200
random.seed(1)


def seconds(station_of, fix_of):
    """Runs a survey in which each grab's station and fix are worked out from its number."""
    write(
        "releases.csv",
        "grab,station,latitude,longitude,time,depth_m,boom",
        ((n, station_of(n), *fix_of(n), 0, 9, "crane") for n in range(GRABS)),
    )

    return run()[1]


LAYOUTS = {
    "grid": lambda n: (56 + n // SIDE / 500, n % SIDE / 250),
    "scatter": lambda n: (56 + random.random(), random.random()),
    "transect": lambda n: (56, n / GRABS),
    "two distant patches": lambda n: (56 + n * 2 // GRABS, random.random() / 1000),
    "one spot": lambda n: (56, 0),
}


write("motion.csv", "time,heading,pitch,roll", [(0, 0, 0, 0)])
write("arms.csv", "boom,leg,forward_m,starboard_m,down_m", [("crane", "all", 0, 9, 5)])
write("sieves.csv", "grab,63,pan", ((n, 9, 1) for n in range(GRABS)))

baseline = seconds(lambda n: "A", LAYOUTS["grid"])
ratios = {name: seconds(lambda n: f"S{n}", fix_of) / baseline for name, fix_of in LAYOUTS.items()}
slow = [f"{name} takes {ratio:.0f} times as long" for name, ratio in ratios.items() if ratio > 5]
assert not slow, slow
