#!/usr/bin/env python3
"""Runs a plan of 40,000 stations with 60,000 grabs that are all off target, in awkward layouts.

It checks a sample of the notes by a separate calculation. It compares processor times with those of a
run that has no plan, so that a slow or busy machine makes little difference.
"""
import csv
import math
import random

from helpers import run, write

STATIONS, GRABS, SIDE = 40_000, 60_000, 200
random.seed(1)


def fix(north, east):
    """Meters from 56°N 5°W."""
    return 56 + north / 111_341.9, -5 + east / 62_392.8


def in_space(latitude, longitude):
    up, around, squared = math.radians(latitude), math.radians(longitude), 0.00669437999014
    radius = 6_378_137 / math.sqrt(1 - squared * math.sin(up) ** 2)
    out = radius * math.cos(up)
    return out * math.cos(around), out * math.sin(around), radius * (1 - squared) * math.sin(up)


def scatter(meters):
    return random.random() * meters, random.random() * meters


def on_ring(n, meters):
    return meters * math.cos(n), meters * math.sin(n)


# Each has a station's target and tolerance, and a grab's landing, by their numbers.
LAYOUTS = {
    "a grid, with each grab at the next station": (
        lambda n: (n // SIDE * 100, n % SIDE * 100, 20),
        lambda n: ((n + 1) % STATIONS // SIDE * 100, (n + 1) % SIDE * 100 + 5),
    ),
    "wide circles that all overlap": (lambda n: (*scatter(500), 1000), lambda n: scatter(500)),
    "one spot": (lambda n: (0, 0, 1000), lambda n: scatter(500)),
    "tight circles among a few wide ones": (
        lambda n: (*scatter(500), 0 if n % 5000 else 1000),
        lambda n: scatter(500),
    ),
    "a ring around the grabs": (lambda n: (*on_ring(n, 500), 1000), lambda n: scatter(1)),
    "a ring that just misses": (lambda n: (*on_ring(n, 500), 499.9), lambda n: scatter(0.05)),
    "ties": (lambda n: (*on_ring(n, 20), 1000), lambda n: scatter(0.001)),
}

write("motion.csv", "time,heading,pitch,roll", [(0, 0, 0, 0)])
write("arms.csv", "boom,leg,forward_m,starboard_m,down_m", [("crane", "all", 0, 0, 5)])
write("sieves.csv", "grab,500,63,pan", ((n, 0, 9, 0) for n in range(GRABS)))

baseline = None
for name, (target_of, landing_of) in LAYOUTS.items():
    # Outside the grid, the grabs are all logged under the last station, which lies far from the rest.
    is_grid = baseline is None
    targets = [(*fix(north, east), tolerance) for north, east, tolerance in map(target_of, range(STATIONS))]
    if not is_grid:
        targets[-1] = (*fix(-900, 0), 0)

    grabs = [(n % STATIONS if is_grid else STATIONS - 1, *fix(*landing_of(n))) for n in range(GRABS)]
    write(
        "plan.csv",
        "station,latitude,longitude,tolerance_m,replicates",
        ((n, *target, 1) for n, target in enumerate(targets)),
    )
    write(
        "releases.csv",
        "grab,station,latitude,longitude,time,depth_m,boom",
        ((n, *grab, 0, 9, "crane") for n, grab in enumerate(grabs)),
    )

    baseline = baseline or run()[1]
    result, seconds = run("--plan=plan.csv")
    print(f"{name}: {seconds:.1f} s, against {baseline:.1f} s with no plan")
    assert seconds < 20 * baseline, name
    assert result.stderr.endswith("grabmap: 0 of 40,000 planned stations complete\n"), name

    rows = list(csv.DictReader(result.stdout.splitlines()))
    assert [row["verdict"] for row in rows] == ["off target"] * GRABS + ["short by 1"] * STATIONS, name
    assert sorted(int(row["station"]) for row in rows[GRABS:]) == list(range(STATIONS)), name

    points = [in_space(latitude, longitude) for latitude, longitude, _ in targets]
    for n in random.sample(range(GRABS), 10):
        station, *position = grabs[n]
        landing = in_space(*position)
        meters = [round(math.dist(landing, point), 2) for point in points]
        assert rows[n]["from_target_m"] == f"{meters[station]:.2f}", (name, rows[n])
        holders = [(meters[at], at) for at, target in enumerate(targets) if meters[at] <= target[2]]
        assert rows[n]["notes"] == (f"on target for {min(holders)[1]}" if holders else ""), (name, rows[n])
