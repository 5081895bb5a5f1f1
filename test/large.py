#!/usr/bin/env python3
"""Runs the built program on a long survey, and checks every grab by a separate calculation.

The motion log is shuffled and has an outage. Pass the numbers of records and of stations to try
another size.
"""
import bisect
import csv
import math
import os
import random
import subprocess
import sys
import xml.etree.ElementTree as xml
from decimal import Decimal

RECORDS, STATIONS = map(int, sys.argv[1:] or [500_000, 1_000])
STEP_MS, GAP_MS = 100, 500
ARM = (-14.0, 9.0, 5.5)
SIEVES = [4000, 2000, 1000, 500, 250, 125, 63]
random.seed(1)


def write(name, header, rows):
    with open(name, "w") as file:
        file.write(header + "\n")
        file.writelines(",".join(map(str, row)) + "\n" for row in rows)


def attitude(ms):
    """Differs widely between neighboring records, so that using the wrong one shows."""
    tick = ms // STEP_MS
    return tick * 37 % 360, tick * 7 % 21 - 10, tick * 11 % 51 - 25


def turn(x, y, degrees):
    cos, sin = math.cos(math.radians(degrees)), math.sin(math.radians(degrees))
    return x * cos - y * sin, x * sin + y * cos


def landing(latitude, longitude, ms):
    heading, pitch, roll = attitude(ms)
    starboard, down = turn(ARM[1], ARM[2], roll)
    _, forward = turn(down, ARM[0], pitch)
    north, east = turn(forward, starboard, heading)

    # The usual series for the length of a degree on WGS 84.
    at = math.radians(latitude)
    per_north = 111132.92 - 559.82 * math.cos(2 * at) + 1.175 * math.cos(4 * at)
    per_east = 111412.84 * math.cos(at) - 93.5 * math.cos(3 * at)
    return latitude + north / per_north, longitude + east / per_east


times = [tick * STEP_MS for tick in range(RECORDS) if not 0.50 < tick / RECORDS < 0.55]
releases, weights = [], {}
side = math.isqrt(STATIONS - 1) + 1
for station in range(STATIONS):
    row, column = divmod(station, side)
    for replicate in "abc":
        grab = f"S{station}{replicate}"
        ms = random.randrange(RECORDS * 2) * STEP_MS // 2  # Half of these are ties.
        releases.append((grab, f"S{station}", ms, 56 + row / 500, column / 250 - 5, 30, "crane"))
        peak, spread = 1 + 6 * column / side, 0.2 + 6 * row / side
        grams = (50 * math.exp(-((size - peak) ** 2) / spread) for size in range(len(SIEVES) + 1))
        weights[grab] = [f"{weight * random.uniform(0.8, 1.2):.4f}" for weight in grams]

shuffled = random.sample(times, len(times))
write("motion.csv", "time,heading,pitch,roll", ((ms, *attitude(ms)) for ms in shuffled))
write("arms.csv", "boom,leg,forward_m,starboard_m,down_m", [("crane", "all", *ARM)])
write("releases.csv", "grab,station,time,latitude,longitude,depth_m,boom", releases)
sieve_header = ",".join(map(str, ["grab", *SIEVES, "pan"]))
write("sieves.csv", sieve_header, ((grab, *grams) for grab, grams in weights.items()))

inputs = [f"--{name}={name}.csv" for name in ["releases", "motion", "arms", "sieves"]]
table = subprocess.check_output([os.environ["PROGRAM"], *inputs, "--map=map.svg"], text=True)
rows = list(csv.DictReader(table.splitlines()))
assert len(rows) == len(releases) + STATIONS

placed, totals = set(), {}
for (grab, station, ms, latitude, longitude, _, _), row in zip(releases, rows):
    assert row["grab"] == grab, row
    after = bisect.bisect(times, ms)
    gap, nearest = min((abs(time - ms), time) for time in times[max(after - 1, 0) : after + 1])
    if gap > GAP_MS:
        assert (row["status"], row["latitude"]) == ("unplaced", ""), row
        continue

    expected = landing(latitude, longitude, nearest)
    assert int(row["motion_offset_ms"]) == nearest - ms, row
    assert math.dist(expected, (float(row["latitude"]), float(row["longitude"]))) < 1e-7, row
    placed.add(grab)
    totals[station] = totals.get(station, 0) + sum(map(Decimal, weights[grab]))

assert 0 < len(placed) < len(releases)
station_rows = [row for row in rows[len(releases) :] if row["status"] == "placed"]
assert {row["station"]: Decimal(row["total_g"]) for row in station_rows} == totals

titles = {title.text for title in xml.parse("map.svg").iterfind(".//{*}title")}
assert titles & weights.keys() == placed
assert {title.split(":")[0] for title in titles if ":" in title} == totals.keys()
