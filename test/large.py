#!/usr/bin/env python3
"""Runs the built program on a long survey, and checks its table and map by a separate calculation.

The motion log is shuffled and has an outage. Pass the numbers of records and of stations to try
another size.
"""
import bisect
import csv
import itertools
import math
import random
import sys
import xml.etree.ElementTree as xml
from decimal import Decimal

from helpers import run, write

RECORDS, STATIONS = map(int, sys.argv[1:] or [500_000, 1_000])
START_MS, STEP_MS, GAP_MS = 1_780_300_000_000, 100, 500
ARMS = {"crane": (-14.0, 9.0, 5.5), "davit": (6.0, -7.5, 8.0)}
SIEVES = [4000, 2000, 1000, 500, 250, 125, 63]
random.seed(1)


def attitude(ms):
    """Differs widely between neighboring records, so that using the wrong one shows."""
    tick = ms // STEP_MS
    return tick * 37 % 360, tick * 7 % 21 - 10, tick * 11 % 51 - 25


def turn(x, y, degrees):
    cos, sin = math.cos(math.radians(degrees)), math.sin(math.radians(degrees))
    return x * cos - y * sin, x * sin + y * cos


def landing(latitude, longitude, arm, ms):
    heading, pitch, roll = attitude(ms)
    starboard, down = turn(arm[1], arm[2], roll)
    _, forward = turn(down, arm[0], pitch)
    north, east = turn(forward, starboard, heading)

    # The usual series for the length of a degree on WGS 84.
    at = math.radians(latitude)
    per_north = 111132.92 - 559.82 * math.cos(2 * at) + 1.175 * math.cos(4 * at)
    per_east = 111412.84 * math.cos(at) - 93.5 * math.cos(3 * at)
    return latitude + north / per_north, longitude + east / per_east


def position(row):
    return float(row["latitude"]), float(row["longitude"])


def check_sediment(row, grams):
    """Works out Folk and Ward's measures from the grams in each class."""
    edges = [-math.log2(size / 1000) for size in [2 * SIEVES[0], *SIEVES, 1]]
    curve = [0, *itertools.accumulate(grams)]

    def percentile(percent):
        target = curve[-1] * percent / 100
        at = bisect.bisect_left(curve, target) - 1
        return edges[at] + float((target - curve[at]) / grams[at]) * (edges[at + 1] - edges[at])

    p5, p16, p50, p84, p95 = map(percentile, [5, 16, 50, 84, 95])
    assert Decimal(row["total_g"]) == sum(grams), row
    assert abs(float(row["mean_phi"]) - (p16 + p50 + p84) / 3) < 0.000501, row
    assert abs(float(row["sorting_phi"]) - (p84 - p16) / 4 - (p95 - p5) / 6.6) < 0.000501, row


def axis(chart, sides, attribute):
    """Returns a function from degrees to pixels, as the graticule's labels give it."""
    signs = {"°" + sides[0]: 1, "°" + sides[1]: -1}
    ticks = [
        (float(label.text[:-2]) * signs[label.text[-2:]], float(label.get(attribute)))
        for label in chart.iterfind("{*}text")
        if label.text[-2:] in signs
    ]
    (first, start), (last, end) = ticks[0], ticks[-1]
    return lambda degrees: start + (end - start) * (degrees - first) / (last - first)


times = [START_MS + tick * STEP_MS for tick in range(RECORDS) if not 0.50 < tick / RECORDS < 0.55]
releases, weights = [], {}
side = math.isqrt(STATIONS - 1) + 1
for station in range(STATIONS):
    row, column = divmod(station, side)
    for replicate in "abc":
        grab = f"S{station}{replicate}"
        ms = START_MS + random.randrange(RECORDS * 2) * STEP_MS // 2  # Half of these are ties.
        fix = 56 + row / 500, column / 250 - 5
        depth, boom = random.randrange(9000) / 100, random.choice(list(ARMS))
        releases.append((grab, f"S{station}", ms, *fix, depth, boom))
        peak, spread = 1 + 6 * column / side, 0.2 + 6 * row / side
        grams = (50 * math.exp(-((size - peak) ** 2) / spread) for size in range(len(SIEVES) + 1))
        weights[grab] = [f"{weight * random.uniform(0.8, 1.2):.4f}" for weight in grams]

shuffled = random.sample(times, len(times))
write("motion.csv", "time,heading,pitch,roll", ((ms, *attitude(ms)) for ms in shuffled))
legs = ((boom, "all", *arm) for boom, arm in ARMS.items())
write("arms.csv", "boom,leg,forward_m,starboard_m,down_m", legs)
write("releases.csv", "grab,station,time,latitude,longitude,depth_m,boom", releases)
sieve_header = ",".join(map(str, ["grab", *SIEVES, "pan"]))
write("sieves.csv", sieve_header, ((grab, *grams) for grab, grams in weights.items()))

result, _ = run()
rows = list(csv.DictReader(result.stdout.splitlines()))
assert len(rows) == len(releases) + STATIONS

placed, replicates = {}, {}
for (grab, station, ms, latitude, longitude, depth, boom), row in zip(releases, rows):
    assert (row["grab"], row["station"]) == (grab, station), row
    grams = list(map(Decimal, weights[grab]))
    check_sediment(row, grams)

    after = bisect.bisect(times, ms)
    gap, nearest = min((abs(time - ms), time) for time in times[max(after - 1, 0) : after + 1])
    if gap > GAP_MS or depth == 0:
        assert (row["status"], row["latitude"]) == ("unplaced", ""), row
        continue

    expected = landing(latitude, longitude, ARMS[boom], nearest)
    assert int(row["motion_offset_ms"]) == nearest - ms, row
    assert math.dist(expected, position(row)) < 1e-7 and float(row["depth_m"]) == depth, row
    placed[grab] = expected
    replicates.setdefault(station, []).append((expected, depth, grams))

assert 0 < len(placed) < len(releases)
sites = {}
for row in rows[len(releases) :]:
    assert (row["status"] == "placed") == (row["station"] in replicates), row
    if row["status"] == "placed":
        landings, depths, samples = zip(*replicates[row["station"]])
        site = [sum(degrees) / len(landings) for degrees in zip(*landings)]
        assert math.dist(site, position(row)) < 1e-7, row
        assert abs(float(row["depth_m"]) - sum(depths) / len(depths)) < 0.00501, row
        check_sediment(row, [sum(in_class) for in_class in zip(*samples)])
        classes = f"{row['station']}: {row['size_class']}, {row['sorting_class']}"
        sites["; ".join([classes, *row["notes"].split("; ")[1:]])] = site

assert {title.split(":")[0] for title in sites} == replicates.keys()

# Each mark with a title is a landing dot, or the group of a station's circles.
chart = xml.parse("map.svg").find("{*}g")
x_of, y_of = axis(chart, "EW", "x"), axis(chart, "NS", "y")
marks = [(mark.findtext("{*}title"), mark) for mark in chart.iterfind("*[{*}title]")]
positions = {**placed, **sites}
assert sorted(title for title, _ in marks) == sorted(positions)
for title, mark in marks:
    latitude, longitude = positions[title]
    for circle in mark.findall("{*}circle") or [mark]:
        center = float(circle.get("cx")), float(circle.get("cy"))
        assert math.dist(center, (x_of(longitude), y_of(latitude))) < 0.5, title
