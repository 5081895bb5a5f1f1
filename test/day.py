#!/usr/bin/env python3
"""Checks that a day's log with missing readings gives what the same log does, filled down by hand.

The logger writes 20 rows a second and the gyro reports five times a second, until it stops for the
last hour. Any sensor may hiccup. The run may take only a little more processor time than with the
filled log, so that a slow or busy machine makes little difference.
"""
import random

from helpers import run, write

START_MS, STEP_MS, HOUR_ROWS = 1_780_300_000_000, 50, 20 * 3600
ROWS, GYRO_ROWS = 24 * HOUR_ROWS, 23 * HOUR_ROWS
random.seed(1)


def run_with_log(motion):
    """Returns the table and the map, the lines of standard error, and the processor time."""
    result, seconds = run(motion=motion)
    with open("map.svg") as svg:
        return (result.stdout, svg.read()), result.stderr.splitlines(), seconds


logged, by_hand, last, incomplete = [], [], [None] * 3, 0
for tick in range(ROWS):
    heading = tick * 37 % 360 if tick % 4 == 2 and tick < GYRO_ROWS else ""
    cells = [str(heading), str(tick * 7 % 21 - 10), str(tick * 11 % 51 - 25)]
    if tick % 101 == 100:
        cells[tick % 3] = "NaN"

    incomplete += "" in cells or "NaN" in cells
    last = [old if new in ("", "NaN") else new for old, new in zip(last, cells)]
    time = START_MS + tick * STEP_MS
    logged.append((time, *cells))
    if None not in last and tick < GYRO_ROWS:
        by_hand.append((time, *last))

for name, rows in ("logged.csv", logged), ("by_hand.csv", by_hand):
    random.shuffle(rows)
    write(name, "time,heading,pitch,roll", rows)

# There's a grab in the middle of every other minute, so 30 of the 720 come after the gyro has stopped.
times = [START_MS + minute * 60_000 + random.randrange(10_000, 50_000) for minute in range(0, 1440, 2)]
releases = ((f"G{at}", f"S{at // 3}", ms, 56 + at // 3 / 1000, -5, 20, "crane") for at, ms in enumerate(times))
write("releases.csv", "grab,station,time,latitude,longitude,depth_m,boom", releases)
write("arms.csv", "boom,leg,forward_m,starboard_m,down_m", [("crane", "all", -12, 6, 9.5)])
write("sieves.csv", "grab,500,250,pan", ((f"G{at}", 1, 50, 2) for at in range(len(times))))

expected, expected_lines, expected_seconds = run_with_log("by_hand.csv")
output, lines, seconds = run_with_log("logged.csv")
assert output == expected
assert expected_lines == ["grabmap: placed 690 of 720 grabs"], expected_lines
assert lines == [f"grabmap: {incomplete:,} motion rows had missing readings", *expected_lines], lines
assert seconds < 3 * expected_seconds + 0.5, (seconds, expected_seconds)

# If the logger's clock has stuck, each row's missing readings may be as far away as the last row.
write("stuck.csv", "time,heading,pitch,roll", [(times[0], 90, "", "")] * ROWS + [(times[0], "", 0, 10)])
_, lines, seconds = run_with_log("stuck.csv")
assert lines[-1] == "grabmap: placed 1 of 720 grabs", lines
assert seconds < 3 * expected_seconds + 0.5, (seconds, expected_seconds)
