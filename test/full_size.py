#!/usr/bin/env python3
"""Runs the built program, $PROGRAM, on a whole coast, and checks the bulletin against its runs.

The arguments, if any, are the numbers of stretches and storms: 800 1000 is the load that
README.md times. It writes in the working folder.
"""
import collections
import csv
import decimal
import io
import math
import os
import random
import subprocess
import sys
import time

STRETCHES, STORMS = map(int, sys.argv[1:] or (500, 100))
HOURS = 72
ZONES = 4
rng = random.Random(1)
TOES = [round(rng.uniform(2.2, 3.6), 2) for _ in range(STRETCHES)]


def write(name, header, rows):
    with open(name, "w") as file:
        file.write(header + "\n")
        file.writelines(",".join(map(str, row)) + "\n" for row in rows)


def profile(i):
    """A barred beach and a dune, with a noisy point every 2 m. One stretch in 100 has a hole."""
    steepness, width = rng.uniform(0.08, 0.2), rng.uniform(25, 80)
    height, dune_width = rng.uniform(1, 9), rng.uniform(20, 70)
    bar, bar_at, bar_width = rng.uniform(0.5, 1.8), rng.uniform(120, 350), rng.uniform(25, 60)
    for x in range(-rng.randrange(840, 1840, 2), 160, 2):
        if x < 0:
            z = -steepness * (-x) ** (2 / 3) + bar * math.exp(-(((x + bar_at) / bar_width) ** 2))
        elif x < width:
            z = TOES[i] * x / width
        else:
            z = TOES[i] + height * math.sin(min((x - width) / dune_width, 1.05) * math.pi)
        yield f"s{i}", x, "" if i % 100 == 99 and x == 60 else f"{z + rng.gauss(0, 0.03):.2f}"


def constants(i):
    coefficient, loss_share = rng.uniform(0.0005, 0.0025), rng.uniform(0.05, 0.5)
    return f"s{i}", f"z{i * ZONES // STRETCHES}", TOES[i], f"{coefficient:.5f}", f"{loss_share:.2f}"


def storm(j):
    """The mildest storms never reach a dune, and the most severe breach many."""
    severity = rng.random()
    surge = 0.1 + 2.9 * severity * rng.uniform(0.7, 1.1)
    waves = 0.5 + 7 * severity * rng.uniform(0.7, 1.1)
    peak, length = rng.uniform(24, 48), rng.uniform(8, 16)
    phase, tide, calm_period = rng.uniform(0, 6.28), rng.uniform(0.3, 0.8), rng.uniform(6.5, 9)
    for zone in range(ZONES):
        exposure = rng.uniform(0.7, 1)
        for hour in range(HOURS):
            strength = math.exp(-(((hour - peak - zone) / length) ** 2)) * exposure
            level = surge * strength + tide * math.sin(phase + 0.2 * zone + hour * math.tau / 12.42)
            height, period = 0.8 + waves * strength, calm_period + (1 + 5 * severity) * strength
            yield f"storm{j}", f"z{zone}", hour, f"{level:.2f}", f"{height:.2f}", f"{period:.1f}"


def run(*options):
    start = time.monotonic()
    command = [os.environ["PROGRAM"], "profiles.csv", "erosion.csv", "storms.csv", *options]
    result = subprocess.run(command, capture_output=True, text=True, timeout=300)
    print(f"{STRETCHES} stretches, {STORMS} storms {' '.join(options)}: {time.monotonic() - start:.2f} s")
    assert (result.returncode, result.stderr) == (1, ""), result.stderr
    return result.stdout


write("profiles.csv", "stretch,distance_m,elevation_m",
      (row for i in range(STRETCHES) for row in profile(i)))
write("erosion.csv", "stretch,zone,toe_m,coefficient,loss_share",
      map(constants, range(STRETCHES)))
write("storms.csv", "storm,zone,hour,level_m,height_m,period_s",
      (row for j in range(STORMS) for row in storm(j)))

runs = collections.defaultdict(list)
for number, row in enumerate(csv.DictReader(io.StringIO(run("--runs")))):
    assert (row["stretch"], row["storm"]) == (f"s{number // STORMS}", f"storm{number % STORMS}"), row
    runs[row["stretch"]].append(row)
    if row["result"] != "unknown":
        removed, deposited, lost = (
            decimal.Decimal(row[name]) for name in ("removed_m3", "deposited_m3", "lost_m3"))
        assert removed == deposited + lost, row

listed = [line.split() for line in run().splitlines()[3:]]
assert sorted(row[1] for row in listed) == sorted(f"s{i}" for i in range(STRETCHES))
assert {row[2] for row in listed} == {"overtopped", "unknown", "safe"}
counts = [int(row[3]) for row in listed]
assert counts == sorted(counts, reverse=True)
for _, name, verdict, overtopped, breached, _, earliest, *_ in listed:
    hours = [int(row["overtopped_hour"]) for row in runs[name] if row["overtopped_hour"]]
    has_hole = int(name[1:]) % 100 == 99
    assert len(runs[name]) == STORMS, name
    assert verdict == ("unknown" if has_hole else "overtopped" if hours else "safe"), name
    assert (int(overtopped), earliest) == (len(hours), str(min(hours, default="-"))), name
    assert int(breached) == sum(row["breached_hour"] != "" for row in runs[name]), name
