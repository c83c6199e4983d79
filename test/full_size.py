#!/usr/bin/env python3
"""Runs the built program, $PROGRAM, on a whole coast, and checks the bulletin against its runs.
It then thins out the files, and checks --estimate against estimates that are written into them.
Last, it checks one zone's own answer against the whole coast's.

The arguments, if any, are the numbers of stretches and storms: 800 1000 is the load that
README.md times. It writes in the working folder.
"""
import collections
import csv
import decimal
import io
import itertools
import math
import os
import re
import subprocess
import sys
import time

sys.dont_write_bytecode = True
from load import HOURS, ZONES, write, write_files

STRETCHES, STORMS = map(int, sys.argv[1:] or (500, 100))
CLOSE = "close to failing"


def run(*options, files=""):
    start = time.monotonic()
    command = [os.environ["PROGRAM"], f"{files}profiles.csv", "erosion.csv", f"{files}storms.csv", *options]
    result = subprocess.run(command, capture_output=True, text=True, timeout=300)
    print(f"{STRETCHES} stretches, {STORMS} storms {' '.join([files, *options])}: {time.monotonic() - start:.2f} s")
    assert (result.returncode, result.stderr) == (1, ""), result.stderr
    return result.stdout


write_files(STRETCHES, STORMS)

runs = collections.defaultdict(list)
for number, row in enumerate(csv.DictReader(io.StringIO(run("--runs")))):
    assert (row["stretch"], row["storm"]) == (f"s{number // STORMS}", f"storm{number % STORMS}"), row
    runs[row["stretch"]].append(row)
    if row["result"] != "unknown":
        removed, deposited, lost = (
            decimal.Decimal(row[name]) for name in ("removed_m3", "deposited_m3", "lost_m3"))
        assert removed == deposited + lost, row

listed = [line.split() for line in run().splitlines()[3:]]
assert sorted(row[1] for row in listed) == sorted(f"s{i}" for i in range(STRETCHES))
assert {row[2] for row in listed} == {"overtopped", "unknown", "provisional", "safe"}
counts = [int(row[3]) for row in listed]
assert counts == sorted(counts, reverse=True)
for _, name, verdict, overtopped, breached, _, earliest, *rest in listed:
    hours = [int(row["overtopped_hour"]) for row in runs[name] if row["overtopped_hour"]]
    has_hole = int(name[1:]) % 100 == 99
    assert len(runs[name]) == STORMS, name
    is_close = any(row["problem"] == CLOSE for row in runs[name])
    held = "provisional" if is_close else "safe"
    assert verdict == ("unknown" if has_hole else "overtopped" if hours else held), name
    assert " ".join(rest).endswith(CLOSE) == (verdict == "provisional"), name
    assert (int(overtopped), earliest) == (len(hours), str(min(hours, default="-"))), name
    assert int(breached) == sum(row["breached_hour"] != "" for row in runs[name]), name


def thin_out(name, thin, fill):
    """Writes a file's rows with some left out, and again with exact estimates in their place."""
    with open(name) as file:
        header = file.readline().strip()
        rows = list(thin(csv.reader(file)))
    write("thin_" + name, header, rows)
    write("written_" + name, header, fill(rows))


def short_surveys(rows):
    """Two in three start 40 m or 4 m off the shore."""
    return (row for row in rows if int(row[1]) >= [-math.inf, -40, -4][int(row[0][1:]) % 3])


def extended(rows):
    for name, points in itertools.groupby(rows, lambda row: row[0]):
        points = list(points)
        x, z = map(decimal.Decimal, points[0][1:])
        assert z <= 0, name
        if z > -6:
            yield name, x - 30 * (z + 20), -20
        yield from points


def sparse_forecasts(rows):
    """Zone 0 is left whole. The others have levels every 3 hours, and waves every 6."""
    for name, zone, hour, level, *waves in rows:
        if zone == "z0" or int(hour) % 6 == 0 or int(hour) == HOURS - 1:
            yield name, zone, hour, level, *waves
        elif int(hour) % 3 == 0:
            yield name, zone, hour, level, "", ""


def filled(rows):
    for series, hours in itertools.groupby(rows, lambda row: row[:2]):
        hours, columns = list(hours), []
        for column in (3, 4, 5):
            known = [(int(row[2]), decimal.Decimal(row[column])) for row in hours if row[column]]
            columns.append([float(a + (b - a) * (hour - start) / (end - start))
                            for (start, a), (end, b) in zip(known, known[1:])
                            for hour in range(start, end)] + [known[-1][1]])
        yield from ((*series, hour, *numbers) for hour, numbers in enumerate(zip(*columns)))


def estimated(name):
    i = int(name[1:])
    kinds = ["bed"] * (i % 3 > 0) + ["forecast"] * (i * ZONES // STRETCHES > 0)
    return "" if i % 100 == 99 else " and ".join(kinds)


thin_out("profiles.csv", short_surveys, extended)
thin_out("storms.csv", sparse_forecasts, filled)

# A hole's note has its line, which is another in each file.
found, written = (re.sub(r"line \d+", "line", text).splitlines()[1:] for text in (
    run("--runs", "--estimate", files="thin_"), run("--runs", files="written_")))
assert len(found) == len(written)
for row, given in zip(found, written):
    words = estimated(row.split(",")[0])
    assert row == f"{given.replace(',held,', ',provisional,') if words else given},{words}", row

found, written = (
    {row[1]: row[2:] for row in map(str.split, re.sub(r"line \d+", "line", text).splitlines()[3:])}
    for text in (run("--estimate", files="thin_"), run(files="written_")))
assert {row[0] for row in found.values()} == {"overtopped", "unknown", "provisional", "safe"}
for name, (verdict, *rest) in written.items():
    if words := estimated(name):
        rest = (" ".join(rest).replace(CLOSE, CLOSE + ";") + f" estimated: {words}").split()
        verdict = verdict.replace("safe", "provisional")
    assert found[name] == [verdict, *rest], name

# The last zone's own answer is its part of the whole coast's.
zone = f"z{ZONES - 1}"
own = {f"s{i}" for i in range(STRETCHES) if i * ZONES // STRETCHES == ZONES - 1}
for files, options in (("", []), ("thin_", ["--estimate"])):
    header, *rows = run("--runs", *options, files=files).splitlines()
    expected = [header] + [row for row in rows if row.split(",")[0] in own]
    assert run("--runs", "--zone", zone, *options, files=files).splitlines() == expected

    rows = [row[1:] for row in map(str.split, run(*options, files=files).splitlines()[3:]) if row[1] in own]
    first, _, _, *found = run("--zone", zone, *options, files=files).splitlines()
    assert first.startswith(f"{len(own):,} stretches of zone {zone} in {STORMS:,} storms: "), first
    assert list(map(str.split, found)) == [[str(rank), *row] for rank, row in enumerate(rows, 1)]
