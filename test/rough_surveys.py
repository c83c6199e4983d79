#!/usr/bin/env python3
"""Times the bulletin of the built program, $PROGRAM, on 800 lidar surveys in 1,000 storms.
Each has a point every 0.5 m, with 10 cm of scatter. It writes in the working folder.
"""
import math
import os
import random
import subprocess
import sys
import time

sys.dont_write_bytecode = True
from load import write, write_files

STRETCHES, STORMS, MOST_SECONDS = 800, 1000, 10


def ground(x):
    if x < 0:
        return -0.1 * (-x) ** (2 / 3)
    return 0.05 * x if x <= 60 else 3 + 5 * math.sin((x - 60) / 50 * math.pi)


write_files(STRETCHES, STORMS)
rng = random.Random(2)
line = [(half / 2, ground(half / 2)) for half in range(-2000, 230)]
write("profiles.csv", "stretch,distance_m,elevation_m",
      ((f"s{i}", x, f"{z + rng.gauss(0, 0.1):.2f}") for i in range(STRETCHES) for x, z in line))

start = time.monotonic()
command = [os.environ["PROGRAM"], "profiles.csv", "erosion.csv", "storms.csv"]
result = subprocess.run(command, capture_output=True, text=True, timeout=MOST_SECONDS)
print(f"{result.stdout.splitlines()[0]}, in {time.monotonic() - start:.2f} s")
assert (result.returncode, result.stderr) == (0, ""), result.stderr
assert len(result.stdout.splitlines()[3:]) == STRETCHES
