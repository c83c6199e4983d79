"""Generates the coast and the storms that the scripts run."""
import math
import random

HOURS = 72
ZONES = 4


def write(name, header, rows):
    with open(name, "w") as file:
        file.write(header + "\n")
        file.writelines(",".join(map(str, row)) + "\n" for row in rows)


def profile(rng, i, toe):
    """A barred beach and a dune, with a noisy point every 2 m. One stretch in 100 has a hole."""
    steepness, width = rng.uniform(0.08, 0.2), rng.uniform(25, 80)
    height, dune_width = rng.uniform(1, 9), rng.uniform(20, 70)
    bar, bar_at, bar_width = rng.uniform(0.5, 1.8), rng.uniform(120, 350), rng.uniform(25, 60)
    for x in range(-rng.randrange(840, 1840, 2), 160, 2):
        if x < 0:
            z = -steepness * (-x) ** (2 / 3) + bar * math.exp(-(((x + bar_at) / bar_width) ** 2))
        elif x < width:
            z = toe * x / width
        else:
            z = toe + height * math.sin(min((x - width) / dune_width, 1.05) * math.pi)
        yield f"s{i}", x, "" if i % 100 == 99 and x == 60 else f"{z + rng.gauss(0, 0.03):.2f}"


def constants(rng, i, toe, zone):
    coefficient, loss_share = rng.uniform(0.0005, 0.0025), rng.uniform(0.05, 0.5)
    return f"s{i}", f"z{zone}", toe, f"{coefficient:.5f}", f"{loss_share:.2f}"


def storm(rng, j):
    """The mildest storms never reach a dune, and the most severe breach many."""
    severity = rng.random()
    surge = 0.1 + 2.9 * severity * rng.uniform(0.7, 1.1)
    waves = 0.5 + 7 * severity * rng.uniform(0.7, 1.1)
    peak, length = rng.uniform(24, 48), rng.uniform(8, 16)
    phase, tide, calm_period = rng.uniform(0, 6.28), rng.uniform(0.3, 0.8), rng.uniform(6.5, 9)
    for zone in range(ZONES):
        exposure = rng.uniform(0.7, 1)
        for hour in range(HOURS):
            strength = math.exp(-(((hour - peak - zone) / length) ** 2)) * exposure
            level = surge * strength + tide * math.sin(phase + 0.2 * zone + hour * math.tau / 12.42)
            height, period = 0.8 + waves * strength, calm_period + (1 + 5 * severity) * strength
            yield f"storm{j}", f"z{zone}", hour, f"{level:.2f}", f"{height:.2f}", f"{period:.1f}"


def write_files(stretches, storms):
    """Writes profiles.csv, erosion.csv and storms.csv in the working folder."""
    rng = random.Random(1)
    toes = [round(rng.uniform(2.2, 3.6), 2) for _ in range(stretches)]
    write("profiles.csv", "stretch,distance_m,elevation_m",
          (row for i, toe in enumerate(toes) for row in profile(rng, i, toe)))
    write("erosion.csv", "stretch,zone,toe_m,coefficient,loss_share",
          (constants(rng, i, toe, i * ZONES // stretches) for i, toe in enumerate(toes)))
    write("storms.csv", "storm,zone,hour,level_m,height_m,period_s",
          (row for j in range(storms) for row in storm(rng, j)))
