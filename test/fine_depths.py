#!/usr/bin/env python3
"""Lists events at a depth of 0 in uniform rock, with exact picks. However the tables' depths are
spaced and their times are rounded, each has to end within 0.2 km of its true depth."""
import itertools
import math
import os
import random
from runs import run
from survey import EPOCH, Survey, distance_between, read_catalog, read_csv, timestamp, write

EVENTS = 100
rng = random.Random(3)


def uniform_time(phase, distance, depth):
    return math.hypot(distance, depth) / (6 if phase == "P" else 3.5)


def check(depths, decimals):
    survey = Survey(0, malformed_rows={}, crust=uniform_time, depths=depths, decimals=decimals)
    lines, true_depths = [], []
    for n in range(EVENTS):
        true = (rng.uniform(34.4, 35.6), rng.uniform(-117.7, -116.3), rng.uniform(8, 20), EPOCH)
        true_depths.append(true[2])
        error = n % 2  # Half of the events are listed at their true epicenter and origin time.
        place = " ".join(f"{degrees + rng.gauss(0, 0.03 * error):.5f}" for degrees in true[:2])
        lines.append(f"event e{n} {timestamp(rng.gauss(0, error))} {place} 0")
        for code in sorted(survey.stations, key=lambda code: distance_between(true, survey.stations[code]))[:6]:
            for phase in "PS":
                lines.append(f"pick {code} {phase} {timestamp(-survey.residual(true, (code, phase, EPOCH)))}")
    write("catalog.txt", lines)

    for out, options in ("plain", []), ("screened", ["--max-residual", "0.2"]):
        run(out, *options)
        ends = read_catalog(f"{out}/catalog.txt").values()
        for row, (end, _), depth in zip(read_csv(f"{out}/events.csv"), ends, true_depths, strict=True):
            assert abs(end[2] - depth) < 0.2, f"{row['event']} is at {end[2]} km, and belongs at {depth:.3f}"
            assert (row["reason"], row["rejected"]) == ("", "0"), row


# Tables that reach above 0 km mirror the depths below it, and 0 needn't be one of their nodes.
grids = {
    f"{spacing}_from_{top}": [round(top + n * spacing, 3) for n in range(round((24 - top) / spacing))]
    for spacing, top in itertools.product([0.05, 0.1, 0.25, 0.5, 1, 1.5], [0, -1, -4.9])
}
grids["2_from_0"] = list(range(0, 25, 2))
grids["uneven"] = [-2, 0, 0.1, 0.2, 0.5, 1, 2, 5, 10, 15, 20, 30]
for (name, depths), decimals in itertools.product(grids.items(), [2, 3, 6]):
    folder = f"{name}_to_{decimals}_decimals"
    print(folder, flush=True)
    os.mkdir(folder)
    os.chdir(folder)
    check(depths, decimals)
    os.chdir("..")
