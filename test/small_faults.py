#!/usr/bin/env python3
"""Relocates one event with exact picks, by small tables that each have one fault."""
import math
import os
from runs import DAMAGED, expect_refusal, run, start
from survey import distance_between, read_catalog, write

DISTANCES, DEPTHS = [0, 10, 20, 30, 40, 60, 80, 100], [0, 5, 10, 20, 40]
TRUTH = (35.70, -117.55, 8)

# Each has its latitude and longitude, and the seconds past the hour of its P and S picks.
STATIONS = {
    "RIDG": ("35.62 -117.67", "02.743", "04.703"),
    "COSO": ("36.02 -117.81", "07.239", "12.409"),
    "TRON": ("35.77 -117.37", "03.323", "05.696"),
    "JAWB": ("35.31 -118.08", "10.869", "18.633"),
    "GARL": ("35.39 -117.45", "06.104", "10.463"),
}
write("stations.txt", (f"{code} {place}" for code, (place, _, _) in STATIONS.items()))
write("catalog.txt", ["event ev1 2026-01-01T01:00:00.800Z 35.73 -117.51 12 M2.1"] + [
    f"pick {code} {phase} 2026-01-01T01:00:{seconds}Z"
    for code, (_, *arrivals) in STATIONS.items() for phase, seconds in zip("PS", arrivals)
])
os.mkdir("tables")


def write_tables(faults, missing_row=None):
    """`faults` maps a (phase, distance, depth) to the text that replaces its time."""
    for phase, speed in ("P", 6), ("S", 3.5):
        write(f"tables/{phase}.tt", [" ".join(map(str, axis)) for axis in (["distances"] + DISTANCES, ["depths"] + DEPTHS)] + [
            " ".join(faults.get((phase, x, z), f"{math.hypot(x, z) / speed:.3f}") for z in DEPTHS)
            for x in DISTANCES if (phase, x) != missing_row
        ])


def expect_true_location(out, damage, skipped):
    assert run(out, exits=DAMAGED) == f"{damage}\n1 event: 1 relocated, 0 kept, {skipped} skipped\n"
    assert len(os.listdir(out)) == 5
    end, _ = read_catalog(f"{out}/catalog.txt")["ev1"]
    assert math.hypot(distance_between(end, TRUTH), end[2] - TRUTH[2]) < 0.01, end


write_tables({("P", 80, 10): "*****"})
expect_true_location("malformed", "the library crashes on P from 60 to 80 km", "1 pick")

write_tables({("S", 10, 20): "-1"})
expect_true_location("negative", "the library gives impossible times for S from 10 to 20 km, at depths of 10 to 20 km", "2 picks")

write_tables({}, missing_row=("S", 100))
expect_refusal(start("short"), "short", "S.tt: there are fewer rows than distances")
