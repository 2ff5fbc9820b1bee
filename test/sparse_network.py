#!/usr/bin/env python3
"""Relocates events that have few picks, by tables with gaps. Some of them can't reach their true
locations, and events.csv has to warn of every one."""
import math
from runs import DAMAGED, run
from survey import NOISE, Survey, read_catalog, read_csv, sum_of_squares, timed

gaps = {(phase, distance): "nan" for phase in "PS" for distance in range(10, 200, 30)}
survey = Survey(5_000, malformed_rows=gaps, stations_per_event=5)
run("out", exits=DAMAGED)

# A location that has really settled fits about as well as the picks' noise allows.
revised = read_catalog("out/catalog.txt")
settled = [row["event"] for row in read_csv("out/events.csv") if not row["reason"]]
stopped_short = []
for event in settled:
    residuals = survey.residuals(*revised[event])
    if math.sqrt(sum_of_squares(residuals) / len(timed(residuals))) > 3 * NOISE:
        stopped_short.append(event)
assert not stopped_short, f"{len(stopped_short)} events fit badly with no warning, such as {stopped_short[0]}"

# A warning would be no use if most events had one.
assert len(settled) > 3_500, len(settled)
