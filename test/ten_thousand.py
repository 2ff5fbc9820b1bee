#!/usr/bin/env python3
"""Relocates ten thousand events by tables that really crash the library, and checks all that's
written against the plain model."""
import math
import statistics
from reports import check_skipped_picks, check_stations, gaps_of
from runs import DAMAGED, log_of, run
from survey import OUTSIDE, Survey, distance_between, read_catalog, read_csv, sum_of_squares

survey = Survey(10_000, malformed_rows={
    ("P", 30): "5.7 5.8",
    ("P", 120): "1 " * 22,
    ("S", 64): "21.0 " * 20 + "*****",
    ("S", 200): "nan " * 21,
}, negative_times=[("S", 90, 10)])
printed = run("out", exits=DAMAGED).splitlines()
crashes = [
    f"the library crashes on {phase} from {near} to {near + 2} km"
    for phase, near in [("P", 28), ("P", 30), ("P", 118), ("P", 120), ("S", 62), ("S", 64), ("S", 198)]
]
impossible = [
    f"the library gives impossible times for S from {near} to {near + 2} km, at depths of {top} to {top + 2} km"
    for near in (88, 90) for top in (8, 10)
]
assert printed[:-1] == crashes[:-1] + impossible + crashes[-1:], printed

# Every crash loads all of the tables again. The batch crashes, and then one query twice by itself.
crash_count = log_of("out").count("The process for src/tables was killed")
assert crash_count == 3, crash_count

old, new = read_catalog("catalog.txt"), read_catalog("out/catalog.txt")
rows = read_csv("out/events.csv")
assert list(old) == list(new) == [row["event"] for row in rows]


def expect_number(cell, value, places):
    if isinstance(value, str):
        assert cell == "", cell
    else:
        assert abs(float(cell) - value) < 0.51 * 10**-places and len(cell.partition(".")[2]) == places, (cell, value)


judged_picks, gaps, errors, line = [], [], [], 0
pick_rows = iter(read_csv("out/picks.csv"))
for row in rows:
    event = row["event"]
    (was, picks), (now, new_picks) = old[event], new[event]
    assert picks == new_picks, event
    before, after = survey.residuals(was, picks), survey.residuals(now, picks)
    assert sum_of_squares(after) <= sum_of_squares(before), event

    shared = []
    line += 1
    for pick, pair in zip(picks, zip(before, after)):
        status = "used" if all(isinstance(residual, float) for residual in pair) else "skipped"
        listed = next(pick_rows)
        line += 1
        columns = ("event", "station", "phase", "line", "status")
        assert [listed[name] for name in columns] == [event, *pick[:2], str(line), status], listed
        expect_number(listed["distance_km"], distance_between(now, survey.stations[pick[0]]), 3)
        expect_number(listed["residual_before"], pair[0], 4)
        expect_number(listed["residual_after"], pair[1], 4)
        judged_picks.append((pick[0], status, pair))
        if status == "used":
            shared.append(pair)
    shared_before, shared_after = map(sum_of_squares, zip(*shared))
    assert shared_after <= shared_before, event
    assert int(row["picks"]) == len(shared), event
    assert abs(float(row["ssr_before"]) - shared_before) < 1e-6, event
    assert abs(float(row["ssr_after"]) - shared_after) < 1e-6, event
    moved = math.hypot(distance_between(was, now), now[2] - was[2])
    assert abs(float(row["moved_km"]) - moved) < 1e-3, event

    locations = {"start": before}
    if row["status"] == "kept":
        assert now == was and row["reason"], event
    else:
        assert row["status"] == "relocated" and now != was and int(row["iterations"]) >= 1, event
        locations["revised"] = after

    # The locations that were tried on the way count too.
    outside = sum(residuals.count(OUTSIDE) for residuals in locations.values())
    assert int(row["outside_queries"]) >= outside, event
    gaps += gaps_of(event, picks, locations)
    errors.append(distance_between(now, survey.truth[event]))

assert next(pick_rows, None) is None
check_skipped_picks("out", gaps)
check_stations(survey, "out", judged_picks)

kept = sum(row["status"] == "kept" for row in rows)
lost = sum(status == "skipped" for _, status, _ in judged_picks)
assert printed[-1] == f"10,000 events: {10_000 - kept:,} relocated, {kept:,} kept, {lost:,} picks skipped", printed[-1]

# The events start about 5 km from where they were, and the picks have 0.05 s of noise.
assert statistics.median(errors) < 0.15 and max(errors) < 2, (statistics.median(errors), max(errors))
assert not any("limit on iterations" in row["reason"] for row in rows)
