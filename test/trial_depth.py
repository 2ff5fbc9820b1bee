#!/usr/bin/env python3
"""Lists ten thousand events at a depth of 0 in a layered crust, and checks --trial-depth against a
plain model of the rules. For each search, the model runs the program without the option, on a
catalog that lists the event where that search should begin."""
import math
from operator import le, lt
from runs import DAMAGED, run
from survey import OUTSIDE, Survey, distance_between, read_catalog, read_csv, sum_of_squares, timed, write

TRIAL = 10
LAYER = 5  # km of slow rock


def layered_time(phase, distance, depth):
    """The first arrival through a slow layer that lies on fast rock."""
    slow, fast = (5.0, 6.3) if phase == "P" else (2.9, 3.65)
    if depth <= LAYER:
        legs, angle = 2 * LAYER - depth, math.asin(slow / fast)
        head_wave = distance / fast + legs * math.cos(angle) / slow
        direct = math.hypot(distance, depth) / slow
        return min(direct, head_wave) if distance >= legs * math.tan(angle) else direct

    # The ray covers `x` km in the layer, by Snell's law.
    low, high = 0, min(distance, 2 * LAYER)
    for _ in range(12):
        x = (low + high) / 2
        upper, lower = math.hypot(x, LAYER), math.hypot(distance - x, depth - LAYER)
        low, high = (x, high) if x / upper / slow < (distance - x) / lower / fast else (low, x)
    return upper / slow + lower / fast


# An S pick from 88 to 92 km away has no time at the trial depth.
survey = Survey(10_000, malformed_rows={("P", 30): "5.7 5.8"}, negative_times=[("S", 90, TRIAL)], crust=layered_time)
with open("catalog.txt") as file:
    lines = [line.split() for line in file]


def relocate(depths, out, *options):
    """Lists each event at its depth, and maps its ID to its hypocenter and its row in events.csv."""
    write("catalog.txt", (" ".join(words[:5] + [str(depths[words[1]])] if words[0] == "event" else words) for words in lines))
    run(out, *options, exits=DAMAGED)
    ends = read_catalog(f"{out}/catalog.txt")
    return {row["event"]: (ends[row["event"]][0], row) for row in read_csv(f"{out}/events.csv")}


def sums_are(order, after, before):
    """Compares the sums of squares over the picks that both have, and over all that each has."""
    shared = timed(before) & timed(after)
    return (order(sum_of_squares(after, shared), sum_of_squares(before, shared))
            and order(sum_of_squares(after), sum_of_squares(before)))


# One event in ten already has a depth, which may be the trial depth.
depths = {event: round(true[2]) if n % 10 == 0 else 0 for n, (event, true) in enumerate(survey.truth.items())}
plain = relocate(depths, "plain")
results = relocate(depths, "out", "--trial-depth", str(TRIAL))
listed = read_catalog("catalog.txt")
twins = relocate(dict.fromkeys(depths, TRIAL), "twin")

already_there, held_at_start, from_trial, improved = [], [], [], []
for event, (hypocenter, picks) in listed.items():
    before, at_trial = (survey.residuals(at, picks) for at in (hypocenter, (*hypocenter[:2], TRIAL, hypocenter[3])))
    end, row = results[event]
    after = survey.residuals(end, picks)
    plain_end, plain_row = plain[event]
    without = survey.residuals(plain_end, picks)
    assert sums_are(le, after, before) and sums_are(le, after, without), event
    assert abs(float(row["ssr_before"]) - sum_of_squares(before, timed(before) & timed(after))) < 1e-6, event
    assert abs(float(row["moved_km"]) - math.hypot(distance_between(hypocenter, end), end[2] - hypocenter[2])) < 1e-3, event

    if hypocenter[2] == TRIAL:
        already_there.append(event)
        assert results[event] == plain[event], event
    elif not timed(before) <= timed(at_trial):
        held_at_start.append(event)
        outside = int(plain_row["outside_queries"]) + at_trial.count(OUTSIDE)
        assert (end, row) == (plain_end, plain_row | {"outside_queries": str(outside)}), event
    else:
        from_trial.append(event)
        twin_end, twin_row = twins[event]
        assert twin_row["status"] == "relocated", event
        at_twin = survey.residuals(twin_end, picks)
        stands = sums_are(le, at_twin, before) and sums_are(lt, at_twin, without)
        improved += [event] * stands
        expected_end, expected_row = (twins if stands else plain)[event]
        assert end == expected_end, event
        assert all(row[name] == expected_row[name] for name in ("status", "reason", "iterations")), event
        assert int(row["outside_queries"]) == int(plain_row["outside_queries"]) + int(twin_row["outside_queries"]), event


def far_off(found):
    """How many depths are over 5 km off, among the events that can begin at the trial depth."""
    return sum(abs(found[event][0][2] - survey.truth[event][2]) > 5 for event in from_trial)


print(f"of {len(from_trial)} depths, {far_off(plain)} are far off, and {far_off(results)} with a trial depth")
assert min(map(len, (already_there, held_at_start, improved, set(from_trial) - set(improved)))) >= 10, "the survey is too easy"
assert far_off(plain) > 2_500 and far_off(results) < 100
