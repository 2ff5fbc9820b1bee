#!/usr/bin/env python3
"""Spoils 3% of ten thousand events' picks, and checks --max-residual against a plain model of the
rules. For each relocation, the model runs the program without the option, on a catalog that lacks
the rejected picks."""
import math
import random
import statistics
from collections import Counter
from datetime import timedelta
from reports import check_skipped_picks, check_stations, gaps_of
from runs import CLEAN, DAMAGED, run
from survey import OUTSIDE, Survey, distance_between, read_catalog, read_csv, write

LIMIT = 0.3
WORSE = "the new location would have a larger sum of squared residuals"
survey = Survey(10_000, malformed_rows={("P", 30): "5.7 5.8"}, negative_times=[("S", 90, 10)])
with open("catalog.txt") as file:
    event_lines = {line.split()[1]: line.strip() for line in file if line.startswith("event")}

# One event in ten has few picks, and a third of those are wrong, so that rejecting has to stop.
rng = random.Random(2)
listed, picks, vouched = {}, {}, set()
for n, (event, (hypocenter, clean)) in enumerate(read_catalog("catalog.txt").items()):
    listed[event], picks[event] = hypocenter, []
    is_sparse = n % 10 == 0
    for at, (station, phase, arrival) in enumerate(rng.choices(clean, k=rng.randint(3, 14)) if is_sparse else clean):
        error = rng.choice([-1, 1]) * rng.uniform(1, 5) if rng.random() < (1 / 3 if is_sparse else 0.03) else 0
        picks[event].append((station, phase, arrival + timedelta(seconds=error + rng.gauss(0, 0.001))))
        if rng.random() < 0.01:
            vouched.add((event, at))
pick_lines = {
    event: [f"pick {s} {p} {t:%Y-%m-%dT%H:%M:%S.%fZ}" + " keep" * ((event, at) in vouched) for at, (s, p, t) in enumerate(own)]
    for event, own in picks.items()
}


def residuals_at(hypocenter, event):
    """Maps the position of each pick that has a time to its residual."""
    found = survey.residuals(hypocenter, picks[event])
    return {at: residual for at, residual in enumerate(found) if isinstance(residual, float)}


class Relocation:
    def __init__(self, event, rejected, hypocenter, row):
        self.event, self.rejected, self.hypocenter, self.row = event, rejected, hypocenter, row
        self.residuals = residuals_at(hypocenter, event)
        self.sizes = {at: abs(residual) for at, residual in self.residuals.items() if at not in rejected}
        self.evidence = self.sizes

    def rms(self):
        return math.sqrt(statistics.fmean(size**2 for size in self.sizes.values()))

    def can_go(self, at):
        others = [picks[self.event][other] for other in before[self.event] if other != at and other not in self.rejected]
        return ((self.event, at) not in vouched and len({(survey.stations[pick[0]], pick[1]) for pick in others}) >= 5
                and len({survey.stations[pick[0]] for pick in others}) >= 3 and len(others) > len(before[self.event]) / 2)

    def to_try(self):
        if not any(size > LIMIT and self.can_go(at) for at, size in self.evidence.items()):
            return []
        return sorted(filter(self.can_go, self.evidence), key=lambda at: (-self.evidence[at], at))[:3]


def run_jobs(jobs, out, late=timedelta()):
    """Each job is an event, and the positions of the picks to leave out."""
    lines = []
    for n, (event, rejected) in enumerate(jobs):
        origin = f"{listed[event][3] + late:%Y-%m-%dT%H:%M:%S.%fZ}"
        lines.append(" ".join(["event", f"job{n}", origin, *event_lines[event].split()[3:]]))
        lines += [line for at, line in enumerate(pick_lines[event]) if at not in rejected]
    write("catalog.txt", lines)
    run(out, exits=CLEAN | DAMAGED)
    ends = read_catalog(f"{out}/catalog.txt").values()
    return [Relocation(*job, end[0], row) for job, end, row in zip(jobs, ends, read_csv(f"{out}/events.csv"))]


def relocate(jobs, out):
    found = run_jobs(jobs, out)

    # No report gives a location that would fit worse. A start that's an hour late is sure to be
    # beaten, and leads there too, though now and then by other moves.
    kept = [result for result in found if result.row["reason"].startswith(WORSE)]
    twins = run_jobs([(result.event, result.rejected) for result in kept], f"{out}_late", timedelta(hours=1))
    for result, twin in zip(kept, twins, strict=True):
        assert twin.row["status"] == "relocated", result.event
        result.evidence = twin.sizes
    return found


before = {event: residuals_at(listed[event], event) for event in picks}
results = {first.event: first for first in relocate([(event, []) for event in picks], "round_0")}
outside = Counter({event: int(result.row["outside_queries"]) for event, result in results.items()})
unscreened = dict(results)
latest, rounds = list(results.values()), 0
while jobs := [(result.event, result.rejected + [at]) for result in latest for at in result.to_try()]:
    rounds += 1
    tried = {}
    for attempt in relocate(jobs, f"round_{rounds}"):
        tried.setdefault(attempt.event, []).append(attempt)
        outside[attempt.event] += int(attempt.row["outside_queries"])
    latest = [min(attempts, key=lambda attempt: (attempt.rms(), attempt.rejected[-1])) for attempts in tried.values()]
    results.update((result.event, result) for result in latest)

lines = [line for event in picks for line in [event_lines[event]] + pick_lines[event]]
write("catalog.txt", lines)
summary = run("out", "--max-residual", str(LIMIT), exits=DAMAGED).splitlines()[-1]
with open("out/catalog.txt") as file:
    assert [line.strip() for line in file if line.startswith("pick")] == [line for line in lines if line.startswith("pick")]

revised, pick_rows = read_catalog("out/catalog.txt"), iter(read_csv("out/picks.csv"))
judged_picks, gaps, warned = [], [], 0
for row, (event, result) in zip(read_csv("out/events.csv"), results.items(), strict=True):
    assert revised[event][0] == result.hypocenter, event
    locations = {"start": survey.residuals(listed[event], picks[event])}
    if row["status"] == "relocated":
        locations["revised"] = survey.residuals(result.hypocenter, picks[event])
        outside[event] += sum(locations["revised"][at] == OUTSIDE for at in result.rejected)
    gaps += gaps_of(event, picks[event], locations)

    is_over = any(size > LIMIT for size in result.sizes.values())
    warned += is_over
    reason = "; ".join(filter(None, [result.row["reason"], "it has residuals over the limit" * is_over]))
    changes = {"event": event, "outside_queries": str(outside[event]), "reason": reason, "rejected": str(len(result.rejected))}
    assert row == result.row | changes, (row, result.row, changes)

    for at, pick in enumerate(picks[event]):
        pair = (before[event].get(at), result.residuals.get(at))
        status = "rejected" if at in result.rejected else "skipped" if None in pair else "used"
        judged_picks.append((pick[0], status, pair))
        pick_row = next(pick_rows)
        assert pick_row["status"] == status and lines[int(pick_row["line"]) - 1] == pick_lines[event][at], pick_row
        for cell, residual in zip((pick_row["residual_before"], pick_row["residual_after"]), pair):
            assert cell == "" if residual is None else abs(float(cell) - residual) < 1e-4, pick_row
assert next(pick_rows, None) is None

check_skipped_picks("out", gaps)
check_stations(survey, "out", judged_picks)
counts = Counter(status for _, status, _ in judged_picks)
assert summary.endswith(f" {counts['skipped']:,} picks skipped, {counts['rejected']:,} rejected"), summary


def worst_tenth(found):
    """How many kilometers off a tenth of the epicenters are, among events with all 24 picks."""
    errors = [distance_between(found[event].hypocenter, survey.truth[event]) for event in picks if len(picks[event]) == 24]
    return statistics.quantiles(errors, n=10)[-1]


print(summary, f"in {rounds} rounds, {warned} warned, {worst_tenth(unscreened):.2f} km to {worst_tenth(results):.2f} km")
assert rounds >= 5 and warned >= 100, "the survey is too easy"
assert worst_tenth(unscreened) > 1.5 and worst_tenth(results) < 0.3
