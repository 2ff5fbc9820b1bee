"""Checks a run's reports on stations and skipped picks against the plain model in survey.py."""
import math
import statistics
from collections import defaultdict
from survey import read_csv, sum_of_squares


def check_stations(survey, out, picks):
    """`picks` has each pick's station, its status, and its residuals before and after."""
    pairs = defaultdict(list)
    for station, status, pair in picks:
        pairs[station, status].append(pair)

    rows = read_csv(f"{out}/stations.csv")
    assert [row["station"] for row in rows] == list(survey.stations)
    for row in rows:
        for column, status in ("picks", "used"), ("skipped", "skipped"), ("rejected", "rejected"):
            assert int(row[column]) == len(pairs[row["station"], status]), row
        for when, residuals in zip(("before", "after"), zip(*pairs[row["station"], "used"])):
            rms = math.sqrt(sum_of_squares(residuals) / len(residuals))
            assert abs(float(row[f"mean_{when}"]) - statistics.fmean(residuals)) < 1e-4, row
            assert abs(float(row[f"rms_{when}"]) - rms) < 1e-4, row


def gaps_of(event, picks, residuals_by_location):
    """An event's rows for `check_skipped_picks`, from its residuals at "start" and, if it moved, at
    "revised"."""
    return [
        (event, *pick[:2], location, why)
        for location, residuals in residuals_by_location.items()
        for pick, why in zip(picks, residuals) if isinstance(why, str)
    ]


def check_skipped_picks(out, gaps):
    columns = ("event", "station", "phase", "location", "reason")
    assert gaps == [tuple(row[name] for name in columns) for row in read_csv(f"{out}/skipped_picks.csv")]
