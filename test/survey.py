"""A made-up survey for the scripts, and a plain model of its residuals that shares no code with
the program."""
import bisect
import csv
import math
import os
import random
from datetime import datetime, timedelta, timezone

DISTANCES = list(range(0, 201, 2))
DEPTHS = list(range(0, 41, 2))
EPOCH = datetime(2026, 1, 1, tzinfo=timezone.utc)
NOISE = 0.05  # seconds, in each pick

# The reasons that a pick has no residual.
OUTSIDE = "it's outside the table's grid"
CRASH = "the library crashes on this part of the table"
IMPOSSIBLE = "the library gives an impossible time for this part of the table"


def ray_time(phase, distance, depth):
    """The first arrival through rock whose speed grows steadily with depth."""
    speed, gradient = (5.2, 0.05) if phase == "P" else (3.0, 0.03)
    stretch = gradient**2 * (distance**2 + depth**2) / (2 * speed * (speed + gradient * depth))
    return math.acosh(1 + stretch) / gradient


def distance_between(a, b):
    north, east = math.radians(b[0] - a[0]), math.radians(b[1] - a[1])
    widths = math.cos(math.radians(a[0])) * math.cos(math.radians(b[0]))
    return 2 * 6371 * math.asin(math.sqrt(math.sin(north / 2) ** 2 + widths * math.sin(east / 2) ** 2))


def timed(residuals):
    """The positions of those that are numbers, and not reasons."""
    return {at for at, residual in enumerate(residuals) if isinstance(residual, float)}


def sum_of_squares(residuals, positions=None):
    """Sums over these positions, or else over every residual that's a number."""
    return sum(residuals[at] ** 2 for at in (timed(residuals) if positions is None else positions))


def timestamp(seconds):
    return (EPOCH + timedelta(seconds=seconds)).strftime("%Y-%m-%dT%H:%M:%S.%fZ")


def write(path, lines):
    with open(path, "w") as file:
        file.writelines(line + "\n" for line in lines)


def read_csv(path):
    with open(path, newline="") as file:
        return list(csv.DictReader(file))


def read_catalog(path):
    """Maps each ID to ((latitude, longitude, depth, origin), picks)."""
    events = {}
    with open(path) as file:
        for kind, *words in map(str.split, file):
            if kind == "event":
                picks = []
                events[words[0]] = ((*map(float, words[2:5]), parse_time(words[1])), picks)
            else:
                picks.append((words[0], words[1], parse_time(words[2])))
    return events


def parse_time(text):
    return datetime.fromisoformat(text.replace("Z", "+00:00"))


class Survey:
    """Writes catalog.txt, stations.txt and tables/ in the working folder."""

    def __init__(self, event_count, malformed_rows, negative_times=(), stations_per_event=12, crust=ray_time,
                 depths=DEPTHS, decimals=4):
        """`malformed_rows` maps (phase, distance) to the text that replaces that row, and
        `negative_times` lists the (phase, distance, depth) of nodes whose sign is wrong. `crust`
        gives the travel time for a phase, a distance and a depth, which is rounded to `decimals`."""
        rng = random.Random(1)
        self.malformed_rows, self.depths = malformed_rows, depths
        self.rows = {
            phase: [[round(crust(phase, x, z), decimals) for z in self.depths] for x in DISTANCES]
            for phase in "PS"
        }
        for phase, x, z in negative_times:
            self.rows[phase][DISTANCES.index(x)][self.depths.index(z)] *= -1
        os.makedirs("tables")
        for phase, rows in self.rows.items():
            axes = [" ".join(map(str, axis)) for axis in (["distances"] + DISTANCES, ["depths"] + self.depths)]
            write(f"tables/{phase}.tt", axes + [
                malformed_rows.get((phase, x), " ".join(map(str, row))) for x, row in zip(DISTANCES, rows)
            ])

        self.stations = {
            f"S{n}": (rng.uniform(34.1, 35.9), rng.uniform(-118.1, -115.9)) for n in range(40)
        }
        write("stations.txt", (f"{code} {at[0]} {at[1]}" for code, at in self.stations.items()))

        self.truth, lines = {}, []
        for n in range(event_count):
            true = self.truth[f"e{n}"] = (rng.uniform(34.4, 35.6), rng.uniform(-117.7, -116.3), rng.uniform(1, 30))
            origin = n * 600
            latitude, longitude = true[0] + rng.gauss(0, 0.04), true[1] + rng.gauss(0, 0.04)
            lines.append(f"event e{n} {timestamp(origin + rng.gauss(0, 1))} {latitude:.4f} {longitude:.4f} {rng.uniform(0, 40):.1f}")
            for code in rng.sample(sorted(self.stations), stations_per_event):
                for phase in "PS":
                    travel = crust(phase, distance_between(true, self.stations[code]), true[2])
                    lines.append(f"pick {code} {phase} {timestamp(origin + travel + rng.gauss(0, NOISE))}")
        write("catalog.txt", lines)

    def residual(self, hypocenter, pick):
        """In seconds, or else the reason that there's none."""
        station, phase, arrival = pick
        x, z = distance_between(hypocenter, self.stations[station]), hypocenter[2]
        if not (DISTANCES[0] <= x <= DISTANCES[-1] and self.depths[0] <= z <= self.depths[-1]):
            return OUTSIDE
        i = min(bisect.bisect_right(DISTANCES, x), len(DISTANCES) - 1) - 1
        j = min(bisect.bisect_right(self.depths, z), len(self.depths) - 1) - 1
        if any((phase, node) in self.malformed_rows for node in DISTANCES[i:i + 2]):
            return CRASH
        u = (x - DISTANCES[i]) / (DISTANCES[i + 1] - DISTANCES[i])
        v = (z - self.depths[j]) / (self.depths[j + 1] - self.depths[j])
        near, far = self.rows[phase][i], self.rows[phase][i + 1]
        if min(near[j:j + 2] + far[j:j + 2]) < 0:
            return IMPOSSIBLE
        travel = (1 - u) * ((1 - v) * near[j] + v * near[j + 1]) + u * ((1 - v) * far[j] + v * far[j + 1])
        return (arrival - hypocenter[3]).total_seconds() - travel

    def residuals(self, hypocenter, picks):
        return [self.residual(hypocenter, pick) for pick in picks]
