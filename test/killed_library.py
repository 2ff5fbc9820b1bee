#!/usr/bin/env python3
"""Kills the library's process in the middle of a run, with and without changing its tables."""
import filecmp
import os
import signal
import sys
import time
from survey import Survey, start

if not os.path.exists(f"/proc/self/task/{os.getpid()}/children"):
    with open(os.environ["SKIP_FILE"], "w") as file:
        file.write("it finds the library's process through Linux's /proc")
    sys.exit(0)


def descendants(pid):
    for task in os.listdir(f"/proc/{pid}/task"):
        with open(f"/proc/{pid}/task/{task}/children") as file:
            for child in map(int, file.read().split()):
                yield child
                yield from descendants(child)


def is_busy_library(pid):
    """Loading takes far less than 50 ms, so by then it's interpolating."""
    with open(f"/proc/{pid}/stat") as file:
        ticks = sum(map(int, file.read().rpartition(")")[2].split()[11:13]))
    return ".foreign/" in os.readlink(f"/proc/{pid}/exe") and ticks >= 0.05 * os.sysconf("SC_CLK_TCK")


def busy_library(run, killed=()):
    while run.poll() is None:
        try:
            for pid in descendants(run.pid):
                if pid not in killed and is_busy_library(pid):
                    return pid
        except OSError:
            pass  # A process ended while it was being looked at.
        time.sleep(0.005)
    raise AssertionError("the run ended before its library could be killed")


Survey(10_000, malformed_rows={})
undisturbed = start("undisturbed")
summary = undisturbed.communicate()[0]
assert undisturbed.returncode == 0

# The results, which include each event's number of iterations, are the same to the byte.
run, killed = start("disturbed"), []
for _ in range(3):
    killed.append(busy_library(run, killed))
    os.kill(killed[-1], signal.SIGKILL)
assert run.communicate()[0] == summary and run.returncode == 0
for name in ["catalog.txt", "events.csv", "stations.csv", "skipped_picks.csv"]:
    assert filecmp.cmp(f"undisturbed/{name}", f"disturbed/{name}", shallow=False), name


def expect_stop(out, change_tables, message):
    run = start(out)
    library = busy_library(run)
    change_tables()
    os.kill(library, signal.SIGKILL)
    assert run.communicate()[0] == "" and run.returncode == 2, run.returncode
    with open(f"{out}.log") as log:
        assert log.read().endswith(f"relocate: tables: {message}\n")
    assert not os.path.exists(out)


def change_one_time():
    with open("tables/S.tt", "r+") as file:
        text = file.read()
        file.seek(0)
        file.write(text.replace("\n0.0 ", "\n0.1 "))


expect_stop("changed", change_one_time, "the tables changed during the run")
expect_stop("emptied", lambda: os.truncate("tables/S.tt", 0), "the library crashed, and couldn't load the tables again")
