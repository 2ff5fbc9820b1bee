#!/usr/bin/env python3
"""Kills the library's process in the middle of a run, with and without changing its tables."""
import os
import signal
from library import expect_same_files, find_library, skip_without_proc
from survey import Survey, start

skip_without_proc()


def is_busy(pid):
    """Loading takes far less than 50 ms, so by then it's interpolating."""
    with open(f"/proc/{pid}/stat") as file:
        ticks = sum(map(int, file.read().rpartition(")")[2].split()[11:13]))
    return ticks >= 0.05 * os.sysconf("SC_CLK_TCK")


def busy_library(run, killed=()):
    library = find_library(run, is_busy, killed)
    assert library, "the run ended before its library could be killed"
    return library


Survey(10_000, malformed_rows={})
undisturbed = start("undisturbed")
summary = undisturbed.communicate()[0]
assert undisturbed.returncode == 0

# The results, which include each event's number of iterations, are the same to the byte.
run, killed = start("disturbed"), []
for _ in range(3):
    killed.append(busy_library(run, killed))
    os.kill(killed[-1], signal.SIGKILL)
assert run.communicate()[0] == summary and run.returncode == 0
expect_same_files("undisturbed", "disturbed")


def expect_stop(out, change_tables, message):
    run = start(out)
    library = busy_library(run)
    change_tables()
    os.kill(library, signal.SIGKILL)
    assert run.communicate()[0] == "" and run.returncode == 2, run.returncode
    with open(f"{out}.log") as log:
        assert log.read().endswith(f"relocate: tables: {message}\n")
    assert not os.path.exists(out)


def change_one_time():
    with open("tables/S.tt", "r+") as file:
        text = file.read()
        file.seek(0)
        file.write(text.replace("\n0.0 ", "\n0.1 "))


expect_stop("changed", change_one_time, "the tables changed during the run")
expect_stop("emptied", lambda: os.truncate("tables/S.tt", 0), "the library crashed, and couldn't load the tables again")
