#!/usr/bin/env python3
"""Kills the library's process in the middle of a run, with and without changing its tables."""
import os
import signal
from library import find_library, skip_without_proc
from runs import expect_refusal, expect_same_files, finish, run, start
from survey import Survey

skip_without_proc()


def is_busy(pid):
    """Loading takes far less than 50 ms, so by then it's interpolating."""
    with open(f"/proc/{pid}/stat") as file:
        ticks = sum(map(int, file.read().rpartition(")")[2].split()[11:13]))
    return ticks >= 0.05 * os.sysconf("SC_CLK_TCK")


def busy_library(process, killed=()):
    library = find_library(process, is_busy, killed)
    assert library, "the run ended before its library could be killed"
    return library


Survey(10_000, malformed_rows={})
summary = run("undisturbed")

# The results, which include each event's number of iterations, are the same to the byte.
process, killed = start("disturbed"), []
for _ in range(3):
    killed.append(busy_library(process, killed))
    os.kill(killed[-1], signal.SIGKILL)
assert finish(process) == summary
expect_same_files("undisturbed", "disturbed")


def expect_stop(out, change_tables, message):
    process = start(out)
    library = busy_library(process)
    change_tables()
    os.kill(library, signal.SIGKILL)
    expect_refusal(process, out, message)


def change_one_time():
    with open("tables/S.tt", "r+") as file:
        text = file.read()
        file.seek(0)
        file.write(text.replace("\n0.0 ", "\n0.1 "))


expect_stop("changed", change_one_time, "the tables changed during the run")
expect_stop("emptied", lambda: os.truncate("tables/S.tt", 0), "the library crashed, and couldn't load the tables again")
