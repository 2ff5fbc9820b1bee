#!/usr/bin/env python3
"""Kills the library's process during its first load of a table of 2,000 by 2,000 times."""
import os
import signal
from library import find_library, skip_without_proc
from runs import expect_refusal, expect_same_files, finish, run, start
from survey import Survey, write

skip_without_proc()

Survey(20, malformed_rows={})
nodes = " ".join(map(str, range(2000)))
write("tables/PKP.tt", [f"distances {nodes}", f"depths {nodes}"] + ["12.345 " * 2000] * 2000)
summary = run("undisturbed")


def is_reading(pid):
    return any(os.readlink(f"/proc/{pid}/fd/{fd}").endswith("/PKP.tt") for fd in os.listdir(f"/proc/{pid}/fd"))


process = start("killed_once")
os.kill(find_library(process, is_reading), signal.SIGKILL)
assert finish(process) == summary
expect_same_files("undisturbed", "killed_once")

process, killed = start("always_killed"), []
while library := find_library(process, is_reading, killed):
    killed.append(library)
    os.kill(library, signal.SIGKILL)
    assert len(killed) < 10, "it never gives up"
expect_refusal(process, "always_killed", "the library keeps crashing as it loads the tables")
