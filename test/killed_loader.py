#!/usr/bin/env python3
"""Kills the library's process during its first load of a table of 2,000 by 2,000 times."""
import os
import signal
from library import expect_same_files, find_library, skip_without_proc
from survey import Survey, start, write

skip_without_proc()

Survey(20, malformed_rows={})
nodes = " ".join(map(str, range(2000)))
write("tables/PKP.tt", [f"distances {nodes}", f"depths {nodes}"] + ["12.345 " * 2000] * 2000)
undisturbed = start("undisturbed")
summary = undisturbed.communicate()[0]
assert undisturbed.returncode == 0


def is_reading(pid):
    return any(os.readlink(f"/proc/{pid}/fd/{fd}").endswith("/PKP.tt") for fd in os.listdir(f"/proc/{pid}/fd"))


run = start("killed_once")
os.kill(find_library(run, is_reading), signal.SIGKILL)
assert (run.communicate()[0], run.returncode) == (summary, 0), run.returncode
expect_same_files("undisturbed", "killed_once")

run, killed = start("always_killed"), []
while library := find_library(run, is_reading, killed):
    killed.append(library)
    os.kill(library, signal.SIGKILL)
    assert len(killed) < 10, "it never gives up"
assert (run.communicate()[0], run.returncode) == ("", 2), run.returncode
with open("always_killed.log") as log:
    assert log.read().endswith("relocate: tables: the library keeps crashing as it loads the tables\n")
assert not os.path.exists("always_killed")
