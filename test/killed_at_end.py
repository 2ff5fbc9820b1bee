#!/usr/bin/env python3
"""Kills the library's process at many instants after the results are saved, as the run ends."""
import contextlib
import os
import signal
import time
from library import find_library, skip_without_proc
from runs import finish, run, start
from survey import Survey

skip_without_proc()

Survey(20, malformed_rows={})
summary = run("undisturbed")

for microseconds in range(0, 3000, 10):
    out = f"after_{microseconds}"
    process = start(out)
    library = find_library(process, lambda _: True)
    while process.poll() is None and not os.path.exists(out):
        pass

    # Sleeping would be too coarse.
    instant = time.perf_counter() + microseconds / 1e6
    while time.perf_counter() < instant:
        pass
    if library and process.poll() is None:
        with contextlib.suppress(ProcessLookupError):
            os.kill(library, signal.SIGKILL)
    assert finish(process) == summary, out
