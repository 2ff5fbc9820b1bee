"""Finds the library's process, for the scripts that kill it."""
import os
import sys
import time


def skip_without_proc():
    if not os.path.exists(f"/proc/self/task/{os.getpid()}/children"):
        with open(os.environ["SKIP_FILE"], "w") as file:
            file.write("it finds the library's process through Linux's /proc")
        sys.exit(0)


def descendants(pid):
    for task in os.listdir(f"/proc/{pid}/task"):
        with open(f"/proc/{pid}/task/{task}/children") as file:
            for child in map(int, file.read().split()):
                yield child
                yield from descendants(child)


def find_library(process, is_ready, killed=()):
    """Waits until the library's process is ready to be killed. Returns None if the run ends first."""
    while process.poll() is None:
        try:
            for pid in descendants(process.pid):
                if pid not in killed and ".foreign/" in os.readlink(f"/proc/{pid}/exe") and is_ready(pid):
                    return pid
        except OSError:
            pass  # A process ended while it was being looked at.
        time.sleep(0.001)
    return None
