"""Runs the program on the survey in the working folder."""
import filecmp
import os
import subprocess

# The exit codes that a run may be expected to end with.
CLEAN, DAMAGED, REFUSED = {0}, {1}, {2}


def start(out, *options):
    """Its standard error goes to a file, which `log_of` reads."""
    command = [os.environ["PROGRAM"], "catalog.txt", "stations.txt", "tables", "--out", out, *options]
    with open(f"{out}.log", "w") as log:
        return subprocess.Popen(command, stdout=subprocess.PIPE, stderr=log, text=True)


def finish(process, exits=CLEAN):
    """Waits for a run, checks its exit code and returns what it printed."""
    printed = process.communicate()[0]
    assert process.returncode in exits, (process.args, process.returncode)
    return printed


def run(out, *options, exits=CLEAN):
    return finish(start(out, *options), exits)


def log_of(out):
    with open(f"{out}.log") as log:
        return log.read()


def expect_refusal(process, out, message):
    """The run ends by blaming the tables, and neither prints nor writes any results."""
    assert finish(process, REFUSED) == ""
    assert log_of(out).endswith(f"relocate: tables: {message}\n")
    assert not os.path.exists(out)


def expect_same_files(out, other):
    for name in ["catalog.txt", "events.csv", "stations.csv", "picks.csv", "skipped_picks.csv"]:
        assert filecmp.cmp(f"{out}/{name}", f"{other}/{name}", shallow=False), name
