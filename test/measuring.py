"""Runs the built program, for the scripts here."""
import csv
import os
import subprocess


def measure(plan, baseline, candidate):
    """Returns the rows for each build's keys in one trial."""
    with open("plan", "w") as file:
        file.write(plan)
    command = [os.environ["PROGRAM"], "plan", baseline, candidate, "--trials=1", "--csv"]
    run = subprocess.run(command, capture_output=True, text=True, timeout=120)
    rows = list(csv.DictReader(run.stdout.splitlines()))
    assert rows, run
    return [[row for row in rows if row["build"] == build] for build in ("baseline", "candidate")]


def column(rows, name):
    return [row[name] for row in rows]
