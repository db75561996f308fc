"""Runs the built program, for the scripts here."""
import csv
import os
import shlex
import subprocess
import sys
import tempfile

FOLDER = os.path.dirname(os.path.abspath(__file__))
PROGRAM = os.path.abspath(os.environ["PROGRAM"])
TOY = shlex.join([sys.executable, f"{FOLDER}/toy_editor.py"])
HIDE_CURSOR = "\x1b[?25l"
DOWN = """
every 100ms
pause 50ms
timeout 20s
startup 60s
ready
  shows "line 1"
action down
  press j 3 times
  shows "line {2,3..}"
"""


def run_tests(names):
    """Runs each of a script's functions whose name starts with test_, in an empty folder."""
    tests = [test for name, test in names.items() if name.startswith("test_")]
    assert tests
    for test in tests:
        with tempfile.TemporaryDirectory() as folder:
            os.chdir(folder)
            test()
            os.chdir(FOLDER)


def line_editor(delay_ms, *options):
    return shlex.join([sys.executable, f"{FOLDER}/line_editor.py", str(delay_ms), *options])


def report(plan, baseline, candidate, *options, trials=1, **how):
    """`how` goes to subprocess.run, so that what a test sets up ends with the tool's process."""
    with open("plan", "w") as file:
        file.write(plan)
    command = [PROGRAM, "plan", baseline, candidate, f"--trials={trials}", *options]
    streams = {"stdout": subprocess.PIPE, "stderr": subprocess.PIPE}
    return subprocess.run(command, text=True, timeout=120, **(streams | how))


def run_once(plan, baseline, candidate):
    """Runs one trial of each build, and asks for the CSV."""
    return report(plan, baseline, candidate, "--csv")


def rows_by_build(run):
    rows = list(csv.DictReader(run.stdout.splitlines()))
    assert rows, run
    return [[row for row in rows if row["build"] == build] for build in ("baseline", "candidate")]


def measure(plan, baseline, candidate):
    """Returns the rows for each build's keys in one trial."""
    return rows_by_build(run_once(plan, baseline, candidate))


def column(rows, name):
    return [row[name] for row in rows]
