#!/usr/bin/env python3
"""Checks that the tool's own work, which a simulated clock can't show, never fails a candidate.

On these screens it takes longer to judge one redraw than the quick builds take over a key.
"""
import os
import random
import shlex

from measuring import DOWN, HIDE_CURSOR, line_editor, report, run_tests

SIZES = ["size 1000 300", "size 500 500", "size 300 1000"]
QUERY = "\x1b[6n"
# Ways to draw before the change is done.
HABITS = [
    ["--first", HIDE_CURSOR],
    ["--first", "\r"],
    ["--first", ".", "--writes", "20"],
    ["--first", "\x1b[0m" * 10_000],
    ["--first", QUERY, "--writes", "3"],
]
draw = random.Random(31)


def compare(settings, baseline_ms, candidate_ms, habit, **how):
    plan = f"{draw.choice(SIZES)}\n{settings}" + DOWN.replace("3 times", "1 times")
    builds = line_editor(baseline_ms), line_editor(candidate_ms, *habit)
    return report(plan, *builds, trials=7, **how)


def test_a_faster_candidate_never_fails_however_it_draws():
    for habit in HABITS:
        run = compare(draw.choice(["", "allow 1ms", "budget completed p50 3ms"]), 2, 0.5, habit)
        assert run.returncode in (0, 3), (shlex.join(habit)[:40], run.stdout)


def test_the_report_says_when_the_delay_may_be_the_tools_own():
    # It waits for each answer, so the work on every query is sure to be in its delay.
    run = compare("", 10, 0.5, ["--first", QUERY, "--writes", "20"])
    lines = run.stdout.splitlines()
    assert run.returncode == 3, run.stdout
    assert any(line.startswith("completed p50") and line.endswith("can't tell") for line in lines)
    at = next(at for at, line in enumerate(lines) if "keylag's own work could account" in line)
    assert "  down: " in lines[at + 1] and "completed p50" in lines[at + 1], run.stdout


def test_a_much_slower_candidate_still_fails_however_it_draws():
    for habit in HABITS + [["--first", ".", "--writes", "300"]]:
        run = compare("", 2, 150, habit)
        assert run.returncode == 1, (shlex.join(habit)[:40], run.stdout)


def test_a_faster_candidate_never_fails_for_sharing_a_core_with_the_tool():
    core = min(os.sched_getaffinity(0))
    run = compare("", 2, 0.5, HABITS[2], preexec_fn=lambda: os.sched_setaffinity(0, [core]))
    assert run.returncode in (0, 3), run.stdout


run_tests(globals())
