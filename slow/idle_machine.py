#!/usr/bin/env python3
"""Checks differences of a millisecond or less, which only an idle machine shows.

It takes a few minutes. Run it by itself, as `stet build && PROGRAM=tmp/main slow/idle_machine.py`.
"""
import os
import statistics
import sys

sys.path.insert(0, os.path.join(os.path.dirname(__file__), "..", "test"))
from measuring import DOWN, HIDE_CURSOR, line_editor, report, rows_by_build, run_tests

LONG_PAUSE = """
every 100ms
pause 5s
timeout 500ms
ready
  shows "line 1"
action down
  pause 50ms
  press j {times} times
  shows "line {{2,3..}}"
"""


def test_on_a_large_screen_only_a_slower_candidate_fails():
    for delay_ms, first, codes in [
        (0.15, HIDE_CURSOR, [0]),
        (0.15, "\r", [0, 3]),
        (5, HIDE_CURSOR, [1]),
        (5, "\r", [1]),
    ]:
        candidate = line_editor(delay_ms, "--first", first)
        run = report("size 320 90" + DOWN, line_editor(0.3), candidate, trials=10)
        assert run.returncode in codes, run.stdout


def test_a_slower_candidate_that_draws_a_clock_fails_after_a_long_pause():
    run = report(LONG_PAUSE.format(times=1), line_editor(0), line_editor(1, "--clock"), trials=7)
    assert run.returncode == 1, run.stdout


def test_a_key_is_on_time_after_a_long_pause():
    plan, build = LONG_PAUSE.format(times=3), line_editor(0)
    for niceness in [0, 10]:
        run = report(plan, build, build, "--csv", trials=2, preexec_fn=lambda: os.nice(niceness))
        firsts = [row for rows in rows_by_build(run) for row in rows if row["key"] == "1"]
        late = [int(row["typed_late_us"]) for row in firsts]
        assert len(late) == 4 and statistics.median(late) < 1000, (niceness, late)


run_tests(globals())
