#!/usr/bin/env python3
"""Checks that the tool's own work doesn't make it type late, which a simulated clock can't show."""
import shlex
import statistics
import sys

from measuring import column, measure, run_tests

ANIMATION = r"""
import itertools, os, sys, time, tty
tty.setraw(0)
for frame in itertools.count():
    os.write(1, b"\x1b[?2026h\rframe %d\x1b[?2026l" % frame * int(sys.argv[1]))
    time.sleep(0.002)
"""


def expect_on_schedule(settings, actions, burst=1, limit_us=5_000):
    """Types at a build that keeps drawing, `burst` redraws at a time, and answers no key."""
    plan = f"{settings}\nstartup 60s\nready\nshows frame\n{actions}"
    build = shlex.join([sys.executable, "-c", ANIMATION, str(burst)])
    trials = [list(map(int, column(rows, "typed_late_us"))) for rows in measure(plan, build, build)]
    medians = [statistics.median(late) for late in trials]
    assert max(medians) < 250_000, (plan[:200], medians)

    # The last keys have the most before them. They're usually 0.1 ms late, and a busy machine
    # is unlikely to spoil the end of both trials.
    ends = [statistics.median(late[-len(late) // 5:]) for late in trials]
    assert min(ends) < limit_us, (plan[:200], ends)


def test_keys_stay_on_schedule_however_many_have_run_out_of_time():
    down = "action down\npress j 60000 times\n"
    for actions in (
        down + 'shows "line {1,2..}"',
        down + 'hides "line {1,2..}"',
        down + 'hides "line {1,2..}"\nhides frame',
        "action down\npress j 20 times\ncursor at {2,3..} 1\n" * 3000,
    ):
        expect_on_schedule("every 50us\npause 50us\ntimeout 10ms", actions)


def test_keys_stay_on_schedule_through_a_flood_of_redraws():
    actions = 'action down\npress j 100 times\nshows "line {1,2..}"'
    expect_on_schedule("size 160 50\nevery 10ms\ntimeout 10ms", actions, burst=3000)


def test_lateness_does_not_add_up_when_very_many_keys_are_waiting():
    # Each redraw tries up to 20,000 keys, which takes some milliseconds. A key waits for one such
    # redraw, and not for all that were drawn meanwhile.
    actions = 'action down\npress j 30000 times\nshows "line {1,2..}"'
    expect_on_schedule("every 50us\ntimeout 1s", actions, limit_us=30_000)


run_tests(globals())
