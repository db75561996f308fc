#!/usr/bin/env python3
"""Checks that the tool's own work doesn't make it type late, which a simulated clock can't show."""
import shlex
import statistics
import sys

from measuring import column, measure

ANIMATION = r"""
import itertools, os, time, tty
tty.setraw(0)
for frame in itertools.count():
    os.write(1, b"\x1b[?2026h\rframe %d\x1b[?2026l" % frame)
    time.sleep(0.002)
"""


def expect_on_schedule(settings, actions):
    """Types at a build that keeps drawing, and answers no key."""
    plan = f"{settings}\nstartup 60s\nready\nshows frame\n{actions}"
    build = shlex.join([sys.executable, "-c", ANIMATION])
    trials = [list(map(int, column(rows, "typed_late_us"))) for rows in measure(plan, build, build)]
    medians = [statistics.median(late) for late in trials]
    assert max(medians) < 250_000, (plan[:200], medians)

    # The last keys have the most before them. They're typed about 0.1 ms late, and a busy machine
    # is unlikely to spoil the end of both trials.
    ends = [statistics.median(late[-len(late) // 5:]) for late in trials]
    assert min(ends) < 5_000, (plan[:200], ends)


def test_keys_stay_on_schedule_however_many_have_run_out_of_time():
    down = "action down\npress j 60000 times\n"
    for actions in (
        down + 'shows "line {1,2..}"',
        down + 'hides "line {1,2..}"',
        down + 'hides "line {1,2..}"\nhides frame',
        "action down\npress j 20 times\ncursor at {2,3..} 1\n" * 3000,
    ):
        expect_on_schedule("every 50us\npause 50us\ntimeout 10ms", actions)


for name, test in list(globals().items()):
    if name.startswith("test_"):
        test()
