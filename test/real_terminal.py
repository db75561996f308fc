#!/usr/bin/env python3
"""Measures real programs on real pseudo-terminals.

A busy machine can only make a delay longer, so these check the least that each delay can be.
"""
import os
import shlex

from measuring import TOY, column, measure, run_tests

TYPING = """
every 50ms
startup 60s
timeout {timeout}
ready
  shows ">"
action typing
  type "ab cd"
  cursor after "{{typed}}"
"""


def test_a_stall_shows_in_every_key_behind_it():
    queued, batched = measure(
        TYPING.format(timeout="20s"), f"{TOY} --stall 2000", f"{TOY} --stall 2000 --batch"
    )
    for rows in (queued, batched):
        for index, row in enumerate(rows):
            assert int(row["completed_us"]) >= 2_000_000 - index * 50_000, rows
    assert column(batched, "outcome")[1:] == ["merged", "merged", "merged", "answered"], batched


def test_a_stall_shows_in_keys_that_come_back_to_an_earlier_screen():
    plan = TYPING.format(timeout="20s") + """
    action erase
      press backspace 4 times
      cursor at 1 {7,6..}
    """
    for rows in measure(plan, f"{TOY} --delay 200", f"{TOY} --delay 300"):
        for index, row in enumerate(rows):
            finished = int(row["due_us"]) + int(row["completed_us"])
            assert finished >= 300_000 + (index + 1) * 200_000, rows


def test_echo_is_never_a_response():
    cooked, raw = measure(
        "start with echo" + TYPING.format(timeout="500ms"),
        "sh -c 'printf \"> \"; exec sleep 60'",
        f"{TOY} --echo --mute --stall 60000",
    )
    for rows in (cooked, raw):
        assert column(rows, "outcome") == ["unanswered"] * 5, rows
        assert column(rows, "bytes") == ["0"] * 5, rows


def test_a_build_that_switches_echo_on_is_timed_by_its_own_output():
    plan = TYPING.format(timeout="20s").replace("every 50ms", "every 500ms")
    plain, echoing = measure(plan, f"{TOY} --delay 30", f"{TOY} --delay 30 --echo")
    for rows in (plain, echoing):
        assert all(int(delay) >= 30_000 for delay in column(rows, "first_us")), rows
        assert sum(map(int, column(rows, "bytes"))) == 5, rows


def test_every_byte_of_a_huge_redraw_is_counted():
    small, huge = measure(TYPING.format(timeout="20s"), TOY, f"{TOY} --padding 4000000")
    assert sum(map(int, column(small, "bytes"))) == 5, small
    assert sum(map(int, column(huge, "bytes"))) == 20_000_005, huge


def test_a_build_that_floods_or_never_reads_cannot_hold_up_the_trial():
    # These keys are several times what a terminal's input queue holds.
    plan = """
    every 10us
    timeout 100ms
    startup 60s
    ready
      shows y
    action page
      press pagedown 50000 times
      shows "page {1,2..}"
    """
    for rows in measure(plan, "sh -c 'stty raw; exec yes'", "sh -c 'stty raw; echo y; sleep 600'"):
        assert column(rows, "outcome") == ["unanswered"] * 50_000
        assert "" not in column(rows, "typed_late_us")


def test_keys_that_did_not_fit_all_reach_a_build_that_reads_late():
    # It draws nothing until it has read every key, so no output wakes the tool to send the rest.
    plan = """
    every 10us
    timeout 40s
    startup 60s
    ready
      shows y
    action page
      press pagedown 50000 times
      shows "page {1,2..}"
    """
    script = "stty raw; echo y; sleep 1.5; head -c 200000 > keys; echo page 50000; sleep 600"
    build = shlex.join(["sh", "-c", script])
    for rows in measure(plan, build, build):
        assert column(rows, "outcome") == ["merged"] * 49_999 + ["answered"]
    with open("keys", "rb") as file:
        assert file.read() == b"\x1b[6~" * 50_000


def test_nothing_outlives_its_trial():
    daemon = "setsid sh -c 'trap \"\" HUP; echo $$ >> pids; printf \">\"; exec sleep 600'"
    build = shlex.join(["sh", "-c", f"{daemon} & wait"])
    measure(TYPING.format(timeout="100ms"), build, build)
    with open("pids") as file:
        pids = file.read().split()
    assert len(pids) == 2 and not any(os.path.exists(f"/proc/{pid}") for pid in pids), pids


run_tests(globals())
