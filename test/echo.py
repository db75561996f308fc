#!/usr/bin/env python3
"""Checks that the kernel's echo never counts as a response, which a simulated terminal can't show."""
import shlex
import sys

from measuring import rows_by_build, run_once

MUTE = """
import os, termios, time, tty
def switch(flag, on):
    modes = termios.tcgetattr(0)
    modes[3] = modes[3] | flag if on else modes[3] & ~flag
    termios.tcsetattr(0, termios.TCSANOW, modes)
{setup}
os.write(1, b"> ")
{then}
"""
KEEPS_ECHO_ON = "while True: switch(termios.ECHO, True)"
READS_LATE = "time.sleep({})\nswitch(termios.ECHO, True)\nwhile os.read(0, 4096): pass"
READY = 'startup 60s\nready\nshows ">"\n'


def mute_build(then, setup="tty.setcbreak(0)"):
    """Returns the command for a build that draws a prompt and nothing more."""
    return shlex.join([sys.executable, "-c", MUTE.format(setup=setup, then=then)])


def expect_no_echo_counted(plan, build):
    """Either the run is refused, or nothing at all is put down to the build."""
    run = run_once(plan, build, build)
    if run.returncode == 2:
        assert run.stdout == "" and "its terminal may have echoed keys" in run.stderr, run
        return
    assert run.returncode == 3, run
    for rows in rows_by_build(run):
        counted = [row for row in rows if (row["outcome"], row["bytes"]) != ("unanswered", "0")]
        assert not counted, (plan, build, counted[-3:])


def test_a_build_that_keeps_switching_the_echo_on():
    plan = f"""
    every 20ms
    timeout 300ms
    {READY}
    action typing
      type "abcdefghijklmnopqrstuvwx"
      cursor after {{typed}}
    """
    expect_no_echo_counted(plan, mute_build(KEEPS_ECHO_ON))


def test_a_build_that_switches_the_echo_on_with_over_4_kb_unread():
    plan = f"""
    every 1ms
    timeout 3s
    {READY}
    action fill
      press x 4200 times
      shows "never {{1,2..}}"
    action typing
      type "abc"
      cursor after {{typed}}
    """
    expect_no_echo_counted(plan, mute_build(READS_LATE.format(5.5)))


for name, test in list(globals().items()):
    if name.startswith("test_"):
        test()
