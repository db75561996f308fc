#!/usr/bin/env python3
"""Checks that the kernel's echo never counts as a response. A simulated terminal has no echo."""
import itertools
import shlex
import shutil
import sys

from measuring import column, measure, rows_by_build, run_once, run_tests

BUILD = """
import os, termios, time, tty
def switch(flag, on):
    modes = termios.tcgetattr(0)
    modes[3] = modes[3] | flag if on else modes[3] & ~flag
    termios.tcsetattr(0, termios.TCSANOW, modes)
{setup}
os.write(1, b"> ")
{then}
"""
KEEPS_ECHO_ON = "while True: switch(termios.ECHO, True)"
READS_LATE = "time.sleep({})\nswitch(termios.ECHO, True)\nwhile os.read(0, 4096): pass"
READY = 'startup 60s\nready\nshows ">"\n'


def prompting(then, setup="tty.setcbreak(0)"):
    """Returns the command for a build that sets its terminal up, draws a prompt, and goes on."""
    return shlex.join([sys.executable, "-c", BUILD.format(setup=setup, then=then)])


def expect_no_echo_counted(plan, build):
    """Either the run is refused, or nothing at all is put down to the build."""
    run = run_once(plan, build, build)
    if run.returncode == 2:
        assert run.stdout == "" and "its terminal may have echoed keys" in run.stderr, run
        return
    assert run.returncode == 3, run
    for rows in rows_by_build(run):
        counted = [row for row in rows if (row["outcome"], row["bytes"]) != ("unanswered", "0")]
        assert not counted, (plan, build, counted[-3:])


def test_a_build_that_keeps_switching_the_echo_on():
    plan = f"""
    every 20ms
    timeout 300ms
    {READY}
    action typing
      type "abcdefghijklmnopqrstuvwx"
      cursor after {{typed}}
    """
    expect_no_echo_counted(plan, prompting(KEEPS_ECHO_ON))


def test_a_build_that_switches_the_echo_on_with_over_4_kb_unread():
    plan = f"""
    every 1ms
    timeout 3s
    {READY}
    action fill
      press x 4200 times
      shows "never {{1,2..}}"
    action typing
      type "abc"
      cursor after {{typed}}
    """
    expect_no_echo_counted(plan, prompting(READS_LATE.format(5.5)))


LINE_MODE = "switch(termios.ECHO, False)"
MODES = ["tty.setraw(0)", "tty.setraw(0)\nswitch(termios.ECHOCTL, False)", LINE_MODE]
KEYS = ["x", "é", "enter", "tab", "esc", "up", "ctrl+a", "ctrl+c", "x backspace", "x ctrl+u"]


def pressing(key, times, settings):
    action = f'action press\npress {key} {times} times\nshows "never {{1,2..}}"'
    return f"pause 20ms\n{settings}\n{READY}{action}"


def surviving_ctrl_c(setup):
    return f"import signal\nsignal.signal(signal.SIGINT, signal.SIG_IGN)\n{setup}"


def test_no_kind_of_key_is_answered_by_its_echo_in_any_mode():
    for key, mode in itertools.product(KEYS, MODES):
        plan = pressing(key, 10, "every 15ms\ntimeout 50ms")
        expect_no_echo_counted(plan, prompting(KEEPS_ECHO_ON, surviving_ctrl_c(mode)))


def test_no_key_is_answered_by_its_echo_at_any_pace():
    for every in ["10us", "1ms", "15ms"]:
        plan = pressing("x", 50, f"every {every}\ntimeout 50ms")
        expect_no_echo_counted(plan, prompting(KEEPS_ECHO_ON))


def test_no_key_is_answered_by_an_echo_that_goes_on_and_off():
    on, off = "switch(termios.ECHO, True)", "switch(termios.ECHO, False)"
    for loop in [f"{on}; {off}", f"{on}; time.sleep(0.0001); {off}; time.sleep(0.0005)"]:
        plan = pressing("x", 1000, "every 1ms\ntimeout 50ms")
        expect_no_echo_counted(plan, prompting(f"while True: {loop}"))


def test_no_kind_of_unread_key_is_answered_by_its_echo():
    # Each comes to just over 4 KB, or to more than the terminal can be sent.
    raw = MODES[0]
    for key, times, mode in [
        ("x", 4100, raw),
        ("é", 2050, raw),
        ("pagedown", 1025, raw),
        ("pagedown", 30_000, raw),
        ("x enter", 2050, LINE_MODE),
    ]:
        plan = pressing(key, times, "every 10us\ntimeout 1s")
        expect_no_echo_counted(plan, prompting(READS_LATE.format(0.7), mode))


BASH = "env PS1=P> bash --norc --noprofile"


def running(command):
    return f"""
    start with echo
    every 50ms
    timeout 20s
    startup 60s
    ready
      shows "P>"
    action command
      type "{command}"
      cursor after {{typed}}
    action run
      press enter
      pause 1s
      cursor at 2 1
    """


TYPING_ON = 'action typing\ntype "abcdefghij"\ncursor after {typed}'


def expect_all_finished(plan, build):
    for rows in measure(plan, build, build):
        assert "unanswered" not in column(rows, "outcome"), rows


def test_bash_may_have_the_echo_on_to_run_a_command():
    expect_all_finished(running("sleep 0.35") + TYPING_ON, BASH)


def test_bash_may_put_the_echo_back_on_when_ctrl_c_ends_a_command():
    # It's switched off for the key, and then stays on while the prompt is worked out.
    interrupt = 'action interrupt\npress ctrl+c\npause 1s\nrow 3 shows "P>"\n'
    slow_prompt = BASH.replace("env", "env 'PROMPT_COMMAND=sleep 0.05'")
    expect_all_finished(running("sleep 60") + interrupt + TYPING_ON, slow_prompt)


def test_vim_may_have_the_echo_on_to_run_a_command():
    if not shutil.which("vim"):
        return print("skipped: there's no Vim")
    plan = running(":!sleep 0.2; echo done").replace('"P>"', "~")
    plan = plan.replace("cursor at 2 1", 'shows "Press ENTER"')
    expect_all_finished(plan, "vim -u NONE -N -n -i NONE")


def test_the_echo_may_come_on_after_over_4_kb_of_keys_that_were_handled():
    plan = f"""
    every 100us
    timeout 20s
    {READY}
    action page
      press pagedown 2000 times
      shows "read {{4,8..}}"
      pause 1s
    action run
      press enter
      shows done
    """
    counts = (
        "count = 0\n"
        "while count < 8000: count += len(os.read(0, 4)); os.write(1, b'\\rread %d' % count)\n"
        "os.read(0, 1); switch(termios.ECHO, True); os.write(1, b'\\r\\ndone'); time.sleep(60)"
    )
    expect_all_finished(plan, prompting(counts))


run_tests(globals())
