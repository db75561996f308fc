#!/usr/bin/env python3
"""Checks which endings of a real process count as a crash."""
import shlex
import shutil
import signal
import sys

from measuring import report, run_tests

BUILD = """
import os, resource, signal, sys, time, tty
resource.setrlimit(resource.RLIMIT_CORE, (0, 0))
def draw(): os.write(1, b"done")
def die(number):
    if number != signal.SIGKILL: signal.signal(number, signal.SIG_DFL)
    os.kill(os.getpid(), number)
{setup}
tty.setraw(0)
os.write(1, b">")
os.read(0, 1)
{then}
time.sleep(600)
"""
PLAN = """
pause 10ms
timeout 20s
startup 60s
ready
  shows ">"
action last
  press j
  pause {pause}
  shows done
"""
BUILDS = ["baseline", "candidate"]
CRASHES = ["SIGSEGV", "SIGBUS", "SIGILL", "SIGFPE", "SIGABRT"]


def python(then, setup=""):
    return shlex.join([sys.executable, "-c", BUILD.format(setup=setup, then=then)])


def expect_crash(name, build, pause="20s", plan=PLAN):
    """A build that ends by itself ends its trial, so a long pause only gives it time to."""
    lines = report(plan.format(pause=pause), build, build).stdout.splitlines()
    found = [line for line in lines if "crashed" in line]
    notes = [f"The {who} crashed with {name} in 1 of 1 trials." for who in BUILDS]
    assert found == (notes + ["Can't tell: a build crashed."] if name else []), (build, lines)
    assert lines[2].split()[:2] == ["baseline", "1"], lines  # There is a report.


def test_just_five_signals_are_a_crash():
    harmless = "SIGCHLD SIGCONT SIGURG SIGWINCH SIGSTOP SIGTSTP SIGTTIN SIGTTOU".split()
    for each in signal.Signals:
        if each.name not in harmless:
            name = each.name if each.name in CRASHES else None
            expect_crash(name, python(f"draw(); die({each.value})"))


def test_no_exit_code_is_a_crash():
    for code in [0, 1, 11, 139]:
        expect_crash(None, python(f"draw(); sys.exit({code})"))


def test_a_crash_before_the_change_is_a_crash_too():
    expect_crash("SIGSEGV", python("die(signal.SIGSEGV)"))


def test_only_the_builds_own_process_counts():
    expect_crash(None, shlex.join(["sh", "-c", python("draw(); die(signal.SIGSEGV)") + "; true"]))
    expect_crash("SIGSEGV", python("draw(); os.fork() and die(signal.SIGSEGV)"))


def test_a_build_that_is_still_dying_when_its_trial_ends_has_crashed():
    # Its memory takes a while to free, as a core dump does to write. A helper ends the trial.
    then = "os.read(go, 1) if os.fork() else (os.kill(os.getppid(), signal.SIGSEGV), draw())"
    setup = "memory = b'x' * 300_000_000\ngo, _ = os.pipe()"
    expect_crash("SIGSEGV", python(then, setup), pause="1us")


def test_a_build_that_dies_of_being_hung_up_on_has_not_crashed():
    setup = "signal.signal(signal.SIGHUP, lambda *_: (open('hups', 'a').write('x'), os.abort()))"
    expect_crash(None, python("draw()", setup), pause="10ms")
    expect_crash(None, python("draw(); os.closerange(0, 3)", setup))
    with open("hups") as file:
        assert file.read() == "xxxx"


def test_a_vim_that_clears_its_screen_as_it_dies_has_crashed():
    if not shutil.which("vim"):
        return print("skipped: there's no Vim")
    plan = PLAN.replace('">"', "~").replace("shows done", "hides ~")
    mapping = "nnoremap j :call job_start(['sh', '-c', 'kill -SEGV ' . getpid()])<CR>"
    vim = shlex.join(["vim", "-u", "NONE", "-N", "-n", "-i", "NONE", "-c", mapping])
    expect_crash("SIGSEGV", shlex.join(["sh", "-c", f"ulimit -c 0; exec {vim}"]), plan=plan)


run_tests(globals())
