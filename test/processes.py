#!/usr/bin/env python3
"""Checks how a real build is started and ended, and what the tool says meanwhile."""
import os
import shlex
import sys
import time

from measuring import DOWN, column, line_editor, report, rows_by_build, run_tests

EDITOR = line_editor(5)


def editor_after(script):
    """Returns the command for a build that runs this Python, and then becomes the editor."""
    words = shlex.split(EDITOR)
    become_editor = f"os.execv({words[0]!r}, {words})"
    return shlex.join([sys.executable, "-c", f"import os\n{script}\n{become_editor}"])


def expect_refusal(baseline, candidate, message):
    run = report(DOWN, baseline, candidate, trials=10)
    assert (run.returncode, run.stdout, run.stderr) == (2, "", f"keylag: {message}\n"), run


def test_a_command_with_an_open_quote_is_refused():
    expect_refusal("vi 'x", EDITOR, "the baseline failed: its command has an open quote")


def test_a_file_that_is_not_a_program_is_refused():
    with open("greeting", "w") as file:
        file.write("hello\n")
    os.chmod("greeting", 0o755)
    why = "it isn't a binary or a script with a #! line"
    expect_refusal(EDITOR, "./greeting", f"the candidate failed: {why}")


def test_a_crash_before_the_build_is_ready_shows_its_screen():
    why = "it ended with signal 11 before it was ready. Its screen:\nstarting"
    expect_refusal(EDITOR, "sh -c 'echo starting; kill -SEGV $$'", f"the candidate failed: {why}")


def test_a_build_gets_an_xterm_whatever_terminal_the_tool_has():
    build = editor_after(r"""
import tty
tty.setraw(0)
os.write(1, b"\x1b]11;?\x07")
answer = b""
while not answer.endswith((b"\x07", b"\x1b\\")): answer += os.read(0, 1)
color = answer.removeprefix(b"\x1b]11;").rstrip(b"\x07\x1b\\").decode()
with open("seen", "a") as file:
    print(*map(os.environ.get, ["TERM", "COLUMNS", "LINES"]), color, file=file)
""")
    dumb = os.environ | {"TERM": "dumb", "COLUMNS": "10", "LINES": "5"}
    for rows in rows_by_build(report(DOWN, build, build, "--csv", env=dumb)):
        assert len(rows) == 3 and "unanswered" not in column(rows, "outcome"), rows
    with open("seen") as file:
        assert file.read() == "xterm-256color None None rgb:0000/0000/0000\n" * 2


def test_only_a_terminal_is_told_which_trial_is_running():
    piped = report(DOWN, EDITOR, EDITOR, "--csv", trials=2)
    assert piped.stderr == "" and len(piped.stdout.splitlines()) == 13, piped

    master, terminal = os.openpty()
    run = report(DOWN, EDITOR, EDITOR, "--csv", trials=2, stderr=terminal)
    assert len(run.stdout.splitlines()) == 13, run
    os.write(terminal, b"end")
    shown = b""
    while not shown.endswith(b"end"):
        shown += os.read(master, 4096)
    assert shown == b"trial 1 of 2\r\ntrial 2 of 2\r\nend", shown


def test_a_build_that_ignores_the_hang_up_is_killed_and_has_not_crashed():
    # Its editor fails once the terminal is closed, so it's the shell that stays.
    script = f"trap '' HUP; echo $$ >> pids; {EDITOR}; exec sleep 600"
    start = time.monotonic()
    run = report(DOWN, EDITOR, shlex.join(["sh", "-c", script]), trials=2)
    assert time.monotonic() - start < 10
    assert run.returncode == 3 and run.stdout.endswith("too few trials. Raise --trials.\n"), run
    assert "crash" not in run.stdout and "ended early" not in run.stdout, run.stdout
    with open("pids") as file:
        pids = file.read().split()
    assert len(pids) == 2 and not any(os.path.exists(f"/proc/{pid}") for pid in pids), pids


run_tests(globals())
