# Reviews

## 2027-01-07, at 353d760

I ran the built tool on Vim, less, bash, tmux, Python's prompt and scripted editors. I tried
`--fail-fast` with budgets, allowances, `--csv` and its first possible round, and builds that crash,
freeze, flood, write random bytes or leave daemons. I also tried extreme amounts, CR LF and a BOM in
a plan, many key names, text in several scripts, 100,000 keys, and the gaps that README.md names.
There was no panic, hang or leftover process. I found two bugs, and both are wrong passes.

### Bug 1: one slow baseline trial lets a candidate that's 80 times slower pass

This is README.md's example, with the default 10 trials. The candidate takes 30 ms for each typed
character, in every trial. The baseline takes 0.4 ms, apart from its first trial, which takes 40 ms,
as if its caches were cold.

    seq 5000 > numbers.txt; rm -f warm
    cat > cold.sh <<'END'
    [ -e warm ] && exec "$@"
    touch warm
    exec "$@" -c 'autocmd InsertCharPre * sleep 40m'
    END
    vim='vim -u NONE -N -n -i NONE numbers.txt'
    keylag examples/vim.plan "sh cold.sh $vim" "$vim -c 'autocmd InsertCharPre * sleep 30m'"

**Right:** exit 1, or 3 if ten trials can't settle it. SPEC.md asks the tool to tell real slowdowns
from noise, and NOTES.md's rules 6 and 8 say that neither too little data nor a real slowdown is a
pass. One disturbed trial is ordinary, and the baseline always runs first.

**Seen:** exit 0 in three runs of six, with no warning. The others only just failed, with a `p` of
0.009 or 0.010.

    completed p50         0.38ms    30.67ms  +30.29ms  +30.18ms to +30.43ms  0.012  noise
    ...
    No slowdown stands out from the noise.

A scripted editor that went from 5 ms to 50 ms in one action, with one baseline trial at 60 ms,
passed in four runs of eight when the plan had four actions, and in both runs when it had eight.

### Bug 2: a candidate that's frozen in most of its trials passes

Use TICKET.md's plan E, with the default 10 trials. The baseline answers each key in 10 ms. The
candidate answers in 5 ms in its first four trials. In the other six it draws "line 1", and then
answers nothing.

    cat > editor.py <<'END'
    import os, sys, time, tty
    name, ms, good_trials = sys.argv[1], int(sys.argv[2]), int(sys.argv[3])
    with open(name, "a") as starts: starts.write("x")
    tty.setraw(0)
    os.write(1, b"line 1")
    for line in 2, 3, 4:
        os.read(0, 1)
        time.sleep(ms / 1000 if os.path.getsize(name) <= good_trials else 60)
        os.write(1, b"\rline %d" % line)
    time.sleep(60)
    END
    rm -f old new; keylag E.plan "python3 editor.py old 10 10" "python3 editor.py new 5 4"

**Right:** exit 1, or 3. The owner lets a key that's dropped in some trials pass because "the median
trial decides". Here the median trial left every key unanswered, and the baseline never left one.
The same freezes in the baseline give 3.

**Seen:** exit 0 in every run. The candidate's median trial is `>500ms` in all four delays, and each
is called `noise`.

    unanswered keys            0          3      +3      +0 to +3  0.031  noise
    ...
    No slowdown stands out from the noise.

It also passed in two runs of four when its good trials took 10 ms, and in one of four when it froze
in seven trials of ten.

### For the owner to decide

These follow README.md or NOTES.md, but each could hurt a user. I saw them all.

1. **A candidate that drops a key in every trial can meet `budget unanswered keys 0`.** With that
   line among the settings, and four actions, it dropped the last key of a different action each
   time. Each action said `10 of 40  met`, and the exit was 0. Should a budget among the settings
   also hold for the whole trial?
2. **A drifting machine hides a slowdown that's there in every round.** The baseline took 10 ms plus
   1 ms for each round, and the candidate always 3 ms more. With `--trials 40 --fail-fast`, all 40
   rounds ran, and the exit was 0. Should a trial be compared with the other one of its round?
3. **`--fail-fast` can take 23 rounds on a plain failure.** One of four actions went from 5 ms to
   50 ms, and two baseline trials took 60 ms. The ticket promises 20 rounds for a candidate that
   "plainly fails in every trial", and NOTES.md's reading of that leaves this case out.
4. **A crash after the last key isn't mentioned.** A candidate that drew its last change and then
   died of SIGSEGV, in all ten trials, passed. Should a death by a signal be reported?
5. **The echo can still count, though SPEC.md says "never".** A build that draws nothing for any key
   switched the echo on, read 4,203 waiting keys and switched it off. In five runs of ten, its last
   three keys were finished. The other five were refused.
6. **A key can finish too early.** A stalled build wiped its menu and drew it again. The waiting key
   that was to close the menu got 200 ms, though it took 1,500.
7. **Removing a spinner fails a faster candidate.** It completed keys in 21 ms against 42, and was
   `SLOWER` in "first response p50".
8. **Sound builds can get unanswered keys,** so the run can't tell. That happened to bash, typed at
   during `sleep .3`, and to a build that skipped redraws in a plan that goes down and up. README.md
   gives those two. It doesn't give a third: once `❤️`, `👍🏽` or `🇩🇪` is typed in Vim, `cursor after
   {typed}` doesn't hold for the keys that follow.

## 2027-01-07, at 480989b

The review above was mostly of the verdict, so this one is of the measuring. I ran the released tool
with long pauses, under `nice`, on large screens, and on builds that run inside tmux or open the
terminal themselves. I compared 27 groups of escape sequences with tmux, and checked the bytes of 75
keys in five keyboard modes. I found five bugs. The first three give a wrong verdict.

These were all sound: equal builds over 600 trials with 128 descriptors, a crash that leaves a
helper on the terminal, a build that exits as it draws, a plan from a link or a pipe, a full disk,
and killing the tool, which left no process.

### Bug 3: after a long pause, the tool's own lateness turns the verdict round

README.md advises a `pause` that's longer than any stall. Here the baseline answers at once. The
candidate sleeps 1 ms first, and also draws a clock while it's idle.

    cat > pause.plan <<'END'
    pause 5s
    ready
      shows "line 1"
    action down
      pause 50ms
      press j
      shows "line 2"
    END
    cat > slow.py <<'END'
    import os, select, sys, time, tty
    ms, has_clock = float(sys.argv[1]), sys.argv[2:]
    tty.setraw(0)
    os.write(1, b"line 1")
    for line in range(2, 99):
        while has_clock and not select.select([0], [], [], 0.13)[0]:
            os.write(1, time.strftime("\r\t\t%X").encode())
        os.read(0, 1)
        if ms: time.sleep(ms / 1000)
        os.write(1, b"\rline %d" % line)
    END
    keylag pause.plan "python3 slow.py 0" "python3 slow.py 1 clock"

**Right:** exit 1, with about 0.3 ms against 1.5 ms, which is what `pause 50ms` gives. README.md
says that the tool's lateness is typically 0.1 ms, and the machine was idle.

**Seen:** exit 0 in every run. The CSV shows the baseline's keys typed 2 to 4 ms late, and the
candidate's 0.1 ms. The report's line on lateness pools the two builds, so it doesn't show that.

    completed p50         3.57ms     1.44ms  -2.13ms  -2.21ms to -1.05ms  <0.001  faster
    ...
    The delays include the time that keys were typed late: p50 0.17ms, max 3.52ms.
    No slowdown stands out from the noise.

- Under `nice`, keys were up to 20 ms late, and a candidate that slept 5 ms passed as `faster`.
- With `budget completed p50 1ms`, the build that answers at once was `OVER` in 10 trials of 10.
- A candidate that only removes the clock was `SLOWER` by 3.2 ms. With `pause 2s` that was 0.3 ms,
  or 2.2 ms under `nice`.

### Bug 4: on a large screen, a candidate that's twice as fast is called slower

Use TICKET.md's plan E. The baseline takes 0.3 ms. The candidate hides the cursor first, in a write
of its own, and is done in 0.15 ms. 320 by 90 is about a full screen on a 4K display.

    cat > busy.py <<'END'
    import os, sys, time, tty
    tty.setraw(0)
    os.write(1, b"line 1")
    for line in range(2, 99):
        os.read(0, 1)
        end = time.perf_counter() + float(sys.argv[1]) / 1000
        if sys.argv[2:]: os.write(1, b"\x1b[?25l")
        while time.perf_counter() < end: pass
        os.write(1, b"\rline %d\x1b[?25h" % line)
    END
    (echo size 320 90; cat E.plan) > large.plan
    keylag large.plan "python3 busy.py 0.3" "python3 busy.py 0.15 hide"

**Right:** exit 0 and `faster`, as in all five runs at 80 by 24. Neither build knows the size.

**Seen:** exit 1 in all five runs, with no warning. README.md admits that output can be read late,
but the report only says so from 10 ms up, while any difference at all fails the run.

    completed p50         0.63ms     0.94ms  +0.31ms  +0.25ms to +0.45ms  <0.001  SLOWER

With the builds swapped, the slower one was `faster` in that row. At 240 by 67, a screen full of
Russian text or box lines made the extra write look 0.2 ms slower, and one of English didn't. I ran
each of those once.

### Bug 5: a build that scrolls within margins is said to answer nothing

A build is told `TERM=xterm-256color`, whose terminfo has left and right margins (`smglr`). Here the
candidate is Vim, set to use them to scroll one side of a split.

    seq 5000 > numbers.txt
    cat > split.plan <<'END'
    timeout 500ms
    ready
      shows "5000L"
    action split
      press ctrl+w v
      row 1 shows "|1"
    action scroll
      press ctrl+e 5 times
      row 22 shows {23,24..}
      row 1 shows "|1"
    END
    cat > margins.vim <<'END'
    let &t_ti .= "\e[?69h"
    let &t_CV = "\e[%i%p1%d;%p2%ds"
    END
    vim='vim -u NONE -N -n -i NONE numbers.txt'
    keylag split.plan "$vim" "$vim --cmd 'so margins.vim'"

**Right:** every key is answered. Vim sets the margins to columns 1 and 40, scrolls, and draws the
new line, so the right-hand window stays put. I read that from its output, as I had no xterm to try.

**Seen:** exit 1, with all 50 of the candidate's `scroll` keys unanswered. The tool's screen scrolls
whole rows, as it also does after `tput smglr 0 1; tput indn 1`. No document names this limit.

### Bug 6: a build that opens the terminal itself is killed, and said to have ended

A picker reads its list from standard input, prints the choice, and draws on `/dev/tty`.

    cat > picker.py <<'END'
    import os, tty
    terminal = os.open("/dev/tty", os.O_RDWR)
    tty.setraw(terminal)
    os.write(terminal, b"line 1")
    for line in range(2, 99):
        os.read(terminal, 1)
        os.write(terminal, b"\rline %d" % line)
    END
    picker="sh -c 'exec python3 picker.py < numbers.txt > choice 2> log'"
    keylag E.plan "$picker" "$picker"

**Right:** it's measured, as it is without `exec`, or without `2> log`. README.md's own wrapper uses
`exec`.

**Seen:** exit 2 in every run, with `it ended with signal 1 before it was ready`. It hadn't ended.

### Bug 7: `press shift+;` sends `;`

**Right:** `:`, or a refusal at that line, since it depends on the keyboard. NOTES.md says that keys
are sent as xterm sends them.

**Seen:** the plan is accepted, and the shift is dropped. So a Vim plan with `row 24 shows :` ends
with 3 and no hint of why. `shift+1` sends `1` and `shift+é` sends `é`, though `shift+g` sends `G`.

### More for the owner to decide

9. **A baseline that drops one key hides a large slowdown.** It ignored the first of 20 `j`s, 100 ms
   apart, and took 1 ms for the others. Each redraw counted for the key before, so it got 101 ms. A
   candidate that took 80 ms was `faster`, and the exit was 0. Should a run pass if the baseline's
   median trial left a key unanswered?
10. **Inside tmux, the inner terminal's echo counts.** The candidate was `tmux new 'printf "> ";
    sleep 60'`, which never reads a key. All its typed keys were answered in 0.5 ms, and it passed
    as faster than a working editor in tmux. README.md's part on the echo doesn't mention this.
11. **One dropped key can spoil all the rest,** though NOTES.md says that it doesn't. A plan opened
    and closed a menu four times, and the build ignored only the first key. With `pause 1100ms` all
    eight keys were unanswered, and with the default, six got 600 ms. That follows README.md's rule.
12. **A crash can answer a key.** The last action was `press ctrl+c` with `hides "-- INSERT --"`,
    and Vim died of SIGSEGV on that key in every trial. It cleared the screen as it died, so the key
    was answered. With `allow 1ms` the exit was 0. This adds to point 4.
13. **Some queries get no answer,** though NOTES.md says that they're answered. Among them are the
    terminal's version (`CSI > c`), its size (`CSI 18 t`) and its palette (`OSC 4`). A build that
    waits for one would be timed on that wait.
