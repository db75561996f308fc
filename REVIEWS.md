# Reviews

## 2027-01-07, at 353d760

I ran the built tool on Vim, less, bash, tmux, Python's prompt and scripted editors. I tried
`--fail-fast` with budgets, allowances, `--csv` and its first possible round, and builds that crash,
freeze, flood, write random bytes or leave daemons. I also tried extreme amounts, CR LF and a BOM in
a plan, many key names, text in several scripts, 100,000 keys, and the gaps that README.md names.
There was no panic, hang or leftover process. I found two bugs, and both are wrong passes.

### Bug 1: one slow baseline trial lets a candidate that's 80 times slower pass

This is README.md's example, with the default 10 trials. The candidate takes 30 ms for each typed
character, in every trial. The baseline takes 0.4 ms, apart from its first trial, which takes 40 ms,
as if its caches were cold.

    seq 5000 > numbers.txt; rm -f warm
    cat > cold.sh <<'END'
    [ -e warm ] && exec "$@"
    touch warm
    exec "$@" -c 'autocmd InsertCharPre * sleep 40m'
    END
    vim='vim -u NONE -N -n -i NONE numbers.txt'
    keylag examples/vim.plan "sh cold.sh $vim" "$vim -c 'autocmd InsertCharPre * sleep 30m'"

**Right:** exit 1, or 3 if ten trials can't settle it. SPEC.md asks the tool to tell real slowdowns
from noise, and NOTES.md's rules 6 and 8 say that neither too little data nor a real slowdown is a
pass. One disturbed trial is ordinary, and the baseline always runs first.

**Seen:** exit 0 in three runs of six, with no warning. The others only just failed, with a `p` of
0.009 or 0.010.

    completed p50         0.38ms    30.67ms  +30.29ms  +30.18ms to +30.43ms  0.012  noise
    ...
    No slowdown stands out from the noise.

A scripted editor that went from 5 ms to 50 ms in one action, with one baseline trial at 60 ms,
passed in four runs of eight when the plan had four actions, and in both runs when it had eight.

### Bug 2: a candidate that's frozen in most of its trials passes

Use TICKET.md's plan E, with the default 10 trials. The baseline answers each key in 10 ms. The
candidate answers in 5 ms in its first four trials. In the other six it draws "line 1", and then
answers nothing.

    cat > editor.py <<'END'
    import os, sys, time, tty
    name, ms, good_trials = sys.argv[1], int(sys.argv[2]), int(sys.argv[3])
    with open(name, "a") as starts: starts.write("x")
    tty.setraw(0)
    os.write(1, b"line 1")
    for line in 2, 3, 4:
        os.read(0, 1)
        time.sleep(ms / 1000 if os.path.getsize(name) <= good_trials else 60)
        os.write(1, b"\rline %d" % line)
    time.sleep(60)
    END
    rm -f old new; keylag E.plan "python3 editor.py old 10 10" "python3 editor.py new 5 4"

**Right:** exit 1, or 3. The owner lets a key that's dropped in some trials pass because "the median
trial decides". Here the median trial left every key unanswered, and the baseline never left one.
The same freezes in the baseline give 3.

**Seen:** exit 0 in every run. The candidate's median trial is `>500ms` in all four delays, and each
is called `noise`.

    unanswered keys            0          3      +3      +0 to +3  0.031  noise
    ...
    No slowdown stands out from the noise.

It also passed in two runs of four when its good trials took 10 ms, and in one of four when it froze
in seven trials of ten.

### For the owner to decide

These follow README.md or NOTES.md, but each could hurt a user. I saw them all.

1. **A candidate that drops a key in every trial can meet `budget unanswered keys 0`.** With that
   line among the settings, and four actions, it dropped the last key of a different action each
   time. Each action said `10 of 40  met`, and the exit was 0. Should a budget among the settings
   also hold for the whole trial?
2. **A drifting machine hides a slowdown that's there in every round.** The baseline took 10 ms plus
   1 ms for each round, and the candidate always 3 ms more. With `--trials 40 --fail-fast`, all 40
   rounds ran, and the exit was 0. Should a trial be compared with the other one of its round?
3. **`--fail-fast` can take 23 rounds on a plain failure.** One of four actions went from 5 ms to
   50 ms, and two baseline trials took 60 ms. The ticket promises 20 rounds for a candidate that
   "plainly fails in every trial", and NOTES.md's reading of that leaves this case out.
4. **A crash after the last key isn't mentioned.** A candidate that drew its last change and then
   died of SIGSEGV, in all ten trials, passed. Should a death by a signal be reported?
5. **The echo can still count, though SPEC.md says "never".** A build that draws nothing for any key
   switched the echo on, read 4,203 waiting keys and switched it off. In five runs of ten, its last
   three keys were finished. The other five were refused.
6. **A key can finish too early.** A stalled build wiped its menu and drew it again. The waiting key
   that was to close the menu got 200 ms, though it took 1,500.
7. **Removing a spinner fails a faster candidate.** It completed keys in 21 ms against 42, and was
   `SLOWER` in "first response p50".
8. **Sound builds can get unanswered keys,** so the run can't tell. That happened to bash, typed at
   during `sleep .3`, and to a build that skipped redraws in a plan that goes down and up. README.md
   gives those two. It doesn't give a third: once `❤️`, `👍🏽` or `🇩🇪` is typed in Vim, `cursor after
   {typed}` doesn't hold for the keys that follow.
