# Notes

## Rules that always hold
1. A stall can't hide my later waits, even when my plan comes back to a screen that it has already
   shown: keys are typed on a fixed schedule, each delay is counted from when its key was due, and a
   redraw counts for the earlier key, by the rule and within the limits in README.md.
2. No key goes missing: each is counted once, as answered, merged or unanswered. An unanswered key
   ranks as slower than any other, and no allowance excuses it, so dropping slow keys can't make a
   build look faster.
3. The echo of keylag's own terminal doesn't count as the program's response, by the rule and within
   the limits in README.md. Where keylag can't tell the two apart, it refuses the run.
4. A key isn't called finished without proof: the screen has to change after it was typed.
5. Both builds get the same number of whole trials, and every trial that ran is counted.
6. Noise isn't called a slowdown, even when `--fail-fast` looks after every round.
7. Whatever the plan's allowances and budgets say, a run is never a pass if:
   - the test finds a slowdown beyond its allowance, or the candidate's median trial is over a
     budget. README.md's limits say which slowdowns the test can miss.
   - a slowdown is plain in every trial of the candidate, even if a fifth of the baseline's trials
     were disturbed.
   - there's too little data, or nothing to compare the candidate with.
   - a build crashed, or most of the candidate's trials left a key unanswered.
   - it was stopped early. Its report then names what was slower or over budget.

## Other rules

### Plans
- Actions that share a name are reported as one, but each has its own last key for the rule on
  coming back to a screen.
- The two amounts around `or` may be of either kind, in either order.
- A budget that's longer than the timeout is refused even if every action has its own in its place.
- Keys are sent as a plain xterm sends them, so `ctrl+enter` is `enter`, and `alt+X` means `alt+x`.
  A key that would send nothing, such as `f21`, is refused.

### Builds
- A build gets `TERM=xterm-256color` and no `COLUMNS` or `LINES`, and some of its terminal queries
  are answered, such as the cursor's position and the default colors.
- A build that never gets ready ends the run with 2, and its screen is shown.
- After a trial a build is paused, gets SIGHUP and is resumed, and within a second it's killed with
  all that it started. One that's already dying of a crash, as while it dumps core, has crashed. It
  gets a minute to end, and is then killed, which hides the crash.

### Keys and redraws
- A redraw is all the output that one wake-up finds, up to 64 KB, or one synchronized update. A
  change that comes and goes within it was never visible, and doesn't count. While an update is
  unfinished, the screen is what was drawn before it.
- A redraw "shows" an earlier key's change even if that was on the screen already. That can leave a
  later key unanswered, but can't finish it early.
- A later action doesn't wait for the one before to be seen to end. So one dropped or slow key
  doesn't spoil the rest, unless the plan comes back to a screen.
- When several waiting keys expect the same change, one appearance proves only the oldest.
- Once the build is seen to pass a key that has run out of time, that key's change is like any other
  output.
- Each byte after the first key is charged to one key: the last that its redraw counts for, or else
  the oldest that can still finish and hasn't been overtaken, or else the last one typed. So a clock
  or a spinner adds to the bytes.

### Verdicts
- The same measurements always get the same verdict.
- Of two middle trials, the median is the one with the lower value.
- For allowances, the test is run again just once, with every row's added, even where a row wasn't
  slower. A percentage is of each baseline trial's own value. One that rounds down to nothing in
  every trial is an allowance of zero.
- If keylag's own work is too little to change the order of any two trials, it accounts for nothing.
- The odds that `--fail-fast` needs grow with the round and, for a slowdown, with the number of
  actions, but don't depend on `--trials`.
