# Notes

## Open questions
- Should the tool's own work also keep a budget from being `OVER`? The ticket only names slowdowns.
  It does for now, since it's the same wrong failure.
- Should a run pass if the tool's own work in the baseline's delays could hide a slowdown? It does
  for now. Otherwise two equal builds that draw in several writes might never pass.

## Rules that always hold
1. A stall can't hide my later waits, even when my plan comes back to a screen that it has already
   shown: keys are typed on a fixed schedule, each delay is counted from when its key was due, and a
   redraw counts for the earlier key, by the rule and within the limits in README.md.
2. No key goes missing: each is counted once, as answered, merged or unanswered.
3. The echo of the tool's own terminal doesn't count as the program's response, by the rule and
   within the limits in README.md. Where the tool can't tell the two apart, it refuses the run. It
   can't see the echo of a terminal inside the build, such as tmux's.
4. A key isn't called finished without proof: the screen has to change after it was typed.
5. Dropping slow keys can't make a build look faster: an unanswered key ranks as slower than any
   other.
6. Noise isn't called a slowdown, even when `--fail-fast` looks after every round, and too little
   data isn't called a pass.
7. A run with nothing to compare the candidate with is never a pass.
8. A run never passes if the candidate's median trial is over a budget, or if the test finds a
   slowdown beyond its allowance. README.md's limits say which slowdowns it can miss.
9. No allowance excuses an unanswered key, and neither an allowance nor a budget makes a pass out of
   too little data.
10. A run that's stopped early is never a pass, and its report names what was slower or over budget.
11. Both builds get the same number of whole trials, and every trial that ran is counted.
12. A fifth of the baseline's trials being disturbed can't hide a slowdown that's plain in every
    trial of the candidate.
13. A run never passes if a build crashed, or if most of the candidate's trials left a key
    unanswered.

## Other rules
- A redraw is all the output that one wake-up finds, up to 64 KB, or one synchronized update. A
  change that comes and goes within it was never visible, and doesn't count. While an update is
  unfinished, the screen is what was drawn before it.
- A redraw "shows" an earlier key's change even if that was on the screen already. That can leave a
  later key unanswered, but can't finish it early.
- A later action doesn't wait for the one before to be seen to end. So one dropped or slow key
  doesn't spoil the rest, unless the plan comes back to a screen.
- When several waiting keys expect the same change, one appearance proves only the oldest.
- Once the build is seen to pass a key that has run out of time, that key's change is like any other
  output.
- Each byte after the first key is charged to one key: the last that its redraw counts for, or else
  the oldest that can still finish and hasn't been overtaken, or else the last one typed. So a clock
  or a spinner adds to the bytes, and can be a first response.
- Actions that share a name are reported as one, but each has its own last key for the rule on
  coming back to a screen.
- A real slowdown with no allowance fails the comparison, however small, unless the tool's own work
  could account for it. More unanswered keys are a slowdown, and more bytes aren't.
- For allowances, the test is run again just once, with every row's added, even where a row wasn't
  slower. A percentage is of each baseline trial's own value. One that rounds down to nothing in
  every trial is an allowance of zero.
- A key that's unanswered in half of the trials or fewer doesn't keep a row from being `allowed`.
  The median trial decides.
- The two amounts around `or` may be of either kind, in either order.
- A budget that's longer than the timeout is refused even if every action has its own in its place.
- The tool can't tell if a build crashed, if one ended before its keys were done, if both builds
  leave keys of the same action unanswered in their median trial, if the baseline's leaves all of an
  action's keys unanswered, if even a clean split of the trials could be chance, or if most of the
  candidate's trials left a key unanswered. The report's ending gives the first of these that
  applies, and then any row or budget that it can't tell about. A slowdown that stands, or a budget
  that's `OVER`, still exits with 1.
- If most of the candidate's trials left a key unanswered, the report says how many whatever the
  exit.
- Of two middle trials, the median is the one with the lower value.
- A build that never gets ready ends the run with 2, and its screen is shown.
- Keys are sent as a plain xterm sends them, so `ctrl+enter` is `enter`, and `alt+X` means `alt+x`.
  But `shift` is dropped from characters other than a to z. A key that would send nothing, such as
  `f21`, is refused.
- A build gets `TERM=xterm-256color` and no `COLUMNS` or `LINES`, and some of its terminal queries
  are answered, such as the cursor's position and the default colors.
- After a trial a build is paused, gets SIGHUP and is resumed, and within a second it's killed with
  all that it started.
- A build that's already dying of a crash when its trial ends, as while it dumps core, has crashed.
  It gets a minute to end, and is then killed, which hides the crash.
- A key is as punctual after a long pause as after a short one, whether or not the build is drawing,
  and under `nice` too.
- The tool's own work only has to account for the part of a slowdown that's beyond its allowance.
  Work that's too little to change the order of any two trials accounts for nothing.
- The same measurements always get the same verdict.
- `--fail-fast` asks for more evidence than the report does, so it can go on past a round whose
  report would have failed. The odds that it needs grow with the round and, for a slowdown, with the
  number of actions, but don't depend on `--trials`.
- A candidate "plainly fails in every trial" if, in one row, each of its trials is over the budget,
  or is above every one of the baseline's plus the allowance, without the tool's own work.
- `--fail-fast` doesn't stop for a build that crashed or ended early, unless the keys that it left
  unanswered make the candidate slower or over budget.
