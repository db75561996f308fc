# Notes

## Open questions
- **Is a key merged or unanswered if its own change never showed, but a later action's did?** From
  outside, a build that dropped the key looks like one that skipped a redraw. It counts as
  unanswered, unless the plan says that the later change proves it too.
- **Is the first response the first byte, or the first cell that changes?** It's the first byte.
  The visible effect is what the completed change times.

## Rules that always hold
1. A stall can't hide my later waits: keys are typed on a fixed schedule, and each delay is counted
   from when its key was due.
2. No key goes missing: each is counted once, as answered, merged or unanswered.
3. The terminal's own echo never counts as the program's response.
4. A key isn't called finished without proof: the screen has to change after it was typed.
5. Dropping slow keys can't make a build look faster: an unanswered key ranks as slower than any
   other.
6. Noise isn't called a slowdown, and too little data isn't called a pass.
