# For Vim, on a file whose lines are "1" to "5000".
size 80 24
every 47ms

ready
  row 24 shows "5000L"

action cursor down
  press j 10 times
  cursor at {2,3..} 1

action page down
  press ctrl+f 10 times
  row 1 shows {22,43..}
  row 23 shows {44,65..}

action open a line
  press O
  shows "-- INSERT --"

action typing
  type "hello, world"
  cursor after {typed}
