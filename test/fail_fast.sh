#!/bin/sh
# Tries --fail-fast on real builds, and on a plan of many actions.
. "$(dirname "$0")/expecting.sh"

# Sets `rounds` from the line in this file that says that the run was stopped.
expect_stopped() {
  rounds=$(sed -n 's/^Stopped after \([0-9]*\) of 1000 trials\.$/\1/p' "$1")
  [ -n "$rounds" ] && [ "$rounds" -le 20 ] || { echo "not stopped in time"; tail "$1"; exit 1; }
}

printf 'pause 10ms\ntimeout 20s\nstartup 60s\nready\nshows ">"\n' > plan
printf 'action a\ntype a\ncursor after a\n' >> plan
expect_exit 1 plan "$toy" "$toy --delay 200" --fail-fast --trials 1000 --csv
expect_stopped err
[ "$(wc -l < out)" -eq $((1 + 2 * rounds)) ]

# 200 actions, for builds that answer none of their keys. Only the last has a budget.
printf 'every 20us\npause 100us\ntimeout 10ms\nstartup 60s\nready\nshows ">"\n' > plan
for number in $(seq 200); do
  printf 'action a%s\npress j 10 times\nshows "line {1,2..}"\n' "$number"
done >> plan
echo 'budget unanswered keys 9' >> plan
expect_exit 1 plan "$toy --mute --batch" "$toy --mute --batch" --fail-fast --trials 1000
expect_stopped out
[ "$(grep -cE "^(baseline|candidate) +$((10 * rounds)) " out)" = 400 ]
[ "$(tail -n 2 out)" = "The candidate is over budget.
  a200: unanswered keys" ]
