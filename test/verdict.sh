#!/bin/sh
# Takes the built program from a plan to its verdict, on real builds and on a very large plan.
. "$(dirname "$0")/expecting.sh"

cat > plan <<'END'
pause 50ms
timeout 20s
startup 60s
ready
  shows ">"
action typing
  type abc
  cursor after {typed}
END
expect_exit 1 plan "$toy" "$toy --delay 150"
expect_line out '^completed p50 .* SLOWER$'
expect_line out '^The candidate is slower'

printf 'allow 15s\nbudget bytes drawn 3\n' >> plan
expect_exit 0 plan "$toy" "$toy --delay 150"
expect_line out '^completed p50 .* allowed$'
expect_line out '^budget bytes drawn +3 +3 +0 of 10 +met$'

# The keys stay on schedule through a flood of redraws, so their lateness wouldn't give it away.
printf 'size 160 50\ntimeout 10ms\nstartup 60s\nready\nshows y\naction a\npress j\nshows x\n' > plan
flood="yes '$(printf 'y\033[?2026l')'"
expect_exit 3 plan "$flood" "$flood" --trials 1
expect_line out '^The candidate kept the tool from reading for up to [0-9.]+ms'

# A plan that would take all the memory is refused, and no build is started.
printf 'ready\nshows x\naction down\npress j 99999999999 times\nshows {1,2..}\n' > plan
expect_exit 2 plan "touch started" "touch started"
expect_line err '^keylag: plan:4: .* 100000$'
[ ! -e started ]

# 200 actions of 500 keys each, on a large screen, for builds that answer none of them.
printf 'size 400 120\nevery 20us\npause 1ms\ntimeout 50ms\nstartup 60s\nready\nshows ">"\n' > plan
for number in $(seq 200); do
  printf 'action a%s\npress j 500 times\nshows "line {1,2..}"\n' "$number"
done >> plan
expect_exit 3 plan "$toy --mute --batch" "$toy --mute --batch" --trials 2
[ "$(grep -cE '^(baseline|candidate) +1000 +0 +0 +1000$' out)" = 400 ]
expect_line out 'both builds left keys unanswered'

# The same plan, with every line that it could have for each of its actions.
for number in $(seq 200); do
  printf 'action a%s\npress j 500 times\nshows "line {1,2..}"\nallow 1ms\n' "$number"
  for row in 'first response p50' 'completed p50' 'completed p95' 'completed max'; do
    printf 'allow %s 2ms or 10%%\nbudget %s 50ms\n' "$row" "$row"
  done
  printf 'budget unanswered keys 0\nbudget bytes drawn 0\n'
done > actions
head -n 7 plan | cat - actions > tolerant
expect_exit 3 tolerant "$toy --mute --batch" "$toy --mute --batch" --trials 1
[ "$(grep -cE '^allow .* 2ms or 10%$' out)" = 800 ]
[ "$(grep -cE "^budget .* 1 of 1 +can't tell$" out)" = 1000 ]
[ "$(grep -cE '^  a[0-9]+: first response p50, .*, unanswered keys$' out)" = 200 ]
