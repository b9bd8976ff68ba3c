#!/bin/sh
# Runs the built program, $PROGRAM, on the example and on a large farm.
set -eu

for seed in 1 2 3 4 5; do
  "$PROGRAM" --seed "$seed" "$(dirname "$0")/../examples/orchard.txt" > out
  tail -n 1 out | grep -q ' settled in '
done

"$PROGRAM" > out <<'END'
farm 32 32
loss 30%
repeats 10%
delay 500ms
crashes every 1h
tears 1%
water 1-1024 06:00 30m
load 1 at 1
settle 6h
crashes never
run 1h
show
run 1d
END

# All 1,024 valves run schedule 1, and then none speaks more than once in a longest round.
test "$(grep -cE '^( +1){32}$' out)" = 32
announcements=$(sed -n 's/.* ran 1d: \(.*\) announcements, 0 requests, 0 pieces$/\1/p' out | tr -d ,)
test "$announcements" -le $((1024 * 86))

# Two schedules cross the same farm, and the one that waits starts everywhere with no radio.
"$PROGRAM" > out <<'END'
farm 32 32
loss 30%
crashes every 1h
tears 1%
water 1-1024 00:00 30m
load 10 at 1 from day 2 00:00
water 1-1024 12:00 30m
load 5 at 1024
run 6h
crashes never
loss 100%
run 17h59m59s999ms
show
run 1ms
show
END

test "$(grep -cE '^( +5>10){32}$' out)" = 32
test "$(tail -n 32 out | grep -cE '^( +10\*){32}$')" = 32
