#!/bin/sh
# A script beyond a limit is refused at once, and one that's exactly at a limit runs.
set -eu

# Takes the line and the limit that the message has to name, and reads the script.
refused() {
  status=0
  timeout 5 "$PROGRAM" > out 2> err || status=$?
  if [ "$status" != 2 ] || [ -s out ] || ! grep -q "^spreader: line $1: .* $2\b" err; then
    echo "exit $status, where line $1 passes the limit of $2" >&2
    exit 1
  fi
}

echo 'farm 65535 65535' | refused 1 1,000,000
echo 'farm 10000 10000' | refused 1 1,000,000
echo 'farm 1000 1000 reach 4294967295' | refused 1 10,000,000
printf 'farm 100 100\nwater 1-10000 06:00 30m\nload 1 at 1\nsettle 1d\n' | refused 2 25,000,000

# The schedules before the mistake would fill 12 GB if they were written out.
{
  echo 'farm 5000 1'
  seq 100000 | sed 's/.*/water 1-5000 06:00 30m\nload & at 1/'
  printf 'water 1-5000 06:00 30m\nwater 1 19:00 30m\nload 100001 at 1\n'
} | refused 200003 25,000,000

printf 'farm 1000 1000\nwater 1-25 06:00 30m\nload 1 at 1\noff 1\nsettle 1h\n' | "$PROGRAM" > out
grep -q 'valve 1 loads schedule 1 (4 pieces)$' out
grep -q ' 999,999 valves still lack a newer schedule$' out

# These are 25 * 400,013 - (1 + 2 + ... + 25) = 10,000,000 pairs.
printf 'farm 400013 1 reach 25\nload 1 at 1\n' | "$PROGRAM" > out
grep -q 'valve 1 loads schedule 1 (1 piece, no waterings)$' out
echo 'farm 400014 1 reach 25' | refused 1 10,000,000

printf 'farm 100 100\nwater 1-2500 06:00 30m\nload 1 at 1\nwater 2501-5000 06:00 30m\nload 2 at 1\n' |
  "$PROGRAM" > out
printf 'day 1 00:00:00  valve 1 loads schedule %s (313 pieces)\n' 1 2 | cmp - out

# Each schedule is like the last with one more watering, so the 2,500th is exactly at the limit.
chain() {
  printf 'farm 100 100\nwater 1 06:00 30m\nload 1 at 1\n'
  seq 2 "$1" | awk '{ print "water " $1 " 06:00 30m\nload " $1 " at 1 like " $1 - 1 }'
}

chain 2500 | "$PROGRAM" > out
tail -n 1 out | grep -q 'valve 1 loads schedule 2500 (313 pieces)$'
chain 2501 | refused 5003 25,000,000
