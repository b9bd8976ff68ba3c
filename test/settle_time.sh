#!/bin/sh
# `settle` watches the farm as it runs. That mustn't cost much more than the running does.
set -eu

# Takes the start of a script, and a time that's just enough for it to settle.
compare() {
  started=$(date +%s)
  printf '%b\nrun %s\n' "$1" "$2" | "$PROGRAM" > out
  allowed=$((4 * ($(date +%s) - started + 1)))

  if ! printf '%b\nsettle %s\n' "$1" "$2" | timeout "$allowed" "$PROGRAM" > out; then
    printf 'not settled within %s s: %s\n' "$allowed" "$1" >&2
    exit 1
  fi
}

compare 'farm 30000 1\nload 1 at 1' 12h
compare 'farm 2 12000\nloss 30%\ntears 5%\ndowntime 1s\nload 1 at 1' 8h
compare 'farm 20000 1\nload 1 at 10000\nload 2 at 20000\nload 3 at 1' 8h
compare 'farm 60000 1\noff 8001-60000\nload 1 at 1' 4h
