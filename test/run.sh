#!/bin/sh
# Runs the examples in README.md and MACHINE.md with the built program, $PROGRAM, and checks that
# they print what's shown. It starts in an empty folder.
set -eu

project=$(dirname "$0")/..
rerun() { "$PROGRAM" "$@"; }

mkdir examples
cp "$project/examples/thermostat.s" examples
sed -n 's/^    //p' "$project/README.md" > session
grep -v '^\$ ' session > expected
sed -n 's/^\$ //p' session > commands

# The last command finds two failing tests.
code=0
(. ./commands) > printed 2>&1 || code=$?
diff expected printed
[ "$code" = 1 ]

sed -n 's/^    //p' "$project/MACHINE.md" > sample.s
rerun build sample.s sample.img
rerun record sample.img sample.history > printed
printf 'small_square: passed\nran 1 of 1 test, 0 failing\n' | diff - printed
