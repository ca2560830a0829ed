#!/bin/sh
# Runs the built program, $PROGRAM, on 100,000 tests that come to share one body, and checks what it
# reports and that it doesn't stall. It starts in an empty folder.
set -eu

tests=100000

# Each command takes about a second of processor time, and one that stalls takes over a minute.
ulimit -t 15

# Checks the reports for old.s and new.s, given each test's reason and the lines of the diff.
check() {
  "$PROGRAM" build old.s old.img
  "$PROGRAM" build new.s new.img
  rm -f runs
  "$PROGRAM" record old.img runs > out
  "$PROGRAM" select new.img runs > out
  cmp reasons out
  "$PROGRAM" diff old.img new.img > out
  cmp changes out
}

change='was `expect r0, 0` and is now `ret`'

seq -f 'test t%g: expect r0, 0' $tests | sed 'a ret' > old.s
{ seq -f 'test t%g:' $tests; echo ret; } > new.s
seq $tests | sed "s/.*/t& $change/" > changes
seq $tests | sed "s/.*/t&: t& $change/" > reasons
check
