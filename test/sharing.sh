#!/bin/sh
# Runs the built program, $PROGRAM, on 100,000 tests that share bodies in various ways, and checks
# what it reports and that it doesn't stall. It starts in an empty folder.
set -eu

tests=100000

# Each command takes about a second of processor time, and one that stalls takes over a minute.
ulimit -t 15

# Checks the reports for old.s and new.s, given each test's reason and the lines of the diff.
check() {
  "$PROGRAM" build old.s old.img
  "$PROGRAM" build new.s new.img
  rm -f runs
  "$PROGRAM" record old.img runs > out
  "$PROGRAM" select new.img runs > out
  cmp reasons out
  "$PROGRAM" diff old.img new.img > out
  cmp changes out
}

change='was `expect r0, 0` and is now `ret`'

seq -f 'test t%g: expect r0, 0' $tests | sed 'a ret' > old.s
{ seq -f 'test t%g:' $tests; echo ret; } > new.s
seq $tests | sed "s/.*/t& $change/" > changes
seq $tests | sed "s/.*/t&: t& $change/" > reasons
check

# Writes a suite in which test t has body number t % $1, which starts with $2. Each body then has $3
# more labels, which start with $4.
suite() {
  awk -v tests=$tests -v bodies="$1" -v line="$2" -v spares="$3" -v prefix="$4" 'BEGIN {
    for (body = 0; body < bodies; body++) {
      for (t = body; t < tests; t += bodies) print "test t" t ":"
      for (n = 0; n < spares; n++) print prefix body "_" n ":"
      print line "\nret"
    }
  }'
}

# Goes from $1 bodies to $2, with $3 spare labels on each. A change is named by the last test that
# shares both its bodies, and diff lists them in the order of the old ones.
regroup() {
  suite "$1" 'expect r0, 0' "$3" old > old.s
  suite "$2" ret "$3" new > new.s
  awk -v tests=$tests -v old="$1" -v new="$2" -v change="$change" 'BEGIN {
    for (t = 0; t < tests; t++) last[t % old, t % new] = t
    for (body = 0; body < new; body++) {
      for (t = body; t < tests; t += new) {
        named = last[t % old, body]
        print "t" t ": t" named " " change > "reasons"
        if (named == t) print t % old, "t" t, change
      }
    }
  }' | sort -s -n -k 1,1 | cut -d ' ' -f 2- > changes
  check
}

regroup 1 $tests 0
regroup 1 1 $tests
regroup 12 13 8000
regroup $tests 2 1
