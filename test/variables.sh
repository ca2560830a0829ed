#!/bin/sh
# Runs the built program, $PROGRAM, on 65,536 variables of one word each and 10,000 tests, and checks
# exactly which tests each edit selects. It starts in an empty folder.
set -eu

variables=65536
tests=10000

# Writes the firmware. Test t loads variable 6t, stores to the next, and stores to the last of all,
# which it expects to find as it was at first. With moved=1 the variables are in reverse order. The
# other settings name the variables to give another first value, and one to leave with no words.
# $rename is a script for sed that's then run on the source.
rename=
firmware() {
  awk -v variables=$variables -v tests=$tests \
    -v moved="$1" -v changed="$2" -v also_changed="$3" -v emptied="$4" 'BEGIN {
    for (i = 0; i < variables; i++) {
      v = moved ? variables - 1 - i : i
      print "var v" v ":" (v == emptied ? "" : " word " (v == changed || v == also_changed ? 0 : v))
    }
    last = variables - 1
    for (t = 0; t < tests; t++) {
      print "test t" t ":\n load r1, r0, v" 6 * t "\n store r1, r0, v" 6 * t + 1
      print " load r2, r0, v" last "\n expect r2, " last "\n store r1, r0, v" last "\n ret"
    }
  }' | sed "$rename" > fw.s
  "$PROGRAM" build fw.s fw.img
}

firmware 0 -1 -1 -1
[ "$("$PROGRAM" record fw.img runs | tail -n 1)" = "ran $tests of $tests tests, 0 failing" ]

echo 'var one_more: zeros 1' >> fw.s
if "$PROGRAM" build fw.s fw.img 2> message; then exit 1; fi
grep -q "fw.s:$(grep -c '' fw.s): too many words in variables" message

firmware 1 -1 -1 -1
[ "$("$PROGRAM" record fw.img runs)" = "ran 0 of $tests tests, 0 failing" ]

firmware 0 600 1201 1801
"$PROGRAM" select fw.img runs > out
diff - out << END
t100: v600[0] was 0x258 and is now 0
t300: v1801[0] was 0x709 and is now past the end
END

# Every variable is renamed, and moves.
cp fw.img before.img
rename='s/ v\([0-9]\)/ w\1/'
firmware 1 600 1201 1801
[ -z "$("$PROGRAM" diff before.img fw.img)" ]
"$PROGRAM" select fw.img runs | diff out -

firmware 1 -1 -1 -1
[ "$("$PROGRAM" record fw.img runs)" = "ran 0 of $tests tests, 0 failing" ]
"$PROGRAM" show runs t1 | grep -qx 'wrote w7\[0\]'

# They're renamed again, and one test now stores to the variable that every test uses.
rename='s/ v\([0-9]\)/ x\1/; s/r0, x601$/r0, x65535/'
firmware 0 -1 -1 -1
"$PROGRAM" select fw.img runs > out
diff - out << 'END'
t100: t100+1 was `store r1, r0, w601` and is now `store r1, r0, x65535`
END

# Writes two rings of variables, each of which holds the address of the next. Their names start with
# $1, and the last test uses ring $2.
rings() {
  awk -v size=$((variables / 2)) -v prefix="$1" -v ring="$2" 'BEGIN {
    for (i = 0; i < size; i++) {
      print "var " prefix "a" i ": word " prefix "a" (i + 1) % size
      print "var " prefix "b" i ": word " prefix "b" (i + 1) % size
    }
    for (t = 0; t < 2; t++) print "test t" t ": push " prefix "a0\n push " prefix "b0\n ret"
    print "test edited: load r1, r0, " prefix ring "0\n ret"
  }' > fw.s
  "$PROGRAM" build fw.s fw.img
}

# Each renaming is found only by way of the one before it.
rings old_ a
cp fw.img before.img
"$PROGRAM" record fw.img runs > out
rings new_ b
change='edited was `load r1, r0, old_a0` and is now `load r1, r0, new_b0`'
[ "$("$PROGRAM" diff before.img fw.img)" = "$change" ]
[ "$("$PROGRAM" select fw.img runs)" = "edited: $change" ]
