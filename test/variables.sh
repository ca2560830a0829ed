#!/bin/sh
# Runs the built program, $PROGRAM, on 65,536 variables of one word each and 10,000 tests, and checks
# exactly which tests each edit selects. It starts in an empty folder.
set -eu

variables=65536
tests=10000

# Builds the firmware. Test t loads variable 6t, stores to the next, and stores to the last of all,
# which it expects to find as it was at first. Variable n holds n. Each argument is a setting:
#   prefix=P        the variables' names start with P, and not with v
#   order=reversed  they're declared from last to first
#   zeroed=N,M      these hold 0
#   emptied=N       this one has no words
#   strays=T        this test stores to the last variable in place of its own
firmware() {
  awk -v variables=$variables -v tests=$tests -v prefix=v -v emptied=-1 -v strays=-1 'END {
    split(zeroed, numbers, ",")
    for (i in numbers) is_zeroed[numbers[i]] = 1

    last = variables - 1
    for (i = 0; i <= last; i++) {
      n = order == "reversed" ? last - i : i
      print "var " prefix n ":" (n == emptied ? "" : " word " (n in is_zeroed ? 0 : n))
    }
    for (t = 0; t < tests; t++) {
      print "test t" t ":\n load r1, r0, " prefix (6 * t)
      print " store r1, r0, " prefix (t == strays ? last : 6 * t + 1)
      print " load r2, r0, " prefix last "\n expect r2, " last
      print " store r1, r0, " prefix last "\n ret"
    }
  }' "$@" /dev/null > fw.s
  "$PROGRAM" build fw.s fw.img
}

firmware
[ "$("$PROGRAM" record fw.img runs | tail -n 1)" = "ran $tests of $tests tests, 0 failing" ]

echo 'var one_more: zeros 1' >> fw.s
if "$PROGRAM" build fw.s fw.img 2> message; then exit 1; fi
grep -q "fw.s:$(grep -c '' fw.s): too many words in variables" message

firmware order=reversed
[ "$("$PROGRAM" record fw.img runs)" = "ran 0 of $tests tests, 0 failing" ]

# Test 100 loads variable 600. Tests 200 and 300 only store to 1201 and 1801.
firmware zeroed=600,1201 emptied=1801
"$PROGRAM" select fw.img runs > out
diff - out << END
t100: v600[0] was 0x258 and is now 0
t300: v1801[0] was 0x709 and is now past the end
END

# Every variable is renamed, and moves.
cp fw.img before.img
firmware prefix=w order=reversed zeroed=600,1201 emptied=1801
[ -z "$("$PROGRAM" diff before.img fw.img)" ]
"$PROGRAM" select fw.img runs | diff out -

# Those words are put back, so the renamed firmware needs no test to be run.
firmware prefix=w order=reversed
[ "$("$PROGRAM" record fw.img runs)" = "ran 0 of $tests tests, 0 failing" ]
"$PROGRAM" show runs t1 | grep -qx 'wrote w7\[0\]'

# They're renamed again, and one test now stores to the variable that every test uses.
firmware prefix=x strays=100
"$PROGRAM" select fw.img runs > out
diff - out << 'END'
t100: t100+1 was `store r1, r0, w601` and is now `store r1, r0, x65535`
END

# Writes two rings of variables, each of which holds the address of the next. The settings are:
#   prefix=P  the variables' names start with P
#   ring=R    the last test uses this ring, a or b
rings() {
  awk -v size=$((variables / 2)) 'END {
    for (i = 0; i < size; i++) {
      print "var " prefix "a" i ": word " prefix "a" (i + 1) % size
      print "var " prefix "b" i ": word " prefix "b" (i + 1) % size
    }
    for (t = 0; t < 2; t++) print "test t" t ": push " prefix "a0\n push " prefix "b0\n ret"
    print "test edited: load r1, r0, " prefix ring "0\n ret"
  }' "$@" /dev/null > fw.s
  "$PROGRAM" build fw.s fw.img
}

# Each renaming is found only by way of the one before it.
rings prefix=old_ ring=a
cp fw.img before.img
"$PROGRAM" record fw.img runs > out
rings prefix=new_ ring=b
change='edited was `load r1, r0, old_a0` and is now `load r1, r0, new_b0`'
[ "$("$PROGRAM" diff before.img fw.img)" = "$change" ]
[ "$("$PROGRAM" select fw.img runs)" = "edited: $change" ]
