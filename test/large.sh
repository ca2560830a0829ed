#!/bin/sh
# Runs the built program, $PROGRAM, on a firmware of over a million instructions, a table of a million
# words and 10,000 tests, and checks exactly which tests each edit selects.
set -eu

routines=50000
tests=10000
calls=200  # by each test

# Writes the firmware. Test t calls `calls` routines, from number 5t on, and reads word 100t of the
# table. Each argument is a setting:
#   order=reversed     the routines are laid out from last to first
#   changed_routine=N  this routine adds another number
#   changed_word=N     this word of the table is 0
firmware() {
  awk -v routines=$routines -v tests=$tests -v calls=$calls \
    -v changed_routine=-1 -v changed_word=-1 'END {
    for (i = 0; i < routines; i++) {
      r = order == "reversed" ? routines - 1 - i : i
      print "f" r ":\n set r2, 20\n.loop:"
      for (k = 0; k < 4; k++) {
        print " add r1, r1, " (r == changed_routine ? 0 : r + 1) "\n and r3, r1, " 2 ^ k
        print " beq r3, r0, .skip" k "\n mul r1, r1, 3\n.skip" k ":"
      }
      print " sub r2, r2, 1\n bne r2, r0, .loop\n sub r4, r4, 1\n bne r4, r0, f" (r + 1) % routines
      print " ret"
    }
    print "const table:"
    for (w = 0; w < 100 * tests; w++) print " word " (w == changed_word ? 0 : w + 1)
    for (t = 0; t < tests; t++) {
      print "test t" t ":\n set r1, " 100 * t "\n load r1, r1, table\n set r4, " calls
      print " call f" 5 * t "\n ret"
    }
  }' "$@" /dev/null > fw.s
  "$PROGRAM" build fw.s fw.img
}

firmware
"$PROGRAM" record fw.img runs > out
[ "$(tail -n 1 out)" = "ran $tests of $tests tests, 0 failing" ]

# Plain bit sets would take about 2 GB.
[ $(($(wc -c < runs) - $(wc -c < fw.img))) -lt 10000000 ]

firmware order=reversed
"$PROGRAM" select fw.img runs > out
[ ! -s out ]
[ "$("$PROGRAM" record fw.img runs)" = "ran 0 of $tests tests, 0 failing" ]

firmware changed_routine=30000 changed_word=700
"$PROGRAM" select --names fw.img runs > out
{ echo 7; seq 5961 6000; } | sed 's/^/t/' | diff - out
[ "$("$PROGRAM" record fw.img runs | tail -n 1)" = "ran 41 of $tests tests, 0 failing" ]
