; Variables whose new names in borderline_new.s are only just renamings, or only just not.
var a: word 0
var b: word 0
var c: word 0
var spare: word 0
var d: word 0
var p: word d
const k: word 1
test added: push a
  ret
test uses_a: push a
  ret
test uses_b: push b
  ret
test renamed: push c
  ret
test leaves: push c
  ret
test leaves_too: push c
  ret
test holds: load r1, r0, p
  ret
test line: push d
  ret
test fails: expect r0, 1
  ret
test spins: jump spins
test before: call helper
  ret
helper: set r1, 1
  ret
test table: load r1, r0, k
  ret
