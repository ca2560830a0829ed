; borderline_old.s, with its variables renamed, some lines edited and a test renamed.
var x: word 0
var y: word 0
var z: word 0
var spare: word 0
var v: word 0
var w: word 0
var p: word w
const k: word 1, 2
test added: push y
  push x
  ret
test uses_a: push x
  ret
test uses_b: push y
  ret
test renamed: push z
  ret
test leaves: push spare
  ret
test leaves_too: push spare
  ret
test holds: load r1, r0, p
  ret
test line: push v
  ret
test fails: expect r0, 1
  ret
test spins: jump spins
test after: call helper
  ret
helper: set r1, 2
  ret
test table: load r1, r0, k
  ret
