; Variables and a routine that edits_new.s renames, parts and joins.
var a: word 0
var b: word 0
var low: word 10
var high: word 90
var buf: zeros 2
var left: word 3
var right: word 3
const ports: word b
f: set r1, 1
  ret
test edited: load r1, r0, a
  ret
test first: load r1, r0, a
  store r1, r0, a
  ret
test second: load r1, r0, b
  store r1, r0, b
  ret
test port: load r1, r0, ports
  ret
test limits: load r1, r0, low
  load r2, r0, low
  load r3, r0, low
  ret
test top: load r1, r0, high
  load r2, r0, high
  ret
test receive: store r0, r0, buf
  ret
test send: store r0, r0, buf
  ret
test left_side: load r1, r0, left
  store r1, r0, left
  ret
test right_side: load r1, r0, right
  ret
test one: call f
  ret
test two: call f
  ret
