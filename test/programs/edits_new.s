; edits_old.s, with every variable renamed, and edits that could pass for renamings.
var y: word 0
var x: word 0
var min: word 10
var max: word 90
var rx: zeros 1
var tx: zeros 1
var both: word 3
const ports: word x
g: set r1, 2
  ret
h: set r1, 2
  ret
test edited: load r1, r0, y
  ret
test first: load r1, r0, x
  store r1, r0, x
  ret
test second: load r1, r0, y
  store r1, r0, y
  ret
test port: load r1, r0, ports
  ret
test limits: load r1, r0, min
  load r2, r0, min
  load r3, r0, max
  ret
test top: load r1, r0, max
  load r2, r0, max
  ret
test receive: store r0, r0, rx
  ret
test send: store r0, r0, tx
  ret
test left_side: load r1, r0, both
  store r1, r0, both
  ret
test right_side: load r1, r0, both
  ret
test one: call g
  ret
test two: call h
  ret
