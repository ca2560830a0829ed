; A loop that leaves by a branch, or by falling into its last label.
const keys: word 5, 7, 0
find:
  set r2, keys
.next:
  load r3, r2, 0
  beq r3, r0, .done
  add r2, r2, 1
  bne r3, r1, .next
.done:
  set r1, r3
  ret
