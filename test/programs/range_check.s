; A routine whose return is reached by falling into it, or by a jump.
accept:
  set r2, 100
  bge r1, r2, .error
.done:
  ret
.error:
  set r1, 0
  jump .done
