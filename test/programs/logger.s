; The names in capitals stand for variables, which are named and declared elsewhere.
const channels: word BUFFER
log:
  load r2, r0, COUNT
  load r3, r0, channels
  store r1, r3, r2
  add r2, r2, 1
  store r2, r0, COUNT
  ret
test default_setpoint:
  load r1, r0, SETPOINT
  expect r1, 20
  ret
test new_setpoint:
  set r1, 25
  store r1, r0, SETPOINT
  load r2, r0, SETPOINT
  expect r2, 25
  ret
test logs_one:
  set r1, 7
  call log
  load r1, r0, BUFFER
  expect r1, 7
  ret
test starts_empty:
  load r1, r0, COUNT
  expect r1, 0
  ret
