; Code and tests that use variables in each way. The variables and constants are declared elsewhere.
push_sample:
  load r2, r0, count
  store r1, r2, samples
  add r2, r2, 1
  store r2, r0, count
  ret
quiet:
  set r1, 0
  ret
loud:
  set r1, 1
  ret
alarm:
  load r2, r0, hook
  jump r2
test default_setpoint:
  load r1, r0, setpoint
  expect r1, 20
  ret
test own_setpoint:
  set r1, 25
  store r1, r0, setpoint
  load r2, r0, setpoint
  expect r2, 25
  ret
test two_samples:
  load r1, r0, limit
  call push_sample
  call push_sample
  load r1, r0, count
  expect r1, 2
  ret
test last_sample:
  set r2, 3
  store r2, r2, samples
  ret
test default_alarm:
  call alarm
  expect r1, 0
  ret
test own_alarm:
  set r1, loud
  store r1, r0, hook
  call alarm
  expect r1, 1
  ret
test log_start:
  load r1, r0, log
  expect r1, 7
  ret
test log_size:
  set r1, #log
  expect r1, 3
  ret
test first_mode:
  load r1, r0, mode
  ret
test plain_ram:
  set r1, 9
  store r1, r0, 0
  load r1, r0, count
  expect r1, 0
  ret
