; A thermostat's firmware, with its tests. Arguments and results are in r1.

define setpoint 0x10            ; its address in RAM
define hysteresis 2

const degrees:                  ; the temperature at each 32nd step of the sensor
  word 0, 6, 12, 17, 21, 26, 33, 45

const commands:                 ; a letter and its handler, and then a 0
  word '+', warmer
  word '-', cooler
  word 0

const check_text: word "123456789", 0

; Turns a reading from 0 to 255 into degrees.
to_degrees:
  shr r1, r1, 5
  load r1, r1, degrees
  ret

; Returns 1 if the heater should run at this reading.
wants_heat:
  call to_degrees
  add r1, r1, hysteresis
  load r2, r0, setpoint
  blt r1, r2, .cold
  set r1, 0
  ret
.cold:
  set r1, 1
  ret

; Runs the command with this letter, and returns 1 if there is one.
dispatch:
  set r2, commands
.next:
  load r3, r2, 0
  beq r3, r0, .unknown
  add r2, r2, 2
  bne r3, r1, .next
  load r3, r2, -1
  call r3
  set r1, 1
  ret
.unknown:
  set r1, 0
  ret

warmer:
  load r1, r0, setpoint
  add r1, r1, 1
  store r1, r0, setpoint
  ret

cooler:
  load r1, r0, setpoint
  sub r1, r1, 1
  store r1, r0, setpoint
  ret

; Returns the CRC-8 of a text that ends with a 0.
crc8:
  set r2, 0
.byte:
  load r3, r1, 0
  beq r3, r0, .done
  add r1, r1, 1
  xor r2, r2, r3
  set r4, 8
.bit:
  shl r2, r2, 1
  and r3, r2, 0x100
  beq r3, r0, .clear
  xor r2, r2, 0x107
.clear:
  sub r4, r4, 1
  bne r4, r0, .bit
  jump .byte
.done:
  set r1, r2
  ret

test lowest_reading:
  set r1, 0
  call to_degrees
  expect r1, 0
  ret

test highest_reading:
  set r1, 255
  call to_degrees
  expect r1, 45
  ret

test heats_a_cold_room:
  set r1, 20
  store r1, r0, setpoint
  set r1, 70
  call wants_heat
  expect r1, 1
  ret

test rests_in_a_warm_room:
  set r1, 20
  store r1, r0, setpoint
  set r1, 130
  call wants_heat
  expect r1, 0
  ret

test plus_raises_the_setpoint:
  set r1, '+'
  call dispatch
  load r1, r0, setpoint
  expect r1, 1
  ret

test minus_lowers_the_setpoint:
  set r1, 20
  store r1, r0, setpoint
  set r1, '-'
  call dispatch
  load r1, r0, setpoint
  expect r1, 19
  ret

test unknown_command:
  set r1, '?'
  call dispatch
  expect r1, 0
  ret

test crc_check_value:
  set r1, check_text
  call crc8
  expect r1, 0xf4
  ret
