// What's selected when instructions and constants change. labels.tests, variables.tests,
// renaming.tests and allowance.tests have the other kinds of change.
import ./helpers { names, reasons, thermostat }

fn after_replacing(part: Str, by: Str) -> List<Text> {
  expect thermostat.contains(part)
  names(thermostat, thermostat.replace(part, by))
}

test "a changed instruction selects the tests that ran it" {
  expect after_replacing("0x107", "0x11d") == ["crc_check_value"]
  expect after_replacing("hysteresis 2", "hysteresis 3")
    == ["heats_a_cold_room", "rests_in_a_warm_room"]
  expect after_replacing(".cold:", ".cold: set r5, 1") == ["heats_a_cold_room"]
  expect after_replacing("expect r1, 45", "expect r1, 44") == ["highest_reading"]
}

test "a changed word selects the tests that read it, and not those that read its neighbors" {
  expect after_replacing("6, 12, 17", "6, 13, 17") == ["heats_a_cold_room"]
  expect after_replacing("6, 12, 17", "7, 12, 18").is_empty()
  expect after_replacing("33, 45", "33") == ["highest_reading"]
  expect after_replacing("33, 45", "33, 45, 60").is_empty()
}

test "a word that's added to a constant selects only a test that uses its size" {
  original = "test counts: push #k | ret | test reads: load r1, r0, k | ret | const k: word 1"
  expect reasons(original, "{original}, 2")
    == [("counts", "counts was `push 1` and is now `push 2`")]
}

test "a handler that's called through a table" {
  expect after_replacing("sub r1, r1, 1", "sub r1, r1, 2") == ["minus_lowers_the_setpoint"]
  expect after_replacing("'+', warmer", "'+', cooler") == ["plus_raises_the_setpoint"]
  expect after_replacing("  word 0\n", "  word '*', warmer, 0\n") == ["unknown_command"]
}

test "moving or renaming selects nothing" {
  expect names(thermostat, "const first: word 1, 2 | unused: push first | ret | {thermostat}")
    .is_empty()
  expect after_replacing(each("crc8", "degrees", "warmer", "next"), "renamed").is_empty()
}

test "a branch with a new target selects a test that ran it without taking it" {
  rest = "ret | a: ret | b: ret"
  expect reasons("test t: bne r0, r0, a | {rest}", "test t: bne r0, r0, b | {rest}")
    == [("t", "t was `bne r0, r0, a` and is now `bne r0, r0, b`")]
}

test "a routine that moves away from the one that fell into it is a change" {
  expect names(
    "test t: push 1 | f: pop r1 | ret | g: ret",
    "f: pop r1 | ret | test t: push 1 | g: ret",
  ) == ["t"]
}

test "a test that met two changes is given the one that it met first" {
  expect reasons(
    "test t: call f | push 1 | ret | f: push 2 | ret",
    "test t: call f | push 3 | ret | f: push 4 | ret",
  ) == [("t", "f was `push 2` and is now `push 4`")]
}

test "a test that's new, or whose run was cut short, is selected though nothing changed" {
  source = "test a: ret | test crashes: pop r1 | ret | test spins: jump spins | b: ret"
  expect reasons(source, source.replace("b:", "test b:"))
    == [("crashes", "no recorded run"), ("spins", "no recorded run"), ("b", "no recorded run")]
}

test "a test that failed is selected only by what it touched, and one that's gone never is" {
  source = "test t: expect r0, 1 | push 5 | ret"
  expect names(source, source.replace("5", "6")).is_empty()
  expect names(source, source.replace("1", "0")) == ["t"]
  expect names(source, "t: ret").is_empty()
}
