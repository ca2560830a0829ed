import ./helpers { image_of, thermostat }

// Runs a program from its first instruction. A bar separates its lines.
fn run(source: Str, max_steps: Size = 1_000_000) -> Run {
  Flash(image_of(source)).run(0, max_steps)
}

test "the example's tests pass" {
  image = image_of(thermostat)
  for label in image.tests() {
    expect Flash(image).run(label.address, 1000).outcome == :passed
  }
}

test "arithmetic is unsigned, and wraps at 32 bits" (b: u32, x: u32) {
  modulus = i128(1) << 32
  (left, right) = (i128(b), i128(x))
  scale = i128(1) << min(Int(x), 32)
  var answers: List<(Text, i128)> = [
    ("add", left + right),
    ("sub", left - right + modulus),
    ("mul", left * right),
    ("and", b & x),
    ("or", b | x),
    ("xor", b ^ x),
    ("shl", left * scale),
    ("shr", left / scale),
  ]
  if x != 0 {
    answers.extend([("div", left / right), ("rem", left % right)])
  }

  for (op, answer) in answers {
    check = "expect r1, {answer % modulus} | ret"
    expect run("set r2, {b} | {op} r1, r2, {x} | {check}").outcome == :passed
    expect run("set r2, {b} | set r3, {x} | {op} r1, r2, r3 | {check}").outcome == :passed
  }
}

test "a branch is taken just when its comparison holds" {
  (a, b) = (each(0, 1, 0xffffffff), each(0, 1, 0xffffffff))
  (op, is_taken) = each(("beq", a == b), ("bne", a != b), ("blt", a < b), ("bge", a >= b))
  outcome = run("set r1, {a} | set r2, {b} | {op} r1, r2, end | expect r0, 1 | end: ret").outcome
  expect outcome == if is_taken { :passed } else { :failed(3, 0, 1) }
}

test "RAM and the stack keep numbers and addresses" {
  source = each(
    "load r1, r0, 65535 | expect r1, 0 | ret",
    "set r1, 7 | store r1, r1, 65528 | load r2, r0, 65535 | expect r2, 7 | ret",
    "push 1 | push 2 | pop r1 | pop r2 | expect r1, 2 | expect r2, 1 | ret",
    "set r1, k | store r1, r0, 5 | load r2, r0, 5 | load r2, r2, 1 | expect r2, 9 | ret",
    "set r1, k | add r1, r1, 5 | sub r1, r1, 4 | load r1, r1, 0 | expect r1, 9 | ret",
    "push f | pop r2 | call r2 | expect r1, 3 | ret | f: set r1, 3 | ret",
  )
  expect run("{source} | const k: word 8, 9").outcome == :passed
}

test "a variable holds its first values until they're stored over, apart from RAM and the others" {
  source = each(
    "set r1, 1 | load r2, r1, v | expect r2, 6 | ret",
    "set r1, 1 | store r1, r1, v | load r2, r1, v | expect r2, 1 | load r2, r0, v | expect r2, 5 | ret",
    "store r0, r0, v | load r2, r0, v | expect r2, 0 | load r2, r0, u | expect r2, 4 | ret",
    "set r1, 7 | store r1, r0, u | load r2, r0, 0 | expect r2, 0 | ret",
    "set r1, 7 | store r1, r0, 0 | load r2, r0, u | expect r2, 4 | ret",
    "set r1, v | add r1, r1, 5 | store r1, r0, u | load r2, r0, u | load r2, r2, -4 | expect r2, 6 | ret",
    "set r1, f | store r1, r0, v | load r2, r0, v | call r2 | expect r1, 3 | ret | f: set r1, 3 | ret",
  )
  expect run("{source} | var u: word 4 | const k: word 8 | var v: word 5, 6").outcome == :passed
}

test "a store just before a variable doesn't reach the one that lies there" {
  expect run("set r1, v | store r0, r1, -1 | ret | var u: zeros 1 | var v: zeros 1").outcome
    == :crashed(1, :outside_variable)
}

test "a run reads a first value only if it hasn't stored there" {
  (source, units) = each<(Str, List<Int>)>(
    ("load r1, r0, v", [0, 1]),
    ("store r1, r0, v | load r1, r0, v", [0, 3]),
    ("load r1, r0, v | store r1, r0, v", [0, 1, 3]),
    ("set r2, 1 | store r1, r2, v | load r1, r0, v", [0, 1, 4]),
  )
  expect run("{source} | ret | var v: zeros 2").touched.list() == units
}

test "a program can't find out where anything is" {
  address = each("k", "v", "f")
  use = each(
    "mul r2, r1, 1",
    "xor r2, r0, r1",
    "sub r2, r0, r1",
    "add r2, r1, r1",
    "blt r1, r0, f",
    "beq r1, r1, f",
    "expect r1, r1",
  )
  expect run("f: set r1, {address} | {use} | ret | const k: | var v:").outcome
    == :crashed(1, :address_as_number)
  expect run("f: set r1, {address} | expect r1, 0 | ret | const k: | var v:").outcome
    == :failed(1, none, 0)
}

test "each crash says where it happened" {
  (source, crash) = each(
    ("div r1, r1, 0", Crash.divided_by_zero),
    ("rem r1, r1, r0", Crash.divided_by_zero),
    ("add r1, r0, f", Crash.address_as_number),
    ("load r1, r0, f", Crash.address_as_number),
    ("load r1, r0, 65536", Crash.outside_ram),
    ("store r1, r0, -1", Crash.outside_ram),
    ("load r1, r1, k", Crash.outside_constant),
    ("store r1, r0, k", Crash.not_ram),
    ("load r1, r1, v", Crash.outside_variable),
    ("store r1, r1, v", Crash.outside_variable),
    ("store r1, r0, empty", Crash.outside_variable),
    ("jump r1", Crash.not_code),
    ("call f", Crash.stack_full),
    ("pop r1", Crash.stack_empty),
  )
  declared = "const k: word 1 | const next: word 2 | var v: word 3 | var empty: | var last: word 4"
  expect run("f: set r1, 1 | {source} | ret | {declared}").outcome == :crashed(1, crash)
}

test "a test that never ends is stopped" {
  expect run("again: jump again", 1000).outcome == :out_of_steps
  expect run("again: push 1 | jump again").outcome == :crashed(0, :stack_full)
}

test "a run touches the blocks that it enters, the words that it reads and the edges that it takes" {
  source = "beq r0, r0, a | ret | a: set r1, 1 | b: load r1, r1, k | ret | const j: word 1 | const k: word 2, 3, 4"
  expect run(source).touched.list() == [0, 2, 3, 6, 8]
}

test "a run takes an edge by jumping to an address or by going on, and not by holding an address" {
  (source, edges) = each<(Str, List<Int>)>(
    ("beq r0, r0, a | a: ret", [0]),
    ("bne r0, r0, a | a: ret", [1]),
    ("call a | ret | a: ret", [0, 1]),
    ("call a | ret | a: expect r0, 1 | ret", [0]),
    ("expect r0, 0 | ret", [0]),
    ("push a | push a | pop r1 | jump r1 | a: ret", [1]),
    ("load r1, r0, k | set r2, 1 | load r2, r2, k | jump r2 | a: ret | const k: word a, a", [1]),
  )
  start = image_of(source).edges_start()
  expect run(source).touched.iter_from(start).map(unit => unit - start) == edges
}
