// Cases of the rule for a renaming. renaming_model.tests tries it on generated ones.
import ./helpers { changes, differences, names, reasons, ring_of_arrays }
import ./walk { Change }

test "a renamed variable is no change, but its changed words are" {
  original = "test t: push v | push k | ret | const k: word u | var u: word v | var v: word 1, 2"
  renamed = "test t: push y | push k | ret | var y: word 1, 2 | var x: word y | const k: word x"
  expect changes(original, renamed).is_empty()
  expect changes(original, renamed.replace("1, 2", "1, 3")) == [:word(2, 0, 1)]
}

test "a word that names a variable selects those that read it, unless that was only renamed" {
  source = "test reads: load r1, r0, k | ret | test holds: push k | ret | var old_name:"
    + "| {each("const", "var")} k: word old_name"
  renamed = source.replace("old_name", "new_name")
  expect names(source, renamed).is_empty()
  expect reasons(source, "{renamed} | var old_name:")
    == [("reads", "k[0] was old_name and is now new_name")]
}

test "swapping the names of two variables is a change, and so is passing one on" {
  (first, second) = each(("b", "a"), ("b", "c"))
  expect reasons(
    "test t: push a | ret | test u: push b | ret | var a: | var b:",
    "test t: push {first} | ret | test u: push {second} | ret | var {first}: | var {second}:",
  )
    == [
      ("t", "t was `push a` and is now `push {first}`"),
      ("u", "u was `push b` and is now `push {second}`"),
    ]
}

test "a variable that's parted in two, or two that are joined, is a change" {
  one = "test t: set r1, 1 | store r1, r0, a | load r1, r0, a | expect r1, 1 | ret | var a: word 0"
  two = "test t: set r1, 1 | store r1, r0, b | load r1, r0, c | expect r1, 1 | ret"
    + "| var b: word 0 | var c: word 0"
  expect reasons(one, two) == [("t", "t+1 was `store r1, r0, a` and is now `store r1, r0, b`")]
  expect reasons(two, one) == [("t", "t+1 was `store r1, r0, b` and is now `store r1, r0, a`")]
}

test "parting or joining variables evenly selects a test that comes to either, even by a word" {
  source = "test first: store r0, r0, FIRST | ret | test second: load r1, r0, k | ret"
    + "| test both: call second | jump first | test holds: push k | ret"
    + "| {each("const", "var")} k: word SECOND"
  one = source.replace("FIRST", "a").replace("SECOND", "a") + "| var a: word 0"
  two = source.replace("FIRST", "b").replace("SECOND", "c") + "| var b: word 0 | var c: word 0"
  (was, now) = each((one, two), (two, one))
  (line, word): (Text, Text) = if was == one {
    ("first was `store r0, r0, a` and is now `store r0, r0, b`", "k[0] was a and is now c")
  } else {
    ("first was `store r0, r0, b` and is now `store r0, r0, a`", "k[0] was c and is now a")
  }

  expect reasons(was, now) == [("first", line), ("second", word), ("both", word)]
}

test "a variable that's parted between two words is named by one that the test read" {
  start = "test t: set r2, 1 | load r1, r2, k | set r2, 2 | load r1, r2, k | ret"
  expect reasons(
    "{start} | const k: word a, a, a, a | var a:",
    "{start} | const k: word b, b, c, c | var b: | var c:",
  ) == [("t", "k[1] was a and is now b")]
}

test "giving each of many tests its own copy of a variable changes each one's line" {
  tests = List.filled_by(500, n => "test t{n}: store r0, r0, own{n} | ret | var own{n}: word 0")
  shared_by_all = List.filled_by(500, n => "test t{n}: store r0, r0, one | ret")
  expect reasons("{shared_by_all.join("|")} | var one: word 0", tests.join("|")) == List.filled_by(
    500,
    n => ("t{n}", "t{n} was `store r0, r0, one` and is now `store r0, r0, own{n}`"),
  )
}

// Each letter is a variable that a test pushes.
fn pushes(letters: Str) -> Text {
  names = letters.char_list()
  lines = names.map(name => "push {name} |")
  variables = Set.of(names).keys().map(name => "var {name}: |")
  "test t: {lines.join("")} ret | {variables.join("")}"
}

test "of a variable that's parted or joined, all references are listed but to its commonest name" {
  (parted, lines): (Str, List<u32>) = each(
    ("bbbb", []),
    ("cbbb", [0]),
    ("bbcb", [2]),
    ("bcdc", [0, 2]),
    ("bbcc", [0, 1, 2, 3]),
    ("bcde", [0, 1, 2, 3]),
  )
  due = lines.map(line => Change.instruction(line, line))
  expect changes(pushes("aaaa"), pushes(parted)) == due
  expect changes(pushes(parted), pushes("aaaa")) == due
}

test "a variable that's parted is listed in words too, and before a changed instruction" {
  expect changes(
    "test t: push 1 | push k | push a | push 2 | ret | const k: word 7, a | var a:",
    "ret | test t: push 1 | push k | push b | push 3 | ret | const k: word 7, c | var b: | var c:",
  ) == [:instruction(2, 3), :instruction(3, 4), :word(0, 0, 1)]
}

test "a variable that's parted many ways is listed by its references alone" {
  listed = changes(
    "test t: {"push a |".repeat(20)} push k | ret | var a: zeros 1000 | const k: word 1",
    "test t: {List.filled_by(20, n => "push b{n} |").join("")} push k | ret | const k: word 2 |"
      + List.filled_by(20, n => "var b{n}: zeros 1000").join("|"),
  )
  expect listed == List.filled_by(20, n => Change.instruction(u32(n), u32(n))) + [:word(1, 0, 0)]
}

test "a line that's sent to another variable is named, and not one that was only renamed" {
  source = "start: store r0, r0, a | ret | test other: push a | jump start | var a: word 0"
    + "| test t: {each("call start | jump f", "call f | jump start")}"
  expect reasons(
    "{source} | f: load r1, r0, a | ret",
    "{source.replace(" a", " b")} | f: load r1, r0, c | ret | var c: word 0",
  ) == [("t", "f was `load r1, r0, a` and is now `load r1, r0, c`")]
}

test "a line that's sent to another variable is a change, even if it's the test's only use of one" {
  others = "test first: push @a | push @a | ret | test second: push @b | push @b | ret"
    + "| var @a: word 0 | var @b: word 0"
  expect reasons(
    "test edited: load r1, r0, @a | ret | {others}".replace("@", "old_"),
    "test edited: load r1, r0, @b | ret | {others}".replace("@", "new_"),
  ) == [("edited", "edited was `load r1, r0, old_a` and is now `load r1, r0, new_b`")]
}

test "a line that's sent to another variable doesn't change the first one's values" {
  original = "test limits: load r1, r0, low | load r2, r0, low | load r3, r0, low | ret"
    + "| test top: load r1, r0, high | load r2, r0, high | ret | var low: word 10 | var high: word 90"
  edited =
    original.replace("r3, r0, low", "r3, r0, high").replace("low", "min").replace("high", "max")
  why: Text = "limits+2 was `load r3, r0, low` and is now `load r3, r0, max`"
  expect reasons(original, edited) == [("limits", why)]
  expect differences(original, edited) == [why]
}

test "a line that's sent to another variable is named before a later change in its block" {
  expect reasons(
    "test t: push a | push a | push a | push 1 | ret | var a:",
    "test t: push b | push c | push b | push 2 | ret | var b: | var c:",
  ) == [("t", "t+1 was `push a` and is now `push c`")]
}

test "a line that's added as variables are renamed selects their other users only if it ties" {
  (uses, due): (Size, List<Text>) = each((2, ["edited"]), (1, ["edited", "uses_a", "uses_b"]))
  start = "test edited: jump f | var @a: | var @b:"
    + "| test uses_a: {"push @a |".repeat(uses)} ret | test uses_b: {"push @b |".repeat(uses)} ret"
  expect names(
    "{start} | f: push @a | ret".replace("@", "old_"),
    "{start} | f: push @b | push @a | ret".replace("@", "new_"),
  ) == due
}

test "a renamed variable's words can overturn a renaming, and then that one's words don't count" {
  expect changes(
    "test t: push k | push a | ret | var k: word a, a, b, b | var a: word c | var b: word d"
      + "| var c: word 1 | var d: word 2",
    "test t: push k2 | push b2 | ret | var k2: word a2, a2, b2, b2 | var a2: word c2 | var b2: word d2"
      + "| var c2: word 1 | var d2: word 2",
  ) == [:instruction(1, 1)]
}

test "a renaming that its own words would overturn isn't one" {
  expect changes(
    "test t: push a | ret | var a: word a, a, 1",
    "test t: push x | ret | var x: word y, y, 2 | var y:",
  ) == [:instruction(0, 0)]
}

test "a ring of renamed variables that gains one has a single changed word" {
  (was, now) = (ring_of_arrays("var", "a", 300), ring_of_arrays("var", "b", 301))
  expect changes(
    "test t: push a0 | push a0 | ret | {was}",
    "test t: push b0 | push b0 | ret | {now}",
  ) == [:word(299, 299, 0)]
}
