import random
import ./helpers { changes, image_of, ring_of_arrays }

test "routines and constants that move or are renamed aren't changes" {
  original = "test t: call f | ret | f: load r1, r0, k | jump r1 | g: ret | const k: word g"
  moved = each(
    original,
    "const pad: word 1 | g: ret | const k: word g | f: load r1, r0, k | jump r1 | test t: call f | ret",
    "test t: call a | ret | ret | a: load r1, r0, c | unused: jump r1 | b: ret | const c: word b",
  )
  expect changes(original, moved).is_empty()
}

test "each path stops at its first difference" {
  expect changes(
    "test t: beq r1, r2, .b | push 1 | push 2 | ret | .b: push 3 | jump .c | .c: push 4 | ret",
    "ret | test t: beq r1, r2, .b | push 1 | push 5 | ret | .b: push 6 | jump .c | .c: push 7 | ret",
  ) == [:instruction(2, 3), :instruction(4, 5)]
}

test "a changed word that's read just before a changed instruction is a first difference" {
  expect changes(
    "test t: load r1, r0, k | expect r1, 5 | ret | const k: word 5",
    "test t: load r1, r0, k | expect r1, 6 | ret | const k: word 6",
  ) == [:instruction(1, 1), :word(0, 0, 0)]
}

// Line `n` uses constant `n`, directly or by its address in another, or else calls a routine that
// does. Only that line leads to the constant, and labels divide the lines into blocks at random.
test "a path's changed words are listed up to its first changed line, wherever blocks end" (
  seed: u64,
) {
  var rng = random.new(seed)
  size = 1 + rng.below(12)
  changed_line = rng.below(size)
  var was = "test t:", now = "test t:", old_words = "", new_words = "", others = ""
  var due: List<Change> = [:instruction(u32(changed_line), u32(changed_line))]
  for n in 0..size {
    label: Text = if rng.below(4) == 0 { "spare{n}:" } else { "" }
    uses: List<Text> = ["load r1, r0, k{n}", "set r2, k{n}", "push table{n}", "call f{n}"]
    line = uses[rng.below(uses.size)]
    was.add("{label} {line} |")
    now.add("{label} {if n == changed_line { "pop r1" } else { line }} |")
    others.add("const table{n}: word k{n} | f{n}: load r1, r0, k{n} | ret |")

    word = rng.below(2)
    old_words.add("const k{n}: word 0 |")
    new_words.add("const k{n}: word {word} |")
    if word != 0 and n < changed_line { due.push(:word(u32(n), u32(n), 0)) }
  }

  expect changes("{was} ret | {old_words} {others}", "{now} ret | {new_words} {others}") == due
}

test "the walk goes on after a call, even to something that changed" {
  expect changes(
    "test t: call f | push 1 | ret | f: ret",
    "test t: call f | push 2 | ret | f: push 3 | ret",
  ) == [:instruction(1, 1), :instruction(3, 3)]
}

test "the walk follows addresses through constants, even in a circle" {
  start = "test t: push a | ret | const a: word b | const b: word a, f"
  expect changes("{start}, 1, 2 | f: ret", "{start}, 9 | f: pop r1 | ret")
    == [:instruction(2, 2), :word(1, 1, 2), :word(1, 1, 3)]
}

test "the words of variables are listed after those of constants" {
  start = "test t: push w | push v | push k | ret"
  expect changes(
    "{start} | var v: word 1, 2 | var w: word 3 | const k: word 4",
    "{start} | var w: word 3, 0, 0 | var v: word 9 | const k: word 5",
  ) == [:word(2, 2, 0), :word(0, 1, 0), :word(0, 1, 1), :word(1, 0, 1)]
}

test "a renamed variable is no change, but its changed words are" {
  original = "test t: push v | push k | ret | const k: word u | var u: word v | var v: word 1, 2"
  renamed = "test t: push y | push k | ret | var y: word 1, 2 | var x: word y | const k: word x"
  expect changes(original, renamed).is_empty()
  expect changes(original, renamed.replace("1, 2", "1, 3")) == [:word(2, 0, 1)]
}

// Each letter is a variable that a test pushes.
fn pushes(letters: Str) -> Text {
  names = letters.char_list()
  lines = names.map(name => "push {name} |")
  variables = Set.of(names).keys().map(name => "var {name}: |")
  "test t: {lines.join("")} ret | {variables.join("")}"
}

test "of a variable that's parted or joined, all references are listed but to its commonest name" {
  (parted, lines): (Str, List<u32>) = each(
    ("bbbb", []),
    ("cbbb", [0]),
    ("bbcb", [2]),
    ("bcdc", [0, 2]),
    ("bbcc", [0, 1, 2, 3]),
    ("bcde", [0, 1, 2, 3]),
  )
  due = lines.map(line => Change.instruction(line, line))
  expect changes(pushes("aaaa"), pushes(parted)) == due
  expect changes(pushes(parted), pushes("aaaa")) == due
}

test "a variable that's parted is listed in words too, and before a changed instruction" {
  expect changes(
    "test t: push 1 | push k | push a | push 2 | ret | const k: word 7, a | var a:",
    "ret | test t: push 1 | push k | push b | push 3 | ret | const k: word 7, c | var b: | var c:",
  ) == [:instruction(2, 3), :instruction(3, 4), :word(0, 0, 1)]
}

test "what no test could reach isn't compared" {
  expect changes(
    "test t: ret | f: ret | const k: word 1",
    "test t: ret | f: jump f | const k: word 2",
  ).is_empty()
}

test "two rings of different lengths don't pair every block with every other" {
  // The allowance of 16 * 603 pays for the entry, 16 rounds and 23 more pairs, at 2 each.
  expect changes(ring_of_jumps("a", 300), ring_of_jumps("b", 301)) == [:split(:code(24))]
}

test "a constant that's split is listed once, in order among the changes to others" {
  // The allowance runs out with both ways into the ring at a73.
  was = "const y: word 1 | {ring_of_arrays("const", "a", 300)} | const z: word 2, 0, 0"
  now = "const y: word 3 | const z: word 4, 0, 0 | {ring_of_arrays("const", "b", 301)}"
  expect changes(
    "test t: push z | push a0 | push a0 | push y | ret | {was}",
    "test t: push z | push b0 | push b9 | push y | ret | {now}",
  ) == [:word(0, 0, 0), :split(:array(74)), :word(301, 1, 0)]
}

test "a large variable isn't compared with any number of others" {
  was = "test t: {"push a |".repeat(100)} push k | ret | var a: zeros 65536 | const k: word 1"
  uses = List.filled_by(100, n => "push b{n} |").join("")
  parts = List.filled_by(100, n => "var b{n}: |").join("")
  (old_image, new_image) =
    (image_of(was), image_of("test t: {uses} push k | ret | {parts} const k: word 2"))
  walk = Walk(old_image, new_image)
  expect walk.links.size == 101 + 1
}

test "a variable that's parted many ways is listed by its references alone" {
  listed = changes(
    "test t: {"push a |".repeat(20)} push k | ret | var a: zeros 1000 | const k: word 1",
    "test t: {List.filled_by(20, n => "push b{n} |").join("")} push k | ret | const k: word 2 |"
      + List.filled_by(20, n => "var b{n}: zeros 1000").join("|"),
  )
  expect listed == List.filled_by(20, n => Change.instruction(u32(n), u32(n))) + [:word(1, 0, 0)]
}

test "a renamed variable's words can overturn a renaming, and then that one's words don't count" {
  expect changes(
    "test t: push k | push a | ret | var k: word a, a, b, b | var a: word c | var b: word d"
      + "| var c: word 1 | var d: word 2",
    "test t: push k2 | push b2 | ret | var k2: word a2, a2, b2, b2 | var a2: word c2 | var b2: word d2"
      + "| var c2: word 1 | var d2: word 2",
  ) == [:instruction(1, 1)]
}

test "a renaming that its own words would overturn isn't one" {
  expect changes(
    "test t: push a | ret | var a: word a, a, 1",
    "test t: push x | ret | var x: word y, y, 2 | var y:",
  ) == [:instruction(0, 0)]
}

test "a ring of renamed variables that gains one has a single changed word" {
  (was, now) = (ring_of_arrays("var", "a", 300), ring_of_arrays("var", "b", 301))
  expect changes(
    "test t: push a0 | push a0 | ret | {was}",
    "test t: push b0 | push b0 | ret | {now}",
  ) == [:word(299, 299, 0)]
}

fn ring_of_jumps(prefix: Str, size: Size) -> Text {
  jumps = List.filled_by(size, i => "{prefix}{i}: jump {prefix}{(i + 1) % size}")
  "test t: jump {prefix}0 | {jumps.join("|")}"
}
