import random
import ./helpers { changes, image_of }

test "routines and constants that move or are renamed aren't changes" {
  original = "test t: call f | ret | f: load r1, r0, k | jump r1 | g: ret | const k: word g"
  moved = each(
    original,
    "const pad: word 1 | g: ret | const k: word g | f: load r1, r0, k | jump r1 | test t: call f | ret",
    "test t: call a | ret | ret | a: load r1, r0, c | unused: jump r1 | b: ret | const c: word b",
  )
  expect changes(original, moved).is_empty()
}

test "each path stops at its first difference" {
  expect changes(
    "test t: beq r1, r2, .b | push 1 | push 2 | ret | .b: push 3 | jump .c | .c: push 4 | ret",
    "ret | test t: beq r1, r2, .b | push 1 | push 5 | ret | .b: push 6 | jump .c | .c: push 7 | ret",
  ) == [:instruction(2, 3), :instruction(4, 5)]
}

test "a changed word that's read just before a changed instruction is a first difference" {
  expect changes(
    "test t: load r1, r0, k | expect r1, 5 | ret | const k: word 5",
    "test t: load r1, r0, k | expect r1, 6 | ret | const k: word 6",
  ) == [:instruction(1, 1), :word(0, 0, 0)]
}

// Line `n` uses constant `n`, directly or by its address in another, or else calls a routine that
// does. Only that line leads to the constant, and labels divide the lines into blocks at random.
test "a path's changed words are listed up to its first changed line, wherever blocks end" (
  seed: u64,
) {
  var rng = random.new(seed)
  size = 1 + rng.below(12)
  changed_line = rng.below(size)
  var was = "test t:", now = "test t:", old_words = "", new_words = "", others = ""
  var due: List<Change> = [:instruction(u32(changed_line), u32(changed_line))]
  for n in 0..size {
    label: Text = if rng.below(4) == 0 { "spare{n}:" } else { "" }
    uses: List<Text> = ["load r1, r0, k{n}", "set r2, k{n}", "push table{n}", "call f{n}"]
    line = uses[rng.below(uses.size)]
    was.add("{label} {line} |")
    now.add("{label} {if n == changed_line { "pop r1" } else { line }} |")
    others.add("const table{n}: word k{n} | f{n}: load r1, r0, k{n} | ret |")

    word = rng.below(2)
    old_words.add("const k{n}: word 0 |")
    new_words.add("const k{n}: word {word} |")
    if word != 0 and n < changed_line { due.push(:word(u32(n), u32(n), 0)) }
  }

  expect changes("{was} ret | {old_words} {others}", "{now} ret | {new_words} {others}") == due
}

test "the walk goes on after a call, even to something that changed" {
  expect changes(
    "test t: call f | push 1 | ret | f: ret",
    "test t: call f | push 2 | ret | f: push 3 | ret",
  ) == [:instruction(1, 1), :instruction(3, 3)]
}

test "the walk follows addresses through constants, even in a circle" {
  start = "test t: push a | ret | const a: word b | const b: word a, f"
  expect changes("{start}, 1, 2 | f: ret", "{start}, 9 | f: pop r1 | ret")
    == [:instruction(2, 2), :word(1, 1, 2), :word(1, 1, 3)]
}

test "the words of variables are listed after those of constants" {
  start = "test t: push w | push v | push k | ret"
  expect changes(
    "{start} | var v: word 1, 2 | var w: word 3 | const k: word 4",
    "{start} | var w: word 3, 0, 0 | var v: word 9 | const k: word 5",
  ) == [:word(2, 2, 0), :word(0, 1, 0), :word(0, 1, 1), :word(1, 0, 1)]
}

test "what no test could reach isn't compared" {
  expect changes(
    "test t: ret | f: ret | const k: word 1",
    "test t: ret | f: jump f | const k: word 2",
  ).is_empty()
}

test "a large variable isn't compared with any number of others" {
  was = "test t: {"push a |".repeat(100)} push k | ret | var a: zeros 65536 | const k: word 1"
  uses = List.filled_by(100, n => "push b{n} |").join("")
  parts = List.filled_by(100, n => "var b{n}: |").join("")
  (old_image, new_image) =
    (image_of(was), image_of("test t: {uses} push k | ret | {parts} const k: word 2"))
  walk = Walk(old_image, new_image)
  expect walk.links.size == 101 + 1
}
