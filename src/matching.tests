import ./helpers { image_of }

// Compares two programs from their first instructions. A bar separates their lines.
fn difference(old_source: Str, new_source: Str, size: Size = 1) -> Size? {
  (old_image, new_image) = (image_of(old_source), image_of(new_source))
  Matcher(old_image, new_image).first_difference(old_image.code[..size], new_image.code)
}

test "any part of an instruction can be the difference" {
  changed =
    each("sub r1, r2, 3", "add r4, r2, 3", "add r1, r4, 3", "add r1, r2, 4", "add r1, r2, r3")
  expect difference("push 1 | add r1, r2, 3 | ret", "push 1 | {changed} | ret", 3) == 1
  expect difference("push 1 | add r1, r2, 3 | ret", "push 1 | add r1, r2, 3 | ret", 3) is none
}

test "an address matches wherever it has moved, and under a new name" {
  expect difference("jump f | f: ret", each("jump f | ret | f: ret", "jump g | ret | g: ret"))
    is none
  expect difference("push k | ret | const k:", "push k | ret | const j: | const k:") is none
}

test "an address doesn't match a number, or one of another kind" {
  expect difference("push f | f: ret", each("push 1 | f: ret", "push f | ret | const f:")) == 0
  expect difference("push 1 | f: ret", "push f | f: ret") == 0
}

test "a reference to something else is a difference, whichever image lacks the other name" {
  expect difference("jump f | f: ret | g: ret", "jump g | f: ret | g: ret") == 0
  expect difference("jump f | f: ret | g: ret", "jump g | g: ret") == 0
  expect difference("jump f | f: ret", "jump g | g: ret | f: ret") == 0
}

test "a variable matches only itself, wherever it has moved and under a new name" {
  original = "push v | ret | var v:"
  expect difference(original, "push v | ret | const k: | var u: zeros 9 | var v:") is none
  expect difference(original, "push u | ret | const k: | var u:") is none

  other = each(
    "push u | ret | var u: | var v:",
    "push u | ret | var u: | const v:",
    "push u | v: ret | var u:",
    "push v | ret | const v:",
    "push k | ret | const k:",
    "push v | v: ret",
  )
  expect difference(original, other) == 0 and difference(other, original) == 0
}

test "two names for one address can part" {
  expect difference("jump f | f: g: ret", "jump f | g: push 1 | f: ret") is none
}
