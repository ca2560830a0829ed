// What's selected when a variable's words change. renaming.tests has which new names are renamings.
import ./helpers { names, reasons }

const uses_of_v = "test loads: set r2, 1 | load r1, r2, v | ret"
  + "| test stores: set r2, 1 | store r0, r2, v | ret"
  + "| test loads_first: set r2, 1 | load r1, r2, v | store r0, r2, v | ret"
  + "| test stores_first: set r2, 1 | store r0, r2, v | load r1, r2, v | ret"
  + "| test beside: load r1, r0, v | store r0, r0, v | ret"

test "a changed first value selects the tests that loaded it before they stored there" {
  why: Text = "v[1] was 2 and is now 3"
  expect reasons("{uses_of_v} | var v: word 1, 2", "{uses_of_v} | var v: word 1, 3")
    == [("loads", why), ("loads_first", why)]
}

test "a variable's word that's gone selects the tests that loaded it or stored to it" {
  original = "{uses_of_v} | var v: word 1, 2"
  why: Text = "v[1] was 2 and is now past the end"
  expect reasons(original, "{uses_of_v} | var v: word 1")
    == [("loads", why), ("stores", why), ("loads_first", why), ("stores_first", why)]
  expect names(original, "{original} | zeros 5").is_empty()
}

test "a change behind a first value selects only the tests that follow it there" {
  source = "test follows: load r1, r0, hook | load r1, r1, 0 | jump r1"
    + "| test holds: load r1, r0, hook | load r1, r1, 0 | ret"
    + "| test replaces: set r1, own | store r1, r0, hook | jump follows"
    + "| var hook: word table | {each("const", "var")} table: word f | const own: word g"
    + "| f: push 1 | g: ret"
  expect reasons(source, source.replace("push 1", "push 2"))
    == [("follows", "f was `push 1` and is now `push 2`")]
  expect names(source, source.replace("word f", "word g")) == ["follows", "holds"]
}

test "a renamed variable is compared as if it had kept its name" {
  original = "{uses_of_v} | test counts: push #v | ret | var v: word 1, 2"
  edited = original.replace("1, 2", each("1, 2", "1, 3", "1", "1, 2, 3"))
  renamed = edited.replace(", v", ", w").replace("#v", "#w").replace("var v", "var w")
  expect reasons(original, renamed) == reasons(original, edited)
}

test "the size of a variable is just a number" {
  expect names("test t: push #a | ret | var a: zeros 2", "test t: push #b | ret | var b: zeros 2")
    .is_empty()
}
