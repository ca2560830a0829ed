import ./helpers { changes, differences, reasons, ring_of_arrays }

// Returns what's selected when each use of one routine or constant is given a copy of its own.
fn after_copying(use: Str, declaration: Str, count: Size) -> List<(Text, Text)> {
  uses = List.filled_by(count, n => use.replace("one", "copy{n}")).join("|")
  copies = List.filled_by(count, n => declaration.replace("one", "copy{n}")).join("|")
  reasons(
    "test t: {"{use} |".repeat(count)} ret | {declaration}",
    "test t: {uses} | ret | {copies}",
  )
}

test "a routine or a constant may become any number of copies" {
  (use, declaration) = each(("call one", "one: ret"), ("load r1, r0, one", "const one: word 1"))
  expect after_copying(use, declaration, each(16, 17, 500)).is_empty()
}

fn ring_of_jumps(prefix: Str, size: Size) -> Text {
  jumps = List.filled_by(size, i => "{prefix}{i}: jump {prefix}{(i + 1) % size}")
  "test t: jump {prefix}0 | {jumps.join("|")}"
}

test "two rings of different lengths don't pair every block with every other" {
  // The allowance of 16 * 603 pays for the entry, 16 rounds and 23 more pairs, at 2 each.
  expect changes(ring_of_jumps("a", 300), ring_of_jumps("b", 301)) == [:split(:code(24))]
}

test "a constant that's split is listed once, in order among the changes to others" {
  // The allowance runs out with both ways into the ring at a73.
  was = "const y: word 1 | {ring_of_arrays("const", "a", 300)} | const z: word 2, 0, 0"
  now = "const y: word 3 | const z: word 4, 0, 0 | {ring_of_arrays("const", "b", 301)}"
  expect changes(
    "test t: push z | push a0 | push a0 | push y | ret | {was}",
    "test t: push z | push b0 | push b9 | push y | ret | {now}",
  ) == [:word(0, 0, 0), :split(:array(74)), :word(301, 1, 0)]
}

// A test that follows 300 addresses round a ring of constants.
fn reader_of_ring(prefix: Str, size: Size) -> Text {
  "test t: set r1, {prefix}0 | set r2, 300 | .next: load r1, r1, 0 | sub r2, r2, 1"
    + "| bne r2, r0, .next | ret | {ring_of_arrays("const", prefix, size)}"
}

test "a test is selected if it comes to where the walk gave up" {
  expect reasons(reader_of_ring("a", 300), reader_of_ring("b", 301))
    == [("t", "a100 now has too many versions to compare")]
}

test "the size of a variable has no say in where the walk gives up" {
  start = each("", "test other: push spare | ret")
  (old_size, new_size) = each((65_536, 1), (1, 65_536))
  with_spare = reasons(
    "{start} | {reader_of_ring("a", 300)} | var spare: zeros {old_size}",
    "{start} | {reader_of_ring("b", 301)} | var spare: zeros {new_size}",
  )
  expect with_spare.size == 1
    and with_spare == reasons(
      "{start} | {reader_of_ring("a", 300)} | var spare:",
      "{start} | {reader_of_ring("b", 301)} | var spare:",
    )
}

// Each of 20 tests loads from `pool`, and calls a handler that has this body, or else shares a
// `ret`.
fn with_handlers(declarations: Str, body: Str) -> Text {
  tests = List.filled_by(20, n => "test t{n}: call setup | call irq{n} | ret | ")
  handlers = List.filled_by(20, n => "irq{n}: {body} | ")
  "{declarations} | test setup: load r1, r0, pool | ret | {(tests + handlers).join("")} ret"
}

test "handlers that get their own ret select nothing, beside a variable that leads to 3,000 more" {
  pool = List.filled_by(3000, n => "n{n}")
  declarations =
    "var pool: word {pool.join(", ")} | " + pool.map(name => "var {name}: word 0").join("|")
  (was, now) = (with_handlers(declarations, ""), with_handlers(declarations, "ret"))
  expect reasons(was, now).is_empty() and differences(was, now).is_empty()
}

test "whatever data a test can reach, it doesn't use up the limit on comparing" {
  (holder, kind) = (each("var", "const"), each("var", "const"))
  (words, prefix) = (each("", "word 0", "word NEXT", "word pool, setup"), each("n", "renamed"))
  pool = List.filled_by(3000, n => "@{n}")
  items = List.filled_by(3000, n => "{kind} @{n}: {words.replace("NEXT", pool[(n + 1) % 3000])}")
  declarations = "{holder} pool: word {pool.join(", ")} | {items.join("|")}"
  was = with_handlers(declarations.replace("@", "n"), "")
  now = with_handlers(declarations.replace("@", prefix), "ret")
  expect reasons(was, now).is_empty() and differences(was, now).is_empty()
}
