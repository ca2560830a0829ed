import random { Rng }
import ./helpers { differences, names, reasons, ring_of_arrays, thermostat }

fn after_replacing(part: Str, by: Str) -> List<Text> {
  expect thermostat.contains(part)
  names(thermostat, thermostat.replace(part, by))
}

test "a changed instruction selects the tests that ran it" {
  expect after_replacing("0x107", "0x11d") == ["crc_check_value"]
  expect after_replacing("hysteresis 2", "hysteresis 3")
    == ["heats_a_cold_room", "rests_in_a_warm_room"]
  expect after_replacing(".cold:", ".cold: set r5, 1") == ["heats_a_cold_room"]
  expect after_replacing("expect r1, 45", "expect r1, 44") == ["highest_reading"]
}

test "a changed word selects the tests that read it, and not those that read its neighbors" {
  expect after_replacing("6, 12, 17", "6, 13, 17") == ["heats_a_cold_room"]
  expect after_replacing("6, 12, 17", "7, 12, 18").is_empty()
  expect after_replacing("33, 45", "33") == ["highest_reading"]
  expect after_replacing("33, 45", "33, 45, 60").is_empty()
}

test "a word that's added to a constant selects only a test that uses its size" {
  original = "test counts: push #k | ret | test reads: load r1, r0, k | ret | const k: word 1"
  expect reasons(original, "{original}, 2")
    == [("counts", "counts was `push 1` and is now `push 2`")]
}

test "a handler that's called through a table" {
  expect after_replacing("sub r1, r1, 1", "sub r1, r1, 2") == ["minus_lowers_the_setpoint"]
  expect after_replacing("'+', warmer", "'+', cooler") == ["plus_raises_the_setpoint"]
  expect after_replacing("  word 0\n", "  word '*', warmer, 0\n") == ["unknown_command"]
}

test "moving or renaming selects nothing" {
  expect names(thermostat, "const first: word 1, 2 | unused: push first | ret | {thermostat}")
    .is_empty()
  expect after_replacing(each("crc8", "degrees", "warmer", "next"), "renamed").is_empty()
}

test "a branch with a new target selects a test that ran it without taking it" {
  rest = "ret | a: ret | b: ret"
  expect reasons("test t: bne r0, r0, a | {rest}", "test t: bne r0, r0, b | {rest}")
    == [("t", "t was `bne r0, r0, a` and is now `bne r0, r0, b`")]
}

test "code that's put before a label doesn't select a test that jumps to the label" {
  tests = "test falls: jump f | test skips: jump f.end"
  expect names("{tests} | f: push 1 | .end: ret", "{tests} | f: push 1 | push 2 | .end: ret")
    == ["falls"]
}

test "a line that's added before a label selects a test that ran the code above only if it went on" {
  tests = "test falls: jump f | test jumps: set r1, 1 | jump f"
  above =
    each("bne r1, r0, .end", "set r2, .end | bne r1, r0, r2", "load r2, r0, k | bne r1, r0, r2")
  rest = ".end: ret | const k: word f.end"
  expect reasons("{tests} | f: {above} | {rest}", "{tests} | f: {above} | push 1 | {rest}")
    == [("falls", "f.end was `ret` and is now `push 1`")]
}

test "a line that's added after an expect or a call doesn't select a test that failed in it" {
  start = "f: expect r0, 1 | ret | test t: call end | {each("expect r0, 1", "call f")}"
  expect names("{start} | end: ret", "{start} | push 1 | end: ret").is_empty()
}

test "a test that holds an address without jumping to it isn't sent to a line that's added there" {
  start = "test t: {each("bne r0, r0, end", "push end", "load r1, r0, k")} | const k: word end"
  expect reasons("{start} | end: push 1 | ret", "{start} | ret | end: push 2 | push 1 | ret")
    == [("t", "end was `push 1` and is now `ret`")]
}

test "a line that's added between two labels selects only a test that jumped to the first" {
  start = "test first: jump f | test second: set r1, 1 | f: set r2, a | bne r1, r0, b | jump r2"
  one_label = "{start.replace(", a", ", c").replace(", b", ", c")} | c: ret"
  expect names(each("{start} | a: b: ret", one_label), "{start} | a: push 1 | b: ret") == ["first"]
}

test "parting two labels and renaming one selects a test that only ran a branch to it" {
  expect reasons(
    "test t: bne r0, r0, b | ret | a: b: ret",
    "test t: bne r0, r0, c | ret | a: push 1 | c: ret",
  ) == [("t", "t was `bne r0, r0, b` and is now `bne r0, r0, c`")]
}

test "joining two labels and renaming one selects a test that only ran a branch to it" {
  original = "test t: bne r0, r0, b | ret | a: push 1 | b: ret"
  expect names(original, "test t: bne r0, r0, b | ret | a: b: ret").is_empty()
  expect names(original, "test t: bne r0, r0, c | ret | a: c: ret") == ["t"]
}

test "a removed line selects the tests that ran it, and a moved label those that went to it" {
  tests = "test falls: jump f | test jumps: jump f.end"
  original = "{tests} | f: push 1 | push 2 | .end: ret"
  expect names(original, "{tests} | f: push 1 | .end: ret") == ["falls"]
  expect names(original, "{tests} | f: push 1 | .end: push 2 | ret") == ["jumps"]
}

test "a copy of the code after a label counts as that code, moved" {
  start = "test t: bne r0, r0, end"
  expect names("{start} | end: ret", "{start} | ret | end: ret").is_empty()
}

// Returns what's selected when each use of one routine or constant is given a copy of its own.
fn after_copying(use: Str, declaration: Str, count: Size) -> List<(Text, Text)> {
  uses = List.filled_by(count, n => use.replace("one", "copy{n}")).join("|")
  copies = List.filled_by(count, n => declaration.replace("one", "copy{n}")).join("|")
  reasons(
    "test t: {"{use} |".repeat(count)} ret | {declaration}",
    "test t: {uses} | ret | {copies}",
  )
}

test "a routine or a constant may become any number of copies" {
  (use, declaration) = each(("call one", "one: ret"), ("load r1, r0, one", "const one: word 1"))
  expect after_copying(use, declaration, each(16, 17, 500)).is_empty()
}

// A test that follows 300 addresses round a ring of constants.
fn reader_of_ring(prefix: Str, size: Size) -> Text {
  "test t: set r1, {prefix}0 | set r2, 300 | .next: load r1, r1, 0 | sub r2, r2, 1"
    + "| bne r2, r0, .next | ret | {ring_of_arrays("const", prefix, size)}"
}

test "a test is selected if it comes to where the walk gave up" {
  expect reasons(reader_of_ring("a", 300), reader_of_ring("b", 301))
    == [("t", "a100 now has too many versions to compare")]
}

test "the size of a variable has no say in where the walk gives up" {
  start = each("", "test other: push spare | ret")
  (old_size, new_size) = each((65_536, 1), (1, 65_536))
  with_spare = reasons(
    "{start} | {reader_of_ring("a", 300)} | var spare: zeros {old_size}",
    "{start} | {reader_of_ring("b", 301)} | var spare: zeros {new_size}",
  )
  expect with_spare.size == 1
    and with_spare == reasons(
      "{start} | {reader_of_ring("a", 300)} | var spare:",
      "{start} | {reader_of_ring("b", 301)} | var spare:",
    )
}

// Each of 20 tests loads from `pool`, and calls a handler that has this body, or else shares a
// `ret`.
fn with_handlers(declarations: Str, body: Str) -> Text {
  tests = List.filled_by(20, n => "test t{n}: call setup | call irq{n} | ret | ")
  handlers = List.filled_by(20, n => "irq{n}: {body} | ")
  "{declarations} | test setup: load r1, r0, pool | ret | {(tests + handlers).join("")} ret"
}

test "handlers that get their own ret select nothing, beside a variable that leads to 3,000 more" {
  pool = List.filled_by(3000, n => "n{n}")
  declarations =
    "var pool: word {pool.join(", ")} | " + pool.map(name => "var {name}: word 0").join("|")
  (was, now) = (with_handlers(declarations, ""), with_handlers(declarations, "ret"))
  expect reasons(was, now).is_empty() and differences(was, now).is_empty()
}

test "whatever data a test can reach, it doesn't use up the limit on comparing" {
  (holder, kind) = (each("var", "const"), each("var", "const"))
  (words, prefix) = (each("", "word 0", "word NEXT", "word pool, setup"), each("n", "renamed"))
  pool = List.filled_by(3000, n => "@{n}")
  items = List.filled_by(3000, n => "{kind} @{n}: {words.replace("NEXT", pool[(n + 1) % 3000])}")
  declarations = "{holder} pool: word {pool.join(", ")} | {items.join("|")}"
  was = with_handlers(declarations.replace("@", "n"), "")
  now = with_handlers(declarations.replace("@", prefix), "ret")
  expect reasons(was, now).is_empty() and differences(was, now).is_empty()
}

test "giving each of many tests its own copy of a variable changes each one's line" {
  tests = List.filled_by(500, n => "test t{n}: store r0, r0, own{n} | ret | var own{n}: word 0")
  shared_by_all = List.filled_by(500, n => "test t{n}: store r0, r0, one | ret")
  expect reasons("{shared_by_all.join("|")} | var one: word 0", tests.join("|")) == List.filled_by(
    500,
    n => ("t{n}", "t{n} was `store r0, r0, one` and is now `store r0, r0, own{n}`"),
  )
}

test "giving 19 of 20 interrupts their own handlers doesn't select the test of the last" {
  labels = List.filled_by(20, n => "irq{n}")
  start = "const vectors: word {labels.join(", ")} | test t: set r1, 19 | load r1, r1, vectors"
    + "| call r1 | ret"
  stubs = labels.map(name => "{name}:").join("|")
  handlers = labels[..19].map(name => "{name}: push 1 | ret").join("|")
  expect reasons("{start} | {stubs} ret", "{start} | {handlers} | irq19: ret").is_empty()
}

test "a change is named by the label that leads to it, and not another that shared its address" {
  start = "test t: call timer | ret"
  expect reasons("{start} | timer: uart: ret", "{start} | timer: push 1 | ret | uart: ret")
    == [("t", "timer was `ret` and is now `push 1`")]
}

test "a routine that moves away from the one that fell into it is a change" {
  expect names(
    "test t: push 1 | f: pop r1 | ret | g: ret",
    "f: pop r1 | ret | test t: push 1 | g: ret",
  ) == ["t"]
}

test "a test that met two changes is given the one that it met first" {
  expect reasons(
    "test t: call f | push 1 | ret | f: push 2 | ret",
    "test t: call f | push 3 | ret | f: push 4 | ret",
  ) == [("t", "f was `push 2` and is now `push 4`")]
}

test "a test that's new, or whose run was cut short, is selected though nothing changed" {
  source = "test a: ret | test crashes: pop r1 | ret | test spins: jump spins | b: ret"
  expect reasons(source, source.replace("b:", "test b:"))
    == [("crashes", "no recorded run"), ("spins", "no recorded run"), ("b", "no recorded run")]
}

test "a test that failed is selected only by what it touched, and one that's gone never is" {
  source = "test t: expect r0, 1 | push 5 | ret"
  expect names(source, source.replace("5", "6")).is_empty()
  expect names(source, source.replace("1", "0")) == ["t"]
  expect names(source, "t: ret").is_empty()
}

// What a new build does with one of several labels that shared a routine.
type Fate =
  | stays
  | gets_a_copy
  | gets_a_longer_copy(added_at: Size)
  | gets_a_line  // of its own, and then jumps to the shared routine

// Each label has a test, which calls it by name or through a table.
type Sharing { routine: List<Text>, fates: List<Fate> }

fn Sharing.new(edit rng: Rng) -> Sharing {
  lines: List<Text> = ["push log", "call log", "expect r0, 0", "load r1, r0, k", "bne r0, r0, log"]
  routine = List.filled_by(rng.below(6), _ => lines[rng.below(lines.size)]) + ["ret"]
  fates = List.filled_by(1 + rng.below(100), _ => match rng.below(4) {
    0 => Fate.stays
    1 => Fate.gets_a_copy
    2 => Fate.gets_a_longer_copy(rng.below(routine.size))
    else => Fate.gets_a_line
  })

  Sharing { routine, fates }
}

// The line that's added for label `n` is `set r5, n`.
fn Sharing.source(self, is_parted: Bool) -> Text {
  var others = "log: ret | const k: word 1 |", vectors = "const vectors: |", labels = ""
  for n, fate in @fates {
    call = if n % 2 == 0 { "call irq{n}" } else { "set r1, {n} | load r1, r1, vectors | call r1" }
    others.add("test t{n}: {call} | ret |")
    vectors.add("word irq{n} |")
    added: Text = "set r5, {n}"
    match if is_parted { fate } else { Fate.stays } {
      :stays => labels.add("irq{n}: |")
      :gets_a_copy => others.add("irq{n}: {@routine.join("|")} |")
      :gets_a_longer_copy(at) =>
        others.add("irq{n}: {(@routine[..at] + [added] + @routine[at..]).join("|")} |")
      :gets_a_line => others.add("irq{n}: {added} | jump shared |")
    }
  }

  "{others} {vectors} {labels} shared: {@routine.join("|")}"
}

test "however many labels are parted, each test is selected for its own added line or not at all" (
  seed: u64,
) {
  var rng = random.new(seed)
  sharing = Sharing(edit rng)
  var due = List<(Text, Text)>()
  for n, fate in sharing.fates {
    at = match fate {
      :stays | :gets_a_copy => continue
      :gets_a_longer_copy(added_at) => added_at
      :gets_a_line => 0
    }

    place: Text = if at == 0 { "irq{n}" } else { "irq{n}+{at}" }
    due.push(("t{n}", "{place} was `{sharing.routine[at]}` and is now `set r5, {n}`"))
  }

  expect reasons(sharing.source(is_parted: false), sharing.source(is_parted: true)) == due
}

test "a variable that's parted in two, or two that are joined, is a change" {
  one = "test t: set r1, 1 | store r1, r0, a | load r1, r0, a | expect r1, 1 | ret | var a: word 0"
  two = "test t: set r1, 1 | store r1, r0, b | load r1, r0, c | expect r1, 1 | ret"
    + "| var b: word 0 | var c: word 0"
  expect reasons(one, two) == [("t", "t+1 was `store r1, r0, a` and is now `store r1, r0, b`")]
  expect reasons(two, one) == [("t", "t+1 was `store r1, r0, b` and is now `store r1, r0, a`")]
}

test "parting or joining variables evenly selects a test that comes to either, even by a word" {
  source = "test first: store r0, r0, FIRST | ret | test second: load r1, r0, k | ret"
    + "| test both: call second | jump first | test holds: push k | ret"
    + "| {each("const", "var")} k: word SECOND"
  one = source.replace("FIRST", "a").replace("SECOND", "a") + "| var a: word 0"
  two = source.replace("FIRST", "b").replace("SECOND", "c") + "| var b: word 0 | var c: word 0"
  (was, now) = each((one, two), (two, one))
  (line, word): (Text, Text) = if was == one {
    ("first was `store r0, r0, a` and is now `store r0, r0, b`", "k[0] was a and is now c")
  } else {
    ("first was `store r0, r0, b` and is now `store r0, r0, a`", "k[0] was c and is now a")
  }

  expect reasons(was, now) == [("first", line), ("second", word), ("both", word)]
}

test "a variable that's parted between two words is named by one that the test read" {
  start = "test t: set r2, 1 | load r1, r2, k | set r2, 2 | load r1, r2, k | ret"
  expect reasons(
    "{start} | const k: word a, a, a, a | var a:",
    "{start} | const k: word b, b, c, c | var b: | var c:",
  ) == [("t", "k[1] was a and is now b")]
}

test "a line that's sent to another variable is named, and not one that was only renamed" {
  source = "start: store r0, r0, a | ret | test other: push a | jump start | var a: word 0"
    + "| test t: {each("call start | jump f", "call f | jump start")}"
  expect reasons(
    "{source} | f: load r1, r0, a | ret",
    "{source.replace(" a", " b")} | f: load r1, r0, c | ret | var c: word 0",
  ) == [("t", "f was `load r1, r0, a` and is now `load r1, r0, c`")]
}

test "a line that's sent to another variable is a change, even if it's the test's only use of one" {
  others = "test first: push @a | push @a | ret | test second: push @b | push @b | ret"
    + "| var @a: word 0 | var @b: word 0"
  expect reasons(
    "test edited: load r1, r0, @a | ret | {others}".replace("@", "old_"),
    "test edited: load r1, r0, @b | ret | {others}".replace("@", "new_"),
  ) == [("edited", "edited was `load r1, r0, old_a` and is now `load r1, r0, new_b`")]
}

test "a line that's sent to another variable doesn't change the first one's values" {
  original = "test limits: load r1, r0, low | load r2, r0, low | load r3, r0, low | ret"
    + "| test top: load r1, r0, high | load r2, r0, high | ret | var low: word 10 | var high: word 90"
  edited =
    original.replace("r3, r0, low", "r3, r0, high").replace("low", "min").replace("high", "max")
  why: Text = "limits+2 was `load r3, r0, low` and is now `load r3, r0, max`"
  expect reasons(original, edited) == [("limits", why)]
  expect differences(original, edited) == [why]
}

test "a line that's added as variables are renamed selects their other users only if it ties" {
  (uses, due): (Size, List<Text>) = each((2, ["edited"]), (1, ["edited", "uses_a", "uses_b"]))
  start = "test edited: jump f | var @a: | var @b:"
    + "| test uses_a: {"push @a |".repeat(uses)} ret | test uses_b: {"push @b |".repeat(uses)} ret"
  expect names(
    "{start} | f: push @a | ret".replace("@", "old_"),
    "{start} | f: push @b | push @a | ret".replace("@", "new_"),
  ) == due
}

test "a line that's sent to another variable is named before a later change in its block" {
  expect reasons(
    "test t: push a | push a | push a | push 1 | ret | var a:",
    "test t: push b | push c | push b | push 2 | ret | var b: | var c:",
  ) == [("t", "t+1 was `push a` and is now `push c`")]
}

test "a word that names a variable selects those that read it, unless that was only renamed" {
  source = "test reads: load r1, r0, k | ret | test holds: push k | ret | var old_name:"
    + "| {each("const", "var")} k: word old_name"
  renamed = source.replace("old_name", "new_name")
  expect names(source, renamed).is_empty()
  expect reasons(source, "{renamed} | var old_name:")
    == [("reads", "k[0] was old_name and is now new_name")]
}

test "swapping the names of two variables is a change, and so is passing one on" {
  (first, second) = each(("b", "a"), ("b", "c"))
  expect reasons(
    "test t: push a | ret | test u: push b | ret | var a: | var b:",
    "test t: push {first} | ret | test u: push {second} | ret | var {first}: | var {second}:",
  )
    == [
      ("t", "t was `push a` and is now `push {first}`"),
      ("u", "u was `push b` and is now `push {second}`"),
    ]
}

test "the size of a variable is just a number" {
  expect names("test t: push #a | ret | var a: zeros 2", "test t: push #b | ret | var b: zeros 2")
    .is_empty()
}

const uses_of_v = "test loads: set r2, 1 | load r1, r2, v | ret"
  + "| test stores: set r2, 1 | store r0, r2, v | ret"
  + "| test loads_first: set r2, 1 | load r1, r2, v | store r0, r2, v | ret"
  + "| test stores_first: set r2, 1 | store r0, r2, v | load r1, r2, v | ret"
  + "| test beside: load r1, r0, v | store r0, r0, v | ret"

test "a changed first value selects the tests that loaded it before they stored there" {
  why: Text = "v[1] was 2 and is now 3"
  expect reasons("{uses_of_v} | var v: word 1, 2", "{uses_of_v} | var v: word 1, 3")
    == [("loads", why), ("loads_first", why)]
}

test "a variable's word that's gone selects the tests that loaded it or stored to it" {
  original = "{uses_of_v} | var v: word 1, 2"
  why: Text = "v[1] was 2 and is now past the end"
  expect reasons(original, "{uses_of_v} | var v: word 1")
    == [("loads", why), ("stores", why), ("loads_first", why), ("stores_first", why)]
  expect names(original, "{original} | zeros 5").is_empty()
}

test "a renamed variable is compared as if it had kept its name" {
  original = "{uses_of_v} | test counts: push #v | ret | var v: word 1, 2"
  edited = original.replace("1, 2", each("1, 2", "1, 3", "1", "1, 2, 3"))
  renamed = edited.replace(", v", ", w").replace("#v", "#w").replace("var v", "var w")
  expect reasons(original, renamed) == reasons(original, edited)
}

test "a change behind a first value selects only the tests that follow it there" {
  source = "test follows: load r1, r0, hook | load r1, r1, 0 | jump r1"
    + "| test holds: load r1, r0, hook | load r1, r1, 0 | ret"
    + "| test replaces: set r1, own | store r1, r0, hook | jump follows"
    + "| var hook: word table | {each("const", "var")} table: word f | const own: word g"
    + "| f: push 1 | g: ret"
  expect reasons(source, source.replace("push 1", "push 2"))
    == [("follows", "f was `push 1` and is now `push 2`")]
  expect names(source, source.replace("word f", "word g")) == ["follows", "holds"]
}
