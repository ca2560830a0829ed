// What's selected when lines are added or removed around labels, and when labels part or join.
import random { Rng }
import ./helpers { names, reasons }

test "code that's put before a label doesn't select a test that jumps to the label" {
  tests = "test falls: jump f | test skips: jump f.end"
  expect names("{tests} | f: push 1 | .end: ret", "{tests} | f: push 1 | push 2 | .end: ret")
    == ["falls"]
}

test "a line that's added before a label selects a test that ran the code above only if it went on" {
  tests = "test falls: jump f | test jumps: set r1, 1 | jump f"
  above =
    each("bne r1, r0, .end", "set r2, .end | bne r1, r0, r2", "load r2, r0, k | bne r1, r0, r2")
  rest = ".end: ret | const k: word f.end"
  expect reasons("{tests} | f: {above} | {rest}", "{tests} | f: {above} | push 1 | {rest}")
    == [("falls", "f.end was `ret` and is now `push 1`")]
}

test "a line that's added after an expect or a call doesn't select a test that failed in it" {
  start = "f: expect r0, 1 | ret | test t: call end | {each("expect r0, 1", "call f")}"
  expect names("{start} | end: ret", "{start} | push 1 | end: ret").is_empty()
}

test "a test that holds an address without jumping to it isn't sent to a line that's added there" {
  start = "test t: {each("bne r0, r0, end", "push end", "load r1, r0, k")} | const k: word end"
  expect reasons("{start} | end: push 1 | ret", "{start} | ret | end: push 2 | push 1 | ret")
    == [("t", "end was `push 1` and is now `ret`")]
}

test "a line that's added between two labels selects only a test that jumped to the first" {
  start = "test first: jump f | test second: set r1, 1 | f: set r2, a | bne r1, r0, b | jump r2"
  one_label = "{start.replace(", a", ", c").replace(", b", ", c")} | c: ret"
  expect names(each("{start} | a: b: ret", one_label), "{start} | a: push 1 | b: ret") == ["first"]
}

test "a removed line selects the tests that ran it, and a moved label those that went to it" {
  tests = "test falls: jump f | test jumps: jump f.end"
  original = "{tests} | f: push 1 | push 2 | .end: ret"
  expect names(original, "{tests} | f: push 1 | .end: ret") == ["falls"]
  expect names(original, "{tests} | f: push 1 | .end: push 2 | ret") == ["jumps"]
}

test "a copy of the code after a label counts as that code, moved" {
  start = "test t: bne r0, r0, end"
  expect names("{start} | end: ret", "{start} | ret | end: ret").is_empty()
}

test "parting two labels and renaming one selects a test that only ran a branch to it" {
  expect reasons(
    "test t: bne r0, r0, b | ret | a: b: ret",
    "test t: bne r0, r0, c | ret | a: push 1 | c: ret",
  ) == [("t", "t was `bne r0, r0, b` and is now `bne r0, r0, c`")]
}

test "joining two labels and renaming one selects a test that only ran a branch to it" {
  original = "test t: bne r0, r0, b | ret | a: push 1 | b: ret"
  expect names(original, "test t: bne r0, r0, b | ret | a: b: ret").is_empty()
  expect names(original, "test t: bne r0, r0, c | ret | a: c: ret") == ["t"]
}

test "giving 19 of 20 interrupts their own handlers doesn't select the test of the last" {
  labels = List.filled_by(20, n => "irq{n}")
  start = "const vectors: word {labels.join(", ")} | test t: set r1, 19 | load r1, r1, vectors"
    + "| call r1 | ret"
  stubs = labels.map(name => "{name}:").join("|")
  handlers = labels[..19].map(name => "{name}: push 1 | ret").join("|")
  expect reasons("{start} | {stubs} ret", "{start} | {handlers} | irq19: ret").is_empty()
}

test "a change is named by the label that leads to it, and not another that shared its address" {
  start = "test t: call timer | ret"
  expect reasons("{start} | timer: uart: ret", "{start} | timer: push 1 | ret | uart: ret")
    == [("t", "timer was `ret` and is now `push 1`")]
}

// What a new build does with one of several labels that shared a routine.
type Fate =
  | stays
  | gets_a_copy
  | gets_a_longer_copy(added_at: Size)
  | gets_a_line  // of its own, and then jumps to the shared routine

// Each label has a test, which calls it by name or through a table.
type Sharing { routine: List<Text>, fates: List<Fate> }

fn Sharing.new(edit rng: Rng) -> Sharing {
  lines: List<Text> = ["push log", "call log", "expect r0, 0", "load r1, r0, k", "bne r0, r0, log"]
  routine = List.filled_by(rng.below(6), _ => lines[rng.below(lines.size)]) + ["ret"]
  fates = List.filled_by(1 + rng.below(100), _ => match rng.below(4) {
    0 => Fate.stays
    1 => Fate.gets_a_copy
    2 => Fate.gets_a_longer_copy(rng.below(routine.size))
    else => Fate.gets_a_line
  })

  Sharing { routine, fates }
}

// The line that's added for label `n` is `set r5, n`.
fn Sharing.source(self, is_parted: Bool) -> Text {
  var others = "log: ret | const k: word 1 |", vectors = "const vectors: |", labels = ""
  for n, fate in @fates {
    call = if n % 2 == 0 { "call irq{n}" } else { "set r1, {n} | load r1, r1, vectors | call r1" }
    others.add("test t{n}: {call} | ret |")
    vectors.add("word irq{n} |")
    added: Text = "set r5, {n}"
    match if is_parted { fate } else { Fate.stays } {
      :stays => labels.add("irq{n}: |")
      :gets_a_copy => others.add("irq{n}: {@routine.join("|")} |")
      :gets_a_longer_copy(at) =>
        others.add("irq{n}: {(@routine[..at] + [added] + @routine[at..]).join("|")} |")
      :gets_a_line => others.add("irq{n}: {added} | jump shared |")
    }
  }

  "{others} {vectors} {labels} shared: {@routine.join("|")}"
}

test "however many labels are parted, each test is selected for its own added line or not at all" (
  seed: u64,
) {
  var rng = random.new(seed)
  sharing = Sharing(edit rng)
  var due = List<(Text, Text)>()
  for n, fate in sharing.fates {
    at = match fate {
      :stays | :gets_a_copy => continue
      :gets_a_longer_copy(added_at) => added_at
      :gets_a_line => 0
    }

    place: Text = if at == 0 { "irq{n}" } else { "irq{n}+{at}" }
    due.push(("t{n}", "{place} was `{sharing.routine[at]}` and is now `set r5, {n}`"))
  }

  expect reasons(sharing.source(is_parted: false), sharing.source(is_parted: true)) == due
}
