// Takes the programs in test/programs/ through a series of builds, with the real commands.
import server/scenarios { CommandResult, run_command }
import ./main { build_image, diff_of, printed, selected, with_tool }

const search: Str = embed "../test/programs/search.s"
const range_check: Str = embed "../test/programs/range_check.s"
const search_and_range_tests: Str = embed "../test/programs/search_and_range_tests.s"

test "a line that's added before a label selects only the tests that fall into it" with scenarios {
  with_tool(() => {
    original = "{search}\n{range_check}\n{search_and_range_tests}"
    build_image(original)
    expect run_command("record fw.img runs") == printed([
      "found: passed",
      "missing: passed",
      "good: passed",
      "bad: passed",
      "bad_then_good: passed",
      "ran 5 of 5 tests, 0 failing",
    ])

    // The records are either fresh, or carried to a build in which everything has moved.
    if each(false, true) {
      build_image("{search_and_range_tests}\n{range_check}\nconst pad: word 1, 2\n{search}")
      expect run_command("record fw.img runs") == printed(["ran 0 of 5 tests, 0 failing"])
    }

    build_image(
      original
        .replace("r1, .next", "r1, .next\nstore r3, r0, 16")
        .replace("r2, .error", "r2, .error\nadd r5, r5, 1")
    )
    expect run_command("select fw.img runs") == selected(
      [
        "found: find.done was `set r1, r3` and is now `store r3, r0, 16`",
        "good: accept.done was `ret` and is now `add r5, r5, 1`",
        "bad_then_good: accept.done was `ret` and is now `add r5, r5, 1`",
      ],
      "selected 3 of 5 tests",
    )
    expect run_command("record fw.img runs") == printed([
      "found: passed",
      "good: passed",
      "bad_then_good: passed",
      "ran 3 of 5 tests, 0 failing",
    ])
  })
}

const sampler: Str = embed "../test/programs/sampler.s"

const first_layout = """
  var setpoint: word 20
  var samples: zeros 4
  var count: zeros 1
  var hook: word quiet
  var log: word 7
    zeros 2
  const limit: word 30
  const mode: word 1
  """

const moved_layout = """
  var spare: zeros 1000
  const mode: word 1
  var log: word 7, 0, 0
  var count: word 0
  var samples: zeros 64
  const limit: word 30
  """

test "variables move without selecting a test, and a change to one selects those that it affects"
    with scenarios {
  with_tool(() => {
    build_image("{first_layout}\n{sampler}")
    expect run_command("record fw.img runs") == printed([
      "default_setpoint: passed",
      "own_setpoint: passed",
      "two_samples: passed",
      "last_sample: passed",
      "default_alarm: passed",
      "own_alarm: passed",
      "log_start: passed",
      "log_size: passed",
      "first_mode: passed",
      "plain_ram: passed",
      "ran 10 of 10 tests, 0 failing",
    ])

    // The records are either fresh, or carried to a build in which the variables have moved.
    if each(false, true) {
      build_image("{moved_layout}\n{sampler}\nvar hook: word quiet\nvar setpoint: word 20")
      expect run_command("record fw.img runs") == printed(["ran 0 of 10 tests, 0 failing"])
      expect run_command("show runs two_samples") == printed([
        "ran push_sample (5 instructions)",
        "ran two_samples (2 instructions)",
        "ran two_samples+2 (1 instruction)",
        "ran two_samples+3 (2 instructions)",
        "ran two_samples+5 (1 instruction)",
        "read limit[0]",
        "read count[0]",
        "wrote count[0]",
        "wrote samples[0 to 1]",
      ])
    }

    build_image(
      "{first_layout}\n{sampler}"
        .replace("word 20", "word 21")
        .replace("zeros 4", "zeros 3")
        .replace("zeros 2", "zeros 4")
        .replace("const mode", "var mode")
        .replace("set r1, 0", "set r1, 2")
    )
    expect run_command("select fw.img runs") == selected(
      [
        "default_setpoint: setpoint[0] was 20 and is now 21",
        "last_sample: samples[3] was 0 and is now past the end",
        "default_alarm: quiet was `set r1, 0` and is now `set r1, 2`",
        "log_size: log_size was `set r1, 3` and is now `set r1, 5`",
        "first_mode: first_mode was `load r1, r0, mode` and is now `load r1, r0, mode` (mode was a constant and is now a variable)",
      ],
      "selected 5 of 10 tests",
    )
    expect run_command("record fw.img runs") == printed(
      [
        "default_setpoint: failed at default_setpoint+1: expected 20, but found 21",
        "last_sample: crashed at last_sample+1: it reached outside a variable",
        "default_alarm: failed at default_alarm+1: expected 0, but found 2",
        "log_size: failed at log_size+1: expected 3, but found 5",
        "first_mode: passed",
        "ran 5 of 10 tests, 4 failing",
      ],
      1,
    )
  })
}

const logger: Str = embed "../test/programs/logger.s"

fn logger_using(setpoint: Str, buffer: Str, count: Str) -> Text {
  logger.replace("SETPOINT", setpoint).replace("BUFFER", buffer).replace("COUNT", count)
}

test "renamed variables select nothing, and a change to one is given under its old name"
    with scenarios {
  with_tool(() => {
    first = "var sp: word 20\nvar buf: zeros 4\nvar n: word 0\nvar spare: word 0\n"
      + logger_using("sp", "buf", "n")
    build_image(first)
    expect run_command("record fw.img runs") == printed([
      "default_setpoint: passed",
      "new_setpoint: passed",
      "logs_one: passed",
      "starts_empty: passed",
      "ran 4 of 4 tests, 0 failing",
    ])

    renamed = "var spare: word 0\nvar count: word 0\nvar samples: zeros 4\nvar setpoint: word 20\n"
      + logger_using("setpoint", "samples", "count")
    expect diff_of(first, renamed) == CommandResult {}
    expect run_command("select fw.img runs") == selected([], "selected 0 of 4 tests")
    expect run_command("record fw.img runs") == printed(["ran 0 of 4 tests, 0 failing"])
    expect run_command("show runs logs_one") == printed([
      "ran log (6 instructions)",
      "ran logs_one (2 instructions)",
      "ran logs_one+2 (2 instructions)",
      "ran logs_one+4 (1 instruction)",
      "read channels[0]",
      "read count[0]",
      "wrote count[0]",
      "wrote samples[0]",
    ])

    edited = "var spare: word 0\nvar count: word 0\nvar readings: zeros 4\nvar target: word 21\n"
      + logger_using("target", "readings", "count").replace("r1, r0, count", "r1, r0, spare")
    word: Text = "setpoint[0] was 20 and is now 21"
    line: Text = "starts_empty was `load r1, r0, count` and is now `load r1, r0, spare`"
    expect diff_of(renamed, edited) == printed([line, word])
    expect run_command("select fw.img runs")
      == selected(["default_setpoint: {word}", "starts_empty: {line}"], "selected 2 of 4 tests")
  })
}

const edits_old: Str = embed "../test/programs/edits_old.s"
const edits_new: Str = embed "../test/programs/edits_new.s"

test "edits that are made along with renamings are each selected and listed, as what they are"
    with scenarios {
  with_tool(() => {
    expect diff_of(edits_old, edits_new) == printed([
      "f was `set r1, 1` and is now `set r1, 2`",
      "edited was `load r1, r0, a` and is now `load r1, r0, y`",
      "limits+2 was `load r3, r0, low` and is now `load r3, r0, max`",
      "receive was `store r0, r0, buf` and is now `store r0, r0, rx`",
      "send was `store r0, r0, buf` and is now `store r0, r0, tx`",
      "right_side was `load r1, r0, right` and is now `load r1, r0, both`",
      "ports[0] was b and is now x",
    ])

    expect run_command("record old.img runs") == printed([
      "edited: passed",
      "first: passed",
      "second: passed",
      "port: passed",
      "limits: passed",
      "top: passed",
      "receive: passed",
      "send: passed",
      "left_side: passed",
      "right_side: passed",
      "one: passed",
      "two: passed",
      "ran 12 of 12 tests, 0 failing",
    ])

    expect run_command("select fw.img runs") == selected(
      [
        "edited: edited was `load r1, r0, a` and is now `load r1, r0, y`",
        "port: ports[0] was b and is now x",
        "limits: limits+2 was `load r3, r0, low` and is now `load r3, r0, max`",
        "receive: receive was `store r0, r0, buf` and is now `store r0, r0, rx`",
        "send: send was `store r0, r0, buf` and is now `store r0, r0, tx`",
        "right_side: right_side was `load r1, r0, right` and is now `load r1, r0, both`",
        "one: f was `set r1, 1` and is now `set r1, 2`",
        "two: f was `set r1, 1` and is now `set r1, 2`",
      ],
      "selected 8 of 12 tests",
    )
    expect run_command("record fw.img runs") == printed([
      "edited: passed",
      "port: passed",
      "limits: passed",
      "receive: passed",
      "send: passed",
      "right_side: passed",
      "one: passed",
      "two: passed",
      "ran 8 of 12 tests, 0 failing",
    ])
    expect run_command("show runs left_side")
      == printed(["ran left_side (3 instructions)", "read both[0]", "wrote both[0]"])
  })
}

const borderline_old: Str = embed "../test/programs/borderline_old.s"
const borderline_new: Str = embed "../test/programs/borderline_new.s"

// An added line ties with the renamings of `a` and `b`, and an edited line with the address of `d`
// in a first value. Two lines that go to a variable which keeps its name leave `c` a renaming.
test "renamings that tie select their users, who stay selected until they're recorded"
    with scenarios {
  with_tool(() => {
    expect diff_of(borderline_old, borderline_new) == printed([
      "added was `push a` and is now `push y`",
      "added+1 was `ret` and is now `push x`",
      "uses_a was `push a` and is now `push x`",
      "uses_b was `push b` and is now `push y`",
      "leaves was `push c` and is now `push spare`",
      "leaves_too was `push c` and is now `push spare`",
      "line was `push d` and is now `push v`",
      "k[1] was past the end and is now 2",
      "p[0] was d and is now w",
      "test before is gone",
      "test after is new",
    ])

    expect run_command("record old.img runs --max-steps 100") == printed(
      [
        "added: passed",
        "uses_a: passed",
        "uses_b: passed",
        "renamed: passed",
        "leaves: passed",
        "leaves_too: passed",
        "holds: passed",
        "line: passed",
        "fails: failed at fails: expected 1, but found 0",
        "spins: didn't end within --max-steps",
        "before: passed",
        "table: passed",
        "ran 12 of 12 tests, 2 failing",
      ],
      1,
    )

    left_out = "and left out 1 that would fail as before"
    expect run_command("select fw.img runs") == selected(
      [
        "added: added was `push a` and is now `push y`",
        "uses_a: uses_a was `push a` and is now `push x`",
        "uses_b: uses_b was `push b` and is now `push y`",
        "leaves: leaves was `push c` and is now `push spare`",
        "leaves_too: leaves_too was `push c` and is now `push spare`",
        "holds: p[0] was d and is now w",
        "line: line was `push d` and is now `push v`",
        "spins: no recorded run",
        "after: no recorded run",
      ],
      "selected 9 of 12 tests, {left_out}",
    )

    expect run_command("record fw.img runs renamed uses_a")
      == printed(["uses_a: passed", "renamed: passed", "ran 2 of 2 tests, 0 failing"])
    expect run_command("select fw.img runs --names") == selected(
      ["added", "uses_b", "leaves", "leaves_too", "holds", "line", "spins", "after"],
      "selected 8 of 12 tests, {left_out}",
    )

    expect run_command("record fw.img runs --max-steps 100") == printed(
      [
        "added: passed",
        "uses_b: passed",
        "leaves: passed",
        "leaves_too: passed",
        "holds: passed",
        "line: passed",
        "fails: failed on its last run, and nothing that it touched has changed",
        "spins: didn't end within --max-steps",
        "after: passed",
        "ran 8 of 12 tests, 2 failing",
      ],
      1,
    )
  })
}
