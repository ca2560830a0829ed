// These tests run the real main on a simulated machine.
import random
import server/scenarios {
  CommandResult, check_all_or_nothing, check_concurrent, main_host, read_file, read_file_bytes,
  run_command, write_file,
}
import ./helpers { thermostat }

fn with_tool(scene: fn()) {
  scenarios.run(main, autostart: false, files: [("fw.s", thermostat)], scene)
}

// Builds a source as fw.img.
fn build_image(source: Str) {
  write_file("fw.s", source)
  expect run_command("build fw.s fw.img") == CommandResult {}
}

fn printed(lines: [Text], exit_code: u8 = 0) -> CommandResult {
  CommandResult { exit_code, stdout: lines.map(line => "{line}\n").join("") }
}

fn refused(message: Str) -> CommandResult {
  CommandResult { exit_code: 2, stderr: "rerun: {message}\n" }
}

test "build writes an image" with scenarios {
  with_tool(() => {
    expect run_command("build fw.s fw.img") == CommandResult {}
    expect read_file_bytes("fw.img") == image_file.encode(assembler.assemble(thermostat))
  })
}

test "a build that's refused writes nothing" with scenarios {
  with_tool(() => {
    write_file("bad.s", "ret\njump away")
    expect run_command("build bad.s fw.img") == refused("bad.s:2: away isn't declared")
    write_file("cr.s", "test a:\n  set r1, 1 ; c\r  expect r1, 2\n  ret\n")
    expect run_command("build cr.s fw.img")
      == refused("cr.s:2: expected a line feed after the carriage return")
    expect run_command("build none.s fw.img") == refused("none.s: no such file or folder")
    expect read_file_bytes("fw.img") is none

    expect run_command("build fw.s ./fw.s") == refused("the image would replace its source")
    expect read_file("fw.s") == thermostat
  })
}

test "build leaves alone a source or a history that's named as its image" with scenarios {
  with_tool(() => {
    build_image("test a: ret")
    expect run_command("record fw.img runs").exit_code == 0
    write_file("util.s", "helper:\n  ret\n")

    name = each("util.s", "runs")
    original = read_file_bytes(name)
    expect run_command("build fw.s {name}") == refused("{name}: it isn't a rerun image")
    expect read_file_bytes(name) == original
  })
}

// Fills the folder with a file of each kind, and returns their names and one that's free. Only
// those that end in .img may be built over.
fn files_of_each_kind(edit rng: random.Rng) -> List<Text> {
  build_image("test a: ret")
  expect run_command("record fw.img runs").exit_code == 0

  image = read_file_bytes("fw.img") else panic("it was just built")
  var flipped = copy image
  flipped[rng.below(4)] ^= u8(1 + rng.below(255))
  files: List<(Text, List<u8>)> = [
    ("other.s", concat(["{["b", "RRI", "RRI1", "RRI1_b"][rng.below(4)]}: ret\ntest b: ret"])),
    ("bad.s", concat(["jump away"])),
    ("bad_source.img", concat(["RRI1: jump away"])),
    ("short", image[..1 + rng.below(3)]),
    ("flipped", flipped),
    ("damaged.img", image[..4 + rng.below(image.size - 4)]),
    ("empty.img", []),
  ]
  for (name, contents) in files { write_file(name, contents) }

  files.map(((name, _)) => name) + ["fw.s", "fw.img", "runs", "new.img"]
}

fn all_files() -> Map<Text, List<u8>> { main_host().edit_disk(disk => copy disk.files) }

test "build replaces an image, even a damaged one, or an empty file, and nothing else" (seed: u64)
    with scenarios {
  with_tool(() => {
    var rng = random.new(seed)
    names = files_of_each_kind(edit rng)
    write_file("main.s", "test main: ret")

    var due = all_files()
    for name in names {
      result = run_command("build main.s {name}")
      if name.ends_with(".img") {
        expect result == CommandResult {}
        due[name] = image_file.encode(assembler.assemble("test main: ret"))
      } else {
        expect result == refused("{name}: it isn't a rerun image")
      }

      expect all_files() == due
    }
  })
}

test "whichever files a command is given, if it refuses them it changes none" (seed: u64)
    with scenarios {
  with_tool(() => {
    var rng = random.new(seed)
    names = files_of_each_kind(edit rng)
    for _ in 0..10 {
      command = ["build", "record", "record --all", "select", "show", "diff"][rng.below(6)]
      files = all_files()
      result =
        run_command("{command} {names[rng.below(names.size)]} {names[rng.below(names.size)]}")
      if result.exit_code != 0 {
        expect result.exit_code == 2 and result.stdout.is_empty() and all_files() == files
      }
    }
  })
}

test "record runs the tests that have no record, or those that it's told to" with scenarios {
  with_tool(() => {
    build_image("test a: ret\ntest b: ret\ntest c: ret")
    expect run_command("record fw.img runs b b")
      == printed(["b: passed", "ran 1 of 1 test, 0 failing"])
    expect run_command("record fw.img runs")
      == printed(["a: passed", "c: passed", "ran 2 of 3 tests, 0 failing"])
    expect run_command("record fw.img runs") == printed(["ran 0 of 3 tests, 0 failing"])
    expect run_command("record fw.img runs b")
      == printed(["b: passed", "ran 1 of 1 test, 0 failing"])
    expect run_command("record fw.img runs --all")
      == printed(["a: passed", "b: passed", "c: passed", "ran 3 of 3 tests, 0 failing"])
  })
}

test "a test that doesn't pass makes record exit with 1, even when it isn't run again"
    with scenarios {
  with_tool(() => {
    build_image("test a: expect r0, 1\nret\ntest b: push 1\ndiv r1, r1, 0\nret\ntest c: jump c")
    cut_short: List<Text> = [
      "b: crashed at b+1: it divided by zero",
      "c: didn't end within --max-steps",
    ]
    expect run_command("record fw.img runs --max-steps 100") == printed(
      ["a: failed at a: expected 1, but found 0"] + cut_short + ["ran 3 of 3 tests, 3 failing"],
      1,
    )
    expect run_command("record fw.img runs --max-steps 100") == printed(
      ["a: failed on its last run, and nothing that it touched has changed"]
        + cut_short
        + ["ran 2 of 3 tests, 3 failing"],
      1,
    )
    expect run_command("show runs b") == refused("b has no recorded run")
  })
}

test "a failure that involves an address doesn't show its bits" with scenarios {
  with_tool(() => {
    build_image("test a: expect r0, a\nret\ntest b: set r1, k\nexpect r1, 0\nret\nconst k:")
    expect run_command("record fw.img runs") == printed(
      [
        "a: failed at a: expected an address, but found 0",
        "b: failed at b+1: expected 0, but found an address",
        "ran 2 of 2 tests, 2 failing",
      ],
      1,
    )
  })
}

test "a wrong command line is refused, so it can't pass for an empty selection" with scenarios {
  with_tool(() => {
    build_image("test a: ret")
    result = run_command(each("select fw.img", "select fw.img runs --name", "selec fw.img runs"))
    expect result.exit_code == 2 and result.stdout.is_empty() and not result.stderr.is_empty()
  })
}

test "show lists what a test touched" with scenarios {
  with_tool(() => {
    build_image(thermostat)
    expect run_command("record fw.img runs").exit_code == 0
    expect run_command("show runs highest_reading") == printed([
      "ran to_degrees (3 instructions)",
      "ran highest_reading (2 instructions)",
      "ran highest_reading+2 (1 instruction)",
      "ran highest_reading+3 (1 instruction)",
      "read degrees[7]",
    ])
  })
}

test "record leaves alone a file that isn't a sound history" with scenarios {
  with_tool(() => {
    build_image(thermostat)
    write_file("runs", "RRH1 and then junk")
    expect run_command("record fw.img runs") == refused("runs: the history is damaged")
    expect run_command("record fw.img fw.s") == refused("fw.s: it isn't a rerun history")
    expect run_command("record fw.s new") == refused("fw.s: it isn't a rerun image")
    expect run_command("record fw.img new crc8") == refused("the image has no test crc8")
    expect read_file("runs") == "RRH1 and then junk" and read_file("fw.s") == thermostat
    expect read_file_bytes("new") is none
  })
}

test "an image with no tests isn't a clean run, and costs no record" with scenarios {
  with_tool(() => {
    build_image(thermostat)
    expect run_command("record fw.img runs").exit_code == 0

    build_image("helper: ret")
    expect run_command("{each("record", "select")} fw.img runs")
      == refused("fw.img: it has no tests")

    build_image(thermostat)
    expect run_command("select fw.img runs") == CommandResult { stderr: "selected 0 of 8 tests\n" }
  })
}

test "only build and diff accept a program with no tests, whatever the options" with scenarios {
  with_tool(() => {
    build_image("test a: ret")
    expect run_command("build fw.s old.img") == CommandResult {}
    expect run_command("record fw.img runs").exit_code == 0
    write_file("junk", "RRH1 and then junk")

    build_image(each("", "; test a: ret", "a: ret", "const a: word 1"))
    expect run_command("diff old.img fw.img") == printed(["test a is gone"])
    expect run_command("diff fw.img old.img") == printed(["test a is new"])

    files = all_files()
    for history in ["runs", "junk", "none"] {
      for (command, options) in [
        ("select", ""),
        ("select", "--names"),
        ("record", ""),
        ("record", "--all"),
        ("record", "a"),
        ("record", "--max-steps 0"),
      ] {
        expect run_command("{command} fw.img {history} {options}")
          == refused("fw.img: it has no tests")
        expect all_files() == files
      }
    }
  })
}

test "two commands that record at once both keep their runs" with scenarios {
  with_tool(() => {
    build_image("test a: ret\ntest b: ret")
    check_concurrent("record fw.img runs a", "record fw.img runs b", reads: [
      "show runs a", "show runs b",
    ])
  })
}

test "a build takes turns with another command that creates the same file" with scenarios {
  with_tool(() => {
    build_image("test a: ret")
    write_file("other.s", "test b: ret")
    (build, other) = ("build fw.s new", each("record fw.img new", "build other.s new"))
    (first, second) = each((build, other), (other, build))
    check_concurrent(first, second)
  })
}

test "whatever fails, the history is the old one or the new one" with scenarios {
  with_tool(() => {
    build_image("test a: ret\ntest b: ret")
    expect run_command("record fw.img runs a").exit_code == 0
    check_all_or_nothing("record fw.img runs", reads: ["show runs a", "show runs b"])
  })
}

test "diff lists a word that's added to a constant" with scenarios {
  with_tool(() => {
    too_short = "test t: set r1, 1\nload r1, r1, k\nret\nconst k: word 5"
    write_file("old.s", too_short)
    expect run_command("build old.s old.img") == CommandResult {}
    build_image("{too_short}, 6, 7")
    expect run_command("diff old.img fw.img") == printed(["k[1] was past the end and is now 6"])
  })
}

test "diff lists the first differences, and the tests that came and went" with scenarios {
  with_tool(() => {
    expect run_command("build fw.s old.img") == CommandResult {}
    expect run_command("diff old.img old.img") == CommandResult {}

    build_image(
      thermostat
        .replace("33, 45", "33, 46")
        .replace("0x107", "0x11d")
        .replace("unknown_command", "bad_letter")
    )
    expect run_command("diff old.img fw.img") == printed([
      "crc8.bit+3 was `xor r2, r2, 0x107` and is now `xor r2, r2, 0x11d`",
      "degrees[7] was 45 and is now 46",
      "test unknown_command is gone",
      "test bad_letter is new",
    ])
  })
}

fn diff_of(old_source: Str, new_source: Str) -> CommandResult {
  build_image(old_source)
  expect run_command("build fw.s old.img") == CommandResult {}
  build_image(new_source)
  run_command("diff old.img fw.img")
}

test "diff prints an edit once, though it was made in two copies of a routine" with scenarios {
  with_tool(() => {
    expect diff_of(
      "f: set r1, 1\nret\ntest one: call f\nret\ntest two: call f\nret",
      "g: set r1, 2\nret\nh: set r1, 2\nret\ntest one: call g\nret\ntest two: call h\nret",
    ) == printed(["f was `set r1, 1` and is now `set r1, 2`"])
  })
}

// Each test gets its own copy of a routine and of a constant, and each copy gets one of a few
// edits.
test "however copies are edited, diff prints each line once, where it first comes" (seed: u64)
    with scenarios {
  with_tool(() => {
    var rng = random.new(seed)
    var was = "f: push 0\npush 0\nret\nconst k: word 0, 0\n", now = ""
    var lines = List<(Int, Text)>()  // with the position of each in the old image
    for n in 0..1 + rng.below(12) {
      (at, number) = (rng.below(2), 1 + rng.below(2))
      pushes = List.filled_by(2, offset => "push {if offset == at { number } else { 0 }}\n")
      lines.push((at, "{["f", "f+1"][at]} was `push 0` and is now `push {number}`"))

      words = List.filled_by(1 + rng.below(3), _ => "{rng.below(3)}")
      for offset in 0..3 {
        old_word = if offset < 2 { "0" } else { "past the end" }
        new_word = words.get(offset) else "past the end"
        if new_word != old_word {
          lines.push((2 + offset, "k[{offset}] was {old_word} and is now {new_word}"))
        }
      }

      was.add("test t{n}: push k\njump f\n")
      now.add("test t{n}: push k{n}\njump f{n}\nf{n}: {pushes.join("")}ret\n")
      now.add("const k{n}: word {words.join(", ")}\n")
    }

    var due = List<Text>()
    for (_, line) in lines.sorted_by(it => it.0) { due.push_unique(line) }
    expect diff_of(was, now) == printed(due)
  })
}

test "select lists each test to rerun with the change responsible" with scenarios {
  with_tool(() => {
    build_image(thermostat)
    expect run_command("record fw.img runs").exit_code == 0
    expect run_command("select fw.img runs") == CommandResult { stderr: "selected 0 of 8 tests\n" }

    build_image(
      "test added: ret\n" + thermostat.replace("33, 45", "33, 46").replace("0x107", "0x11d")
    )
    stderr = "selected 3 of 9 tests\n"
    lines = printed([
      "added: no recorded run",
      "highest_reading: degrees[7] was 45 and is now 46",
      "crc_check_value: crc8.bit+3 was `xor r2, r2, 0x107` and is now `xor r2, r2, 0x11d`",
    ])
    expect run_command("select fw.img runs") == CommandResult { ..lines, stderr }
    expect run_command("select --names fw.img runs")
      == CommandResult { stdout: "added\nhighest_reading\ncrc_check_value\n", stderr }
  })
}

test "a label that becomes a constant of the same name is reported as that" with scenarios {
  with_tool(() => {
    tests = "test a:\n push f\n ret\ntest b:\n load r1, r0, menu\n expect r1, 7\n ret\n"
      + "test c:\n set r1, 1\n load r1, r1, menu\n ret\n"
    build_image("const menu: word 7, f\nf:\n ret\n{tests}")
    expect run_command("build fw.s old.img") == CommandResult {}
    expect run_command("record fw.img runs")
      == printed(["a: passed", "b: passed", "c: passed", "ran 3 of 3 tests, 0 failing"])

    build_image("const menu: word 7, f\nconst f: word 1\n{tests}".replace("\n", "\r\n"))
    lines = printed([
      "a: a was `push f` and is now `push f` (f was a label and is now a constant)",
      "c: menu[1] was f and is now f (f was a label and is now a constant)",
    ])
    expect run_command("select fw.img runs")
      == CommandResult { ..lines, stderr: "selected 2 of 3 tests\n" }
    expect run_command("diff fw.img old.img") == printed([
      "a was `push f` and is now `push f` (f was a constant and is now a label)",
      "menu[1] was f and is now f (f was a constant and is now a label)",
    ])
  })
}

test "select lists every test if there's no history, and refuses a damaged one" with scenarios {
  with_tool(() => {
    build_image("test a: ret")
    expect run_command("select fw.img runs") == CommandResult {
      stdout: "a: no recorded run\n",
      stderr: "rerun: there's no history at runs yet\nselected 1 of 1 test\n",
    }

    write_file("runs", "RRH1 and then junk")
    expect run_command("select fw.img runs") == refused("runs: the history is damaged")
    write_file("runs", "")
    expect run_command("select fw.img runs") == refused("runs: it isn't a rerun history")
  })
}

test "select mentions the failing tests that it leaves out" with scenarios {
  with_tool(() => {
    build_image("test a: expect r0, 1\nret")
    expect run_command("record fw.img runs").exit_code == 1
    expect run_command("select fw.img runs").stderr
      == "selected 0 of 1 test, and left out 1 that would fail as before\n"
  })
}

test "after each edit, record runs just the tests that select lists" with scenarios {
  with_tool(() => {
    build_image(thermostat)
    expect run_command("record fw.img runs").exit_code == 0

    first_edit = "const pad: word 0\nunused: ret\n" + thermostat.replace("33, 45", "33, 46")
    build_image(first_edit)
    expect run_command("record fw.img runs") == printed(
      [
        "highest_reading: failed at highest_reading+2: expected 45, but found 46",
        "ran 1 of 8 tests, 1 failing",
      ],
      1,
    )

    // This test hasn't run since everything moved.
    build_image(first_edit.replace("'-', cooler", "'-', warmer"))
    expect run_command("select fw.img runs").stdout
      == "minus_lowers_the_setpoint: commands[3] was cooler and is now warmer\n"
  })
}

test "a selected test stays selected while others are recorded" with scenarios {
  with_tool(() => {
    build_image("test a: push 1\nret\ntest b: ret")
    expect run_command("record fw.img runs").exit_code == 0
    build_image("test a: push 2\nret\ntest b: ret")
    expect run_command("record fw.img runs b").exit_code == 0
    expect run_command("select fw.img runs").stdout == "a: no recorded run\n"
  })
}

const search = """
  const keys: word 5, 7, 0
  find:
    set r2, keys
  .next:
    load r3, r2, 0
    beq r3, r0, .done
    add r2, r2, 1
    bne r3, r1, .next
  .done:
    set r1, r3
    ret
  """

const range_check = """
  accept:
    set r2, 100
    bge r1, r2, .error
  .done:
    ret
  .error:
    set r1, 0
    jump .done
  """

const their_tests = """
  test found:
    set r1, 7
    call find
    expect r1, 7
    ret
  test missing:
    set r1, 9
    call find
    expect r1, 0
    ret
  test good:
    set r1, 3
    call accept
    expect r1, 3
    ret
  test bad:
    set r1, 200
    call accept
    expect r1, 0
    ret
  test bad_then_good:
    set r1, 200
    call accept
    expect r1, 0
    set r1, 3
    call accept
    expect r1, 3
    ret
  """

test "a line that's added before a label selects only the tests that fall into it" with scenarios {
  with_tool(() => {
    original = "{search}\n{range_check}\n{their_tests}"
    build_image(original)
    expect run_command("record fw.img runs") == printed([
      "found: passed",
      "missing: passed",
      "good: passed",
      "bad: passed",
      "bad_then_good: passed",
      "ran 5 of 5 tests, 0 failing",
    ])

    // The records are either fresh, or carried to a build in which everything has moved.
    if each(false, true) {
      build_image("{their_tests}\n{range_check}\nconst pad: word 1, 2\n{search}")
      expect run_command("record fw.img runs") == printed(["ran 0 of 5 tests, 0 failing"])
    }

    build_image(
      original
        .replace("r1, .next", "r1, .next\nstore r3, r0, 16")
        .replace("r2, .error", "r2, .error\nadd r5, r5, 1")
    )
    lines = printed([
      "found: find.done was `set r1, r3` and is now `store r3, r0, 16`",
      "good: accept.done was `ret` and is now `add r5, r5, 1`",
      "bad_then_good: accept.done was `ret` and is now `add r5, r5, 1`",
    ])
    expect run_command("select fw.img runs")
      == CommandResult { ..lines, stderr: "selected 3 of 5 tests\n" }
    expect run_command("record fw.img runs") == printed([
      "found: passed",
      "good: passed",
      "bad_then_good: passed",
      "ran 3 of 5 tests, 0 failing",
    ])
  })
}

const sampler = """
  push_sample:
    load r2, r0, count
    store r1, r2, samples
    add r2, r2, 1
    store r2, r0, count
    ret
  quiet:
    set r1, 0
    ret
  loud:
    set r1, 1
    ret
  alarm:
    load r2, r0, hook
    jump r2
  test default_setpoint:
    load r1, r0, setpoint
    expect r1, 20
    ret
  test own_setpoint:
    set r1, 25
    store r1, r0, setpoint
    load r2, r0, setpoint
    expect r2, 25
    ret
  test two_samples:
    load r1, r0, limit
    call push_sample
    call push_sample
    load r1, r0, count
    expect r1, 2
    ret
  test last_sample:
    set r2, 3
    store r2, r2, samples
    ret
  test default_alarm:
    call alarm
    expect r1, 0
    ret
  test own_alarm:
    set r1, loud
    store r1, r0, hook
    call alarm
    expect r1, 1
    ret
  test log_start:
    load r1, r0, log
    expect r1, 7
    ret
  test log_size:
    set r1, #log
    expect r1, 3
    ret
  test first_mode:
    load r1, r0, mode
    ret
  test plain_ram:
    set r1, 9
    store r1, r0, 0
    load r1, r0, count
    expect r1, 0
    ret
  """

const first_layout = """
  var setpoint: word 20
  var samples: zeros 4
  var count: zeros 1
  var hook: word quiet
  var log: word 7
    zeros 2
  const limit: word 30
  const mode: word 1
  """

const moved_layout = """
  var spare: zeros 1000
  const mode: word 1
  var log: word 7, 0, 0
  var count: word 0
  var samples: zeros 64
  const limit: word 30
  """

test "variables move without selecting a test, and a change to one selects those that it affects"
    with scenarios {
  with_tool(() => {
    build_image("{first_layout}\n{sampler}")
    expect run_command("record fw.img runs") == printed([
      "default_setpoint: passed",
      "own_setpoint: passed",
      "two_samples: passed",
      "last_sample: passed",
      "default_alarm: passed",
      "own_alarm: passed",
      "log_start: passed",
      "log_size: passed",
      "first_mode: passed",
      "plain_ram: passed",
      "ran 10 of 10 tests, 0 failing",
    ])

    // The records are either fresh, or carried to a build in which the variables have moved.
    if each(false, true) {
      build_image("{moved_layout}\n{sampler}\nvar hook: word quiet\nvar setpoint: word 20")
      expect run_command("record fw.img runs") == printed(["ran 0 of 10 tests, 0 failing"])
      expect run_command("show runs two_samples") == printed([
        "ran push_sample (5 instructions)",
        "ran two_samples (2 instructions)",
        "ran two_samples+2 (1 instruction)",
        "ran two_samples+3 (2 instructions)",
        "ran two_samples+5 (1 instruction)",
        "read limit[0]",
        "read count[0]",
        "wrote count[0]",
        "wrote samples[0 to 1]",
      ])
    }

    build_image(
      "{first_layout}\n{sampler}"
        .replace("word 20", "word 21")
        .replace("zeros 4", "zeros 3")
        .replace("zeros 2", "zeros 4")
        .replace("const mode", "var mode")
        .replace("set r1, 0", "set r1, 2")
    )
    lines = printed([
      "default_setpoint: setpoint[0] was 20 and is now 21",
      "last_sample: samples[3] was 0 and is now past the end",
      "default_alarm: quiet was `set r1, 0` and is now `set r1, 2`",
      "log_size: log_size was `set r1, 3` and is now `set r1, 5`",
      "first_mode: first_mode was `load r1, r0, mode` and is now `load r1, r0, mode` (mode was a constant and is now a variable)",
    ])
    expect run_command("select fw.img runs")
      == CommandResult { ..lines, stderr: "selected 5 of 10 tests\n" }
    expect run_command("record fw.img runs") == printed(
      [
        "default_setpoint: failed at default_setpoint+1: expected 20, but found 21",
        "last_sample: crashed at last_sample+1: it reached outside a variable",
        "default_alarm: failed at default_alarm+1: expected 0, but found 2",
        "log_size: failed at log_size+1: expected 3, but found 5",
        "first_mode: passed",
        "ran 5 of 10 tests, 4 failing",
      ],
      1,
    )
  })
}

const logger = """
  const channels: word BUFFER
  log:
    load r2, r0, COUNT
    load r3, r0, channels
    store r1, r3, r2
    add r2, r2, 1
    store r2, r0, COUNT
    ret
  test default_setpoint:
    load r1, r0, SETPOINT
    expect r1, 20
    ret
  test new_setpoint:
    set r1, 25
    store r1, r0, SETPOINT
    load r2, r0, SETPOINT
    expect r2, 25
    ret
  test logs_one:
    set r1, 7
    call log
    load r1, r0, BUFFER
    expect r1, 7
    ret
  test starts_empty:
    load r1, r0, COUNT
    expect r1, 0
    ret
  """

fn logger_using(setpoint: Str, buffer: Str, count: Str) -> Text {
  logger.replace("SETPOINT", setpoint).replace("BUFFER", buffer).replace("COUNT", count)
}

test "renamed variables select nothing, and a change to one is given under its old name"
    with scenarios {
  with_tool(() => {
    build_image(
      "var sp: word 20\nvar buf: zeros 4\nvar n: word 0\nvar spare: word 0\n"
        + logger_using("sp", "buf", "n")
    )
    expect run_command("build fw.s first.img") == CommandResult {}
    expect run_command("record fw.img runs") == printed([
      "default_setpoint: passed",
      "new_setpoint: passed",
      "logs_one: passed",
      "starts_empty: passed",
      "ran 4 of 4 tests, 0 failing",
    ])

    build_image(
      "var spare: word 0\nvar count: word 0\nvar samples: zeros 4\nvar setpoint: word 20\n"
        + logger_using("setpoint", "samples", "count")
    )
    expect run_command("build fw.s renamed.img") == CommandResult {}
    expect run_command("diff first.img renamed.img") == CommandResult {}
    expect run_command("select fw.img runs") == CommandResult { stderr: "selected 0 of 4 tests\n" }
    expect run_command("record fw.img runs") == printed(["ran 0 of 4 tests, 0 failing"])
    expect run_command("show runs logs_one") == printed([
      "ran log (6 instructions)",
      "ran logs_one (2 instructions)",
      "ran logs_one+2 (2 instructions)",
      "ran logs_one+4 (1 instruction)",
      "read channels[0]",
      "read count[0]",
      "wrote count[0]",
      "wrote samples[0]",
    ])

    build_image(
      "var spare: word 0\nvar count: word 0\nvar readings: zeros 4\nvar target: word 21\n"
        + logger_using("target", "readings", "count").replace("r1, r0, count", "r1, r0, spare")
    )
    word: Text = "setpoint[0] was 20 and is now 21"
    line: Text = "starts_empty was `load r1, r0, count` and is now `load r1, r0, spare`"
    lines = printed(["default_setpoint: {word}", "starts_empty: {line}"])
    expect run_command("select fw.img runs")
      == CommandResult { ..lines, stderr: "selected 2 of 4 tests\n" }
    expect run_command("diff renamed.img fw.img") == printed([line, word])
  })
}

const before_edits = """
  var a: word 0
  var b: word 0
  var low: word 10
  var high: word 90
  var buf: zeros 2
  var left: word 3
  var right: word 3
  const ports: word b
  f: set r1, 1
    ret
  test edited: load r1, r0, a
    ret
  test first: load r1, r0, a
    store r1, r0, a
    ret
  test second: load r1, r0, b
    store r1, r0, b
    ret
  test port: load r1, r0, ports
    ret
  test limits: load r1, r0, low
    load r2, r0, low
    load r3, r0, low
    ret
  test top: load r1, r0, high
    load r2, r0, high
    ret
  test receive: store r0, r0, buf
    ret
  test send: store r0, r0, buf
    ret
  test left_side: load r1, r0, left
    store r1, r0, left
    ret
  test right_side: load r1, r0, right
    ret
  test one: call f
    ret
  test two: call f
    ret
  """

const after_edits = """
  var y: word 0
  var x: word 0
  var min: word 10
  var max: word 90
  var rx: zeros 1
  var tx: zeros 1
  var both: word 3
  const ports: word x
  g: set r1, 2
    ret
  h: set r1, 2
    ret
  test edited: load r1, r0, y
    ret
  test first: load r1, r0, x
    store r1, r0, x
    ret
  test second: load r1, r0, y
    store r1, r0, y
    ret
  test port: load r1, r0, ports
    ret
  test limits: load r1, r0, min
    load r2, r0, min
    load r3, r0, max
    ret
  test top: load r1, r0, max
    load r2, r0, max
    ret
  test receive: store r0, r0, rx
    ret
  test send: store r0, r0, tx
    ret
  test left_side: load r1, r0, both
    store r1, r0, both
    ret
  test right_side: load r1, r0, both
    ret
  test one: call g
    ret
  test two: call h
    ret
  """

test "edits that are made along with renamings are each selected and listed, as what they are"
    with scenarios {
  with_tool(() => {
    expect diff_of(before_edits, after_edits) == printed([
      "f was `set r1, 1` and is now `set r1, 2`",
      "edited was `load r1, r0, a` and is now `load r1, r0, y`",
      "limits+2 was `load r3, r0, low` and is now `load r3, r0, max`",
      "receive was `store r0, r0, buf` and is now `store r0, r0, rx`",
      "send was `store r0, r0, buf` and is now `store r0, r0, tx`",
      "right_side was `load r1, r0, right` and is now `load r1, r0, both`",
      "ports[0] was b and is now x",
    ])

    expect run_command("record old.img runs") == printed([
      "edited: passed",
      "first: passed",
      "second: passed",
      "port: passed",
      "limits: passed",
      "top: passed",
      "receive: passed",
      "send: passed",
      "left_side: passed",
      "right_side: passed",
      "one: passed",
      "two: passed",
      "ran 12 of 12 tests, 0 failing",
    ])

    lines = printed([
      "edited: edited was `load r1, r0, a` and is now `load r1, r0, y`",
      "port: ports[0] was b and is now x",
      "limits: limits+2 was `load r3, r0, low` and is now `load r3, r0, max`",
      "receive: receive was `store r0, r0, buf` and is now `store r0, r0, rx`",
      "send: send was `store r0, r0, buf` and is now `store r0, r0, tx`",
      "right_side: right_side was `load r1, r0, right` and is now `load r1, r0, both`",
      "one: f was `set r1, 1` and is now `set r1, 2`",
      "two: f was `set r1, 1` and is now `set r1, 2`",
    ])
    expect run_command("select fw.img runs")
      == CommandResult { ..lines, stderr: "selected 8 of 12 tests\n" }
    expect run_command("record fw.img runs") == printed([
      "edited: passed",
      "port: passed",
      "limits: passed",
      "receive: passed",
      "send: passed",
      "right_side: passed",
      "one: passed",
      "two: passed",
      "ran 8 of 12 tests, 0 failing",
    ])
    expect run_command("show runs left_side")
      == printed(["ran left_side (3 instructions)", "read both[0]", "wrote both[0]"])
  })
}

const borderline_old: Str = embed "../test/programs/borderline_old.s"
const borderline_new: Str = embed "../test/programs/borderline_new.s"

// An added line ties with the renamings of `a` and `b`, and an edited line with the address of `d`
// in a first value. Two lines that go to a variable which keeps its name leave `c` a renaming.
test "renamings that tie select their users, who stay selected until they're recorded"
    with scenarios {
  with_tool(() => {
    expect diff_of(borderline_old, borderline_new) == printed([
      "added was `push a` and is now `push y`",
      "added+1 was `ret` and is now `push x`",
      "uses_a was `push a` and is now `push x`",
      "uses_b was `push b` and is now `push y`",
      "leaves was `push c` and is now `push spare`",
      "leaves_too was `push c` and is now `push spare`",
      "line was `push d` and is now `push v`",
      "k[1] was past the end and is now 2",
      "p[0] was d and is now w",
      "test before is gone",
      "test after is new",
    ])

    expect run_command("record old.img runs --max-steps 100") == printed(
      [
        "added: passed",
        "uses_a: passed",
        "uses_b: passed",
        "renamed: passed",
        "leaves: passed",
        "leaves_too: passed",
        "holds: passed",
        "line: passed",
        "fails: failed at fails: expected 1, but found 0",
        "spins: didn't end within --max-steps",
        "before: passed",
        "table: passed",
        "ran 12 of 12 tests, 2 failing",
      ],
      1,
    )

    lines = printed([
      "added: added was `push a` and is now `push y`",
      "uses_a: uses_a was `push a` and is now `push x`",
      "uses_b: uses_b was `push b` and is now `push y`",
      "leaves: leaves was `push c` and is now `push spare`",
      "leaves_too: leaves_too was `push c` and is now `push spare`",
      "holds: p[0] was d and is now w",
      "line: line was `push d` and is now `push v`",
      "spins: no recorded run",
      "after: no recorded run",
    ])
    left_out = "and left out 1 that would fail as before"
    expect run_command("select fw.img runs")
      == CommandResult { ..lines, stderr: "selected 9 of 12 tests, {left_out}\n" }

    expect run_command("record fw.img runs renamed uses_a")
      == printed(["uses_a: passed", "renamed: passed", "ran 2 of 2 tests, 0 failing"])
    names = printed(["added", "uses_b", "leaves", "leaves_too", "holds", "line", "spins", "after"])
    expect run_command("select fw.img runs --names")
      == CommandResult { ..names, stderr: "selected 8 of 12 tests, {left_out}\n" }

    expect run_command("record fw.img runs --max-steps 100") == printed(
      [
        "added: passed",
        "uses_b: passed",
        "leaves: passed",
        "leaves_too: passed",
        "holds: passed",
        "line: passed",
        "fails: failed on its last run, and nothing that it touched has changed",
        "spins: didn't end within --max-steps",
        "after: passed",
        "ran 8 of 12 tests, 2 failing",
      ],
      1,
    )
  })
}
