// These tests run the real main on a simulated machine, a command at a time. sessions.tests has
// the longer series of builds.
import random
import server/scenarios {
  CommandResult, check_all_or_nothing, check_concurrent, main_host, read_file, read_file_bytes,
  run_command, write_file,
}
import ./helpers { thermostat }

pub fn with_tool(scene: fn()) {
  scenarios.run(main, autostart: false, files: [("fw.s", thermostat)], scene)
}

// Builds a source, by way of fw.s.
pub fn build_image(source: Str, image: Str = "fw.img") {
  write_file("fw.s", source)
  expect run_command("build fw.s {image}") == CommandResult {}
}

// Builds a source as fw.img, and records its tests in `runs`. They all have to pass.
fn build_and_record(source: Str) {
  build_image(source)
  expect run_command("record fw.img runs").exit_code == 0
}

// Builds the sources as old.img and fw.img, and compares them.
pub fn diff_of(old_source: Str, new_source: Str) -> CommandResult {
  build_image(old_source, "old.img")
  build_image(new_source)
  run_command("diff old.img fw.img")
}

pub fn printed(lines: [Text], exit_code: u8 = 0) -> CommandResult {
  CommandResult { exit_code, stdout: lines.map(line => "{line}\n").join("") }
}

// What `select` prints.
pub fn selected(lines: [Text], summary: Str) -> CommandResult {
  CommandResult { ..printed(lines), stderr: "{summary}\n" }
}

fn refused(message: Str) -> CommandResult {
  CommandResult { exit_code: 2, stderr: "rerun: {message}\n" }
}

fn all_files() -> Map<Text, List<u8>> { main_host().edit_disk(disk => copy disk.files) }

// Fills the folder with a file of each kind, and returns their names and one that's free. Only
// those that end in .img may be built over.
fn files_of_each_kind(edit rng: random.Rng) -> List<Text> {
  build_and_record("test a: ret")

  image = read_file_bytes("fw.img") else panic("it was just built")
  var flipped = copy image
  flipped[rng.below(4)] ^= u8(1 + rng.below(255))
  files: List<(Text, List<u8>)> = [
    ("other.s", concat(["{["b", "RRI", "RRI1", "RRI1_b"][rng.below(4)]}: ret\ntest b: ret"])),
    ("bad.s", concat(["jump away"])),
    ("bad_source.img", concat(["RRI1: jump away"])),
    ("short", image[..1 + rng.below(3)]),
    ("flipped", flipped),
    ("damaged.img", image[..4 + rng.below(image.size - 4)]),
    ("empty.img", []),
  ]
  for (name, contents) in files { write_file(name, contents) }

  files.map(((name, _)) => name) + ["fw.s", "fw.img", "runs", "new.img"]
}

// build

test "build writes an image" with scenarios {
  with_tool(() => {
    expect run_command("build fw.s fw.img") == CommandResult {}
    expect read_file_bytes("fw.img") == image_file.encode(assembler.assemble(thermostat))
  })
}

test "a build that's refused writes nothing" with scenarios {
  with_tool(() => {
    write_file("bad.s", "ret\njump away")
    expect run_command("build bad.s fw.img") == refused("bad.s:2: away isn't declared")
    write_file("cr.s", "test a:\n  set r1, 1 ; c\r  expect r1, 2\n  ret\n")
    expect run_command("build cr.s fw.img")
      == refused("cr.s:2: expected a line feed after the carriage return")
    expect run_command("build none.s fw.img") == refused("none.s: no such file or folder")
    expect read_file_bytes("fw.img") is none

    expect run_command("build fw.s ./fw.s") == refused("the image would replace its source")
    expect read_file("fw.s") == thermostat
  })
}

test "build leaves alone a source or a history that's named as its image" with scenarios {
  with_tool(() => {
    build_and_record("test a: ret")
    write_file("util.s", "helper:\n  ret\n")

    name = each("util.s", "runs")
    original = read_file_bytes(name)
    expect run_command("build fw.s {name}") == refused("{name}: it isn't a rerun image")
    expect read_file_bytes(name) == original
  })
}

test "build replaces an image, even a damaged one, or an empty file, and nothing else" (seed: u64)
    with scenarios {
  with_tool(() => {
    var rng = random.new(seed)
    names = files_of_each_kind(edit rng)
    write_file("main.s", "test main: ret")

    var due = all_files()
    for name in names {
      result = run_command("build main.s {name}")
      if name.ends_with(".img") {
        expect result == CommandResult {}
        due[name] = image_file.encode(assembler.assemble("test main: ret"))
      } else {
        expect result == refused("{name}: it isn't a rerun image")
      }

      expect all_files() == due
    }
  })
}

test "a build takes turns with another command that creates the same file" with scenarios {
  with_tool(() => {
    build_image("test a: ret")
    write_file("other.s", "test b: ret")
    (build, other) = ("build fw.s new", each("record fw.img new", "build other.s new"))
    (first, second) = each((build, other), (other, build))
    check_concurrent(first, second)
  })
}

// record

test "record runs the tests that have no record, or those that it's told to" with scenarios {
  with_tool(() => {
    build_image("test a: ret\ntest b: ret\ntest c: ret")
    expect run_command("record fw.img runs b b")
      == printed(["b: passed", "ran 1 of 1 test, 0 failing"])
    expect run_command("record fw.img runs")
      == printed(["a: passed", "c: passed", "ran 2 of 3 tests, 0 failing"])
    expect run_command("record fw.img runs") == printed(["ran 0 of 3 tests, 0 failing"])
    expect run_command("record fw.img runs b")
      == printed(["b: passed", "ran 1 of 1 test, 0 failing"])
    expect run_command("record fw.img runs --all")
      == printed(["a: passed", "b: passed", "c: passed", "ran 3 of 3 tests, 0 failing"])
  })
}

test "a test that doesn't pass makes record exit with 1, even when it isn't run again"
    with scenarios {
  with_tool(() => {
    build_image("test a: expect r0, 1\nret\ntest b: push 1\ndiv r1, r1, 0\nret\ntest c: jump c")
    cut_short: List<Text> = [
      "b: crashed at b+1: it divided by zero",
      "c: didn't end within --max-steps",
    ]
    expect run_command("record fw.img runs --max-steps 100") == printed(
      ["a: failed at a: expected 1, but found 0"] + cut_short + ["ran 3 of 3 tests, 3 failing"],
      1,
    )
    expect run_command("record fw.img runs --max-steps 100") == printed(
      ["a: failed on its last run, and nothing that it touched has changed"]
        + cut_short
        + ["ran 2 of 3 tests, 3 failing"],
      1,
    )
    expect run_command("show runs b") == refused("b has no recorded run")
  })
}

test "a failure that involves an address doesn't show its bits" with scenarios {
  with_tool(() => {
    build_image("test a: expect r0, a\nret\ntest b: set r1, k\nexpect r1, 0\nret\nconst k:")
    expect run_command("record fw.img runs") == printed(
      [
        "a: failed at a: expected an address, but found 0",
        "b: failed at b+1: expected 0, but found an address",
        "ran 2 of 2 tests, 2 failing",
      ],
      1,
    )
  })
}

test "after each edit, record runs just the tests that select lists" with scenarios {
  with_tool(() => {
    build_and_record(thermostat)

    first_edit = "const pad: word 0\nunused: ret\n" + thermostat.replace("33, 45", "33, 46")
    build_image(first_edit)
    expect run_command("record fw.img runs") == printed(
      [
        "highest_reading: failed at highest_reading+2: expected 45, but found 46",
        "ran 1 of 8 tests, 1 failing",
      ],
      1,
    )

    // This test hasn't run since everything moved.
    build_image(first_edit.replace("'-', cooler", "'-', warmer"))
    expect run_command("select fw.img runs").stdout
      == "minus_lowers_the_setpoint: commands[3] was cooler and is now warmer\n"
  })
}

test "a selected test stays selected while others are recorded" with scenarios {
  with_tool(() => {
    build_and_record("test a: push 1\nret\ntest b: ret")
    build_image("test a: push 2\nret\ntest b: ret")
    expect run_command("record fw.img runs b").exit_code == 0
    expect run_command("select fw.img runs").stdout == "a: no recorded run\n"
  })
}

test "record leaves alone a file that isn't a sound history" with scenarios {
  with_tool(() => {
    build_image(thermostat)
    write_file("runs", "RRH1 and then junk")
    expect run_command("record fw.img runs") == refused("runs: the history is damaged")
    expect run_command("record fw.img fw.s") == refused("fw.s: it isn't a rerun history")
    expect run_command("record fw.s new") == refused("fw.s: it isn't a rerun image")
    expect run_command("record fw.img new crc8") == refused("the image has no test crc8")
    expect read_file("runs") == "RRH1 and then junk" and read_file("fw.s") == thermostat
    expect read_file_bytes("new") is none
  })
}

test "two commands that record at once both keep their runs" with scenarios {
  with_tool(() => {
    build_image("test a: ret\ntest b: ret")
    check_concurrent("record fw.img runs a", "record fw.img runs b", reads: [
      "show runs a", "show runs b",
    ])
  })
}

test "whatever fails, the history is the old one or the new one" with scenarios {
  with_tool(() => {
    build_image("test a: ret\ntest b: ret")
    expect run_command("record fw.img runs a").exit_code == 0
    check_all_or_nothing("record fw.img runs", reads: ["show runs a", "show runs b"])
  })
}

// select

test "select lists each test to rerun with the change responsible" with scenarios {
  with_tool(() => {
    build_and_record(thermostat)
    expect run_command("select fw.img runs") == selected([], "selected 0 of 8 tests")

    build_image(
      "test added: ret\n" + thermostat.replace("33, 45", "33, 46").replace("0x107", "0x11d")
    )
    summary = "selected 3 of 9 tests"
    lines: List<Text> = [
      "added: no recorded run",
      "highest_reading: degrees[7] was 45 and is now 46",
      "crc_check_value: crc8.bit+3 was `xor r2, r2, 0x107` and is now `xor r2, r2, 0x11d`",
    ]
    expect run_command("select fw.img runs") == selected(lines, summary)
    expect run_command("select --names fw.img runs")
      == selected(["added", "highest_reading", "crc_check_value"], summary)
  })
}

test "select lists every test if there's no history, and refuses a damaged one" with scenarios {
  with_tool(() => {
    build_image("test a: ret")
    expect run_command("select fw.img runs") == CommandResult {
      stdout: "a: no recorded run\n",
      stderr: "rerun: there's no history at runs yet\nselected 1 of 1 test\n",
    }

    write_file("runs", "RRH1 and then junk")
    expect run_command("select fw.img runs") == refused("runs: the history is damaged")
    write_file("runs", "")
    expect run_command("select fw.img runs") == refused("runs: it isn't a rerun history")
  })
}

test "select is silent about changed code that no test ran" with scenarios {
  with_tool(() => {
    source = "test t: bne r0, r0, f\nret\nf: push 1\nret"
    build_and_record(source)
    expect diff_of(source, source.replace("push 1", "push 2"))
      == printed(["f was `push 1` and is now `push 2`"])
    expect run_command("select fw.img runs") == selected([], "selected 0 of 1 test")
  })
}

test "select mentions the failing tests that it leaves out" with scenarios {
  with_tool(() => {
    build_image("test a: expect r0, 1\nret")
    expect run_command("record fw.img runs").exit_code == 1
    expect run_command("select fw.img runs").stderr
      == "selected 0 of 1 test, and left out 1 that would fail as before\n"
  })
}

test "a label that becomes a constant of the same name is reported as that" with scenarios {
  with_tool(() => {
    tests = "test a:\n push f\n ret\ntest b:\n load r1, r0, menu\n expect r1, 7\n ret\n"
      + "test c:\n set r1, 1\n load r1, r1, menu\n ret\n"
    as_label: Text = "const menu: word 7, f\nf:\n ret\n{tests}"
    as_constant = "const menu: word 7, f\nconst f: word 1\n{tests}".replace("\n", "\r\n")
    build_image(as_label)
    expect run_command("record fw.img runs")
      == printed(["a: passed", "b: passed", "c: passed", "ran 3 of 3 tests, 0 failing"])

    build_image(as_constant)
    expect run_command("select fw.img runs") == selected(
      [
        "a: a was `push f` and is now `push f` (f was a label and is now a constant)",
        "c: menu[1] was f and is now f (f was a label and is now a constant)",
      ],
      "selected 2 of 3 tests",
    )
    expect diff_of(as_constant, as_label) == printed([
      "a was `push f` and is now `push f` (f was a constant and is now a label)",
      "menu[1] was f and is now f (f was a constant and is now a label)",
    ])
  })
}

// show

test "show lists what a test touched" with scenarios {
  with_tool(() => {
    build_and_record(thermostat)
    expect run_command("show runs highest_reading") == printed([
      "ran to_degrees (3 instructions)",
      "ran highest_reading (2 instructions)",
      "ran highest_reading+2 (1 instruction)",
      "ran highest_reading+3 (1 instruction)",
      "read degrees[7]",
    ])
  })
}

// diff

test "diff lists the first differences, and the tests that came and went" with scenarios {
  with_tool(() => {
    expect diff_of(thermostat, thermostat) == CommandResult {}

    edited = thermostat
      .replace("33, 45", "33, 46")
      .replace("0x107", "0x11d")
      .replace("unknown_command", "bad_letter")
    expect diff_of(thermostat, edited) == printed([
      "crc8.bit+3 was `xor r2, r2, 0x107` and is now `xor r2, r2, 0x11d`",
      "degrees[7] was 45 and is now 46",
      "test unknown_command is gone",
      "test bad_letter is new",
    ])
  })
}

test "diff lists only the changes that a test in both builds could reach" with scenarios {
  with_tool(() => {
    (was, now) = ("f: push 1\nret", "f: push 2\nret")
    expect diff_of(was, now) == CommandResult {}
    expect diff_of("test a: jump f\n{was}", "test b: jump f\n{now}")
      == printed(["test a is gone", "test b is new"])
  })
}

test "diff lists a word that's added to a constant" with scenarios {
  with_tool(() => {
    too_short = "test t: set r1, 1\nload r1, r1, k\nret\nconst k: word 5"
    expect diff_of(too_short, "{too_short}, 6, 7")
      == printed(["k[1] was past the end and is now 6"])
  })
}

test "diff prints an edit once, though it was made in two copies of a routine" with scenarios {
  with_tool(() => {
    expect diff_of(
      "f: set r1, 1\nret\ntest one: call f\nret\ntest two: call f\nret",
      "g: set r1, 2\nret\nh: set r1, 2\nret\ntest one: call g\nret\ntest two: call h\nret",
    ) == printed(["f was `set r1, 1` and is now `set r1, 2`"])
  })
}

// Each test gets its own copy of a routine and of a constant, and each copy gets one of a few
// edits.
test "however copies are edited, diff prints each line once, where it first comes" (seed: u64)
    with scenarios {
  with_tool(() => {
    var rng = random.new(seed)
    var was = "f: push 0\npush 0\nret\nconst k: word 0, 0\n", now = ""
    var lines = List<(Int, Text)>()  // with the position of each in the old image
    for n in 0..1 + rng.below(12) {
      (at, number) = (rng.below(2), 1 + rng.below(2))
      pushes = List.filled_by(2, offset => "push {if offset == at { number } else { 0 }}\n")
      lines.push((at, "{["f", "f+1"][at]} was `push 0` and is now `push {number}`"))

      words = List.filled_by(1 + rng.below(3), _ => "{rng.below(3)}")
      for offset in 0..3 {
        old_word = if offset < 2 { "0" } else { "past the end" }
        new_word = words.get(offset) else "past the end"
        if new_word != old_word {
          lines.push((2 + offset, "k[{offset}] was {old_word} and is now {new_word}"))
        }
      }

      was.add("test t{n}: push k\njump f\n")
      now.add("test t{n}: push k{n}\njump f{n}\nf{n}: {pushes.join("")}ret\n")
      now.add("const k{n}: word {words.join(", ")}\n")
    }

    var due = List<Text>()
    for (_, line) in lines.sorted_by(it => it.0) { due.push_unique(line) }
    expect diff_of(was, now) == printed(due)
  })
}

// What several commands refuse

test "a wrong command line is refused, so it can't pass for an empty selection" with scenarios {
  with_tool(() => {
    build_image("test a: ret")
    result = run_command(each("select fw.img", "select fw.img runs --name", "selec fw.img runs"))
    expect result.exit_code == 2 and result.stdout.is_empty() and not result.stderr.is_empty()
  })
}

test "whichever files a command is given, if it refuses them it changes none" (seed: u64)
    with scenarios {
  with_tool(() => {
    var rng = random.new(seed)
    names = files_of_each_kind(edit rng)
    for _ in 0..10 {
      command = ["build", "record", "record --all", "select", "show", "diff"][rng.below(6)]
      files = all_files()
      result =
        run_command("{command} {names[rng.below(names.size)]} {names[rng.below(names.size)]}")
      if result.exit_code != 0 {
        expect result.exit_code == 2 and result.stdout.is_empty() and all_files() == files
      }
    }
  })
}

test "an image with no tests isn't a clean run, and costs no record" with scenarios {
  with_tool(() => {
    build_and_record(thermostat)

    build_image("helper: ret")
    expect run_command("{each("record", "select")} fw.img runs")
      == refused("fw.img: it has no tests")

    build_image(thermostat)
    expect run_command("select fw.img runs") == selected([], "selected 0 of 8 tests")
  })
}

test "only build and diff accept a program with no tests, whatever the options" with scenarios {
  with_tool(() => {
    build_and_record("test a: ret")
    write_file("junk", "RRH1 and then junk")

    no_tests = each("", "; test a: ret", "a: ret", "const a: word 1")
    expect diff_of(no_tests, "test a: ret") == printed(["test a is new"])
    expect diff_of("test a: ret", no_tests) == printed(["test a is gone"])

    files = all_files()
    for history in ["runs", "junk", "none"] {
      for (command, options) in [
        ("select", ""),
        ("select", "--names"),
        ("record", ""),
        ("record", "--all"),
        ("record", "a"),
        ("record", "--max-steps 0"),
      ] {
        expect run_command("{command} fw.img {history} {options}")
          == refused("fw.img: it has no tests")
        expect all_files() == files
      }
    }
  })
}
