# Reviews

## 2027-01-07, at e1c21c4
Two small bugs. I found no test that was wrongly left out, no lost data and no panic.

### What I tried
- About 10,000 builds of 2,000 generated programs, against a separate model of the machine. They
  moved everything, edited lines and words, and renamed, parted and joined variables. Outcomes,
  selections and `show` agreed with it, `diff` had every reason, and carried records showed the same
  as fresh ones.
- Odd source text, and the edges of numbers, stacks and variables.
- An image and a history cut short, or altered, at every byte. Links, pipes, devices, swapped
  arguments, a full disk, a kill, eight `record`s at once, and files from two older versions.
- 100,000 tests, 65,536 variables, a million words on one line, and 30,000 labels at one address.

### Bugs
**1. With many variables, code that only moved selects tests.** Twenty handlers share one `ret`, and
then each gets its own. A variable holds the addresses of 3,000 others.

    gen() {
      echo "$1 pool:"; seq -f ' word n%g' 3000; seq -f 'var n%g: word 0' 3000
      printf 'test setup: load r1, r0, pool\n ret\n'
      for i in $(seq 20); do printf 'test t%s: call setup\n call irq%s\n ret\n' $i $i; done
      seq -f "irq%g: $2" 20; echo ' ret'
    }
    gen var '' > old.s; gen var ret > new.s
    rerun build old.s old.img; rerun build new.s new.img
    rerun record old.img history; rerun select new.img history

- Right: no test is selected. A copy counts as code that moved, which selects nothing (NOTES.md, rule
  3). The limit on comparing doesn't excuse it: no variable stands for more than one, and comparing
  20 `ret`s comes nowhere near going over the builds 16 times. `gen const` does select nothing.
- Seen: `t17` to `t20` are selected, each with `irq20 now has too many versions to compare`, and `diff`
  prints that line too. The version before the renaming ticket selects the same four.

**2. `diff` repeats a line for each part of a parted variable.**

    ; old                           ; new
    var buf: zeros 2                var rx: zeros 1
                                    var tx: zeros 1
    test a: store r0, r0, buf       test a: store r0, r0, rx
      ret                             ret
    test b: store r0, r0, buf       test b: store r0, r0, tx
      ret                             ret

- Right: no line twice. The second says nothing that the first doesn't.
- Seen: after the two instructions, `buf[1] was 0 and is now past the end` is printed twice. Parting
  60,000 words into 100 buffers of 600 prints 1,009,901 lines, of which 59,501 are distinct.

### For the owner to decide
- **An edit can pass for a renaming.** Rename `a` to `x` and `b` to `y`, and in the same build change
  a test's only use of `a` to `y`. `diff` lists that line as changed, but `select` leaves the test
  out. It would end the same way, but SPEC.md says that a test which ran a changed instruction is
  always selected. This is the open question in NOTES.md.
- **`record` after a renaming can be slower than it was,** though the ticket says that nothing gets
  slower. With 5,000 tests whose start-up code stores to 5,000 variables, all renamed, it takes 1.0 s
  to carry the records, where it took 0.1 s to rerun every test. With 65,000 variables it's 11 s
  against 1.4 s. Carrying those records over moved code was already that slow.
- **Parting a large variable many ways selects tests that use just one part.** With those 100 buffers,
  and one short test for each, 83 tests are selected, for `pool now has too many versions to compare`.
  NOTES.md allows it.
- **`build` overwrites a source that starts with `RRI1` and has a mistake,** such as
  `RRI1_init: sett r1, 1`, if it's given as the image. There's no warning. NOTES.md allows it (rule 10).

## 2027-01-07, a second look, at 4e6881d
Two more bugs, both in reporting. Again I found no test that was wrongly left out, no lost data and no
panic.

### What I tried
- About 54,000 builds of 9,000 generated programs, against a separate model. They were written straight
  to images, as another assembler might: targets with no label, several labels at one address, and
  names such as `7` and `r1`. The edits copied routines, redirected branches and tables of addresses,
  added lines, and parted and joined constants and variables. Some `record`s named their tests. Each
  test that was left out ran the same way, and moving or renaming alone selected nothing.
- Tests named `help` or `true`, the edges of `--max-steps`, closed or full outputs, SIGINT, SIGTERM and
  SIGHUP during `record`, odd and long file names, a byte-order mark, and Latin-1 text.
- Large shapes: 100,000 tests that store to the last word of RAM or of the variables, or that come to
  share one address; long start-up code; a checksum of a million words; and 500,000 linked constants.

### Bugs
**1. A test's reason is a change of first value that nobody made.** Two variables are renamed, and in
the same build one line goes from the first to the second.

    ; old                           ; new
    var low: word 10                var min: word 10
    var high: word 90               var max: word 90
    test a: load r1, r0, low        test a: load r1, r0, min
      load r2, r0, low                load r2, r0, min
      load r3, r0, low                load r3, r0, max
      ret                             ret
    test b: load r1, r0, high       test b: load r1, r0, max
      load r2, r0, high               load r2, r0, max
      ret                             ret

    rerun build old.s old.img; rerun build new.s new.img
    rerun record old.img history; rerun select new.img history

- Right: ``a: a+2 was `load r3, r0, low` and is now `load r3, r0, max` ``. That line is the only edit,
  and it's the one that's named if the variables keep their names. The ticket compares a renamed
  variable as if it had kept its name. Test `a` comes to both new names, and NOTES.md says that the
  reason is then an instruction or a word that names the variable.
- Seen: `a: low[0] was 10 and is now 90`. The right test is selected, but `low`, now `min`, still holds
  10. `diff` prints that line too, after the right one, though it takes `low` to `min` as the renaming.

**2. `select` and `diff` take over a minute when many tests come to share one body,** as when a
generated suite is stubbed out.

    seq -f 'test t%g: expect r0, 0' 100000 | sed 'a ret' > old.s
    { seq -f 'test t%g:' 100000; echo ret; } > new.s

- Right: under a second, with the same four commands on a new history. On these files `select --names`
  takes 0.2 s, and `record` 0.3 s. A `select` that gives 100,000 reasons for another edit takes 0.4 s.
- Seen, in a release build: `select` takes 74 to 98 s, and `diff` 82 s. The answers are right. With
  10,000 tests each takes about 0.5 s, so only a very large suite would notice.

The last review's bug 2 isn't confined to variables. Replace a routine `f` by two copies, `g` and `h`,
with the same edit in each and a test that calls each, and `diff` prints the changed instruction twice.

### For the owner to decide
- **`diff` can leave out changed code without a word.** Rename a routine's only test and edit the
  routine, and it prints just `test a is gone` and `test b is new`. For two images with no tests it
  prints nothing and exits with 0, however they differ, which reads as "no change". README.md says that
  it accepts such images, and lists what "any test could reach".
- **An endless loop in start-up code keeps `record` silent for a long time.** 400 tests took 66 s to
  reach the default `--max-steps`, so 5,000 would take about 14 minutes. Nothing is printed or saved
  until the last one ends, so Ctrl-C drops that run's results. The earlier history is kept.
- **Selecting can cost more than running every test, even with no variables.** With 1,000 tests that
  follow a list of 500,000 constants, running all takes 1.1 s. After the list moves, `select` takes 7 s,
  and `record` 17 s to carry the records.
