# Reviews

## 2027-01-07, at e1c21c4
Two small bugs. I found no test that was wrongly left out, no lost data and no panic.

### What I tried
- About 10,000 builds of 2,000 generated programs, against a separate model of the machine. They
  moved everything, edited lines and words, and renamed, parted and joined variables. Outcomes,
  selections and `show` agreed with it, `diff` had every reason, and carried records showed the same
  as fresh ones.
- Odd source text, and the edges of numbers, stacks and variables.
- An image and a history cut short, or altered, at every byte. Links, pipes, devices, swapped
  arguments, a full disk, a kill, eight `record`s at once, and files from two older versions.
- 100,000 tests, 65,536 variables, a million words on one line, and 30,000 labels at one address.

### Bugs
**1. With many variables, code that only moved selects tests.** Twenty handlers share one `ret`, and
then each gets its own. A variable holds the addresses of 3,000 others.

    gen() {
      echo "$1 pool:"; seq -f ' word n%g' 3000; seq -f 'var n%g: word 0' 3000
      printf 'test setup: load r1, r0, pool\n ret\n'
      for i in $(seq 20); do printf 'test t%s: call setup\n call irq%s\n ret\n' $i $i; done
      seq -f "irq%g: $2" 20; echo ' ret'
    }
    gen var '' > old.s; gen var ret > new.s
    rerun build old.s old.img; rerun build new.s new.img
    rerun record old.img history; rerun select new.img history

- Right: no test is selected. A copy counts as code that moved, which selects nothing (NOTES.md, rule
  3). The limit on comparing doesn't excuse it: no variable stands for more than one, and comparing
  20 `ret`s comes nowhere near going over the builds 16 times. `gen const` does select nothing.
- Seen: `t17` to `t20` are selected, each with `irq20 now has too many versions to compare`, and `diff`
  prints that line too. The version before the renaming ticket selects the same four.

**2. `diff` repeats a line for each part of a parted variable.**

    ; old                           ; new
    var buf: zeros 2                var rx: zeros 1
                                    var tx: zeros 1
    test a: store r0, r0, buf       test a: store r0, r0, rx
      ret                             ret
    test b: store r0, r0, buf       test b: store r0, r0, tx
      ret                             ret

- Right: no line twice. The second says nothing that the first doesn't.
- Seen: after the two instructions, `buf[1] was 0 and is now past the end` is printed twice. Parting
  60,000 words into 100 buffers of 600 prints 1,009,901 lines, of which 59,501 are distinct.

### For the owner to decide
- **An edit can pass for a renaming.** Rename `a` to `x` and `b` to `y`, and in the same build change
  a test's only use of `a` to `y`. `diff` lists that line as changed, but `select` leaves the test
  out. It would end the same way, but SPEC.md says that a test which ran a changed instruction is
  always selected. This is the open question in NOTES.md.
- **`record` after a renaming can be slower than it was,** though the ticket says that nothing gets
  slower. With 5,000 tests whose start-up code stores to 5,000 variables, all renamed, it takes 1.0 s
  to carry the records, where it took 0.1 s to rerun every test. With 65,000 variables it's 11 s
  against 1.4 s. Carrying those records over moved code was already that slow.
- **Parting a large variable many ways selects tests that use just one part.** With those 100 buffers,
  and one short test for each, 83 tests are selected, for `pool now has too many versions to compare`.
  NOTES.md allows it.
- **`build` overwrites a source that starts with `RRI1` and has a mistake,** such as
  `RRI1_init: sett r1, 1`, if it's given as the image. There's no warning. NOTES.md allows it (rule 10).
