# rerun

A firmware team's full test suite can take too long to run after every edit. rerun runs the tests on
an invented machine, and remembers which code, constants and variables each one touched. Given a new
build, it compares the old and new control flow, and lists the tests that are worth running again,
each with the change that's responsible. Code that has only moved selects nothing, and a test with no
recorded run is always selected.

## Try it
Build the program with `stet release -o out/rerun`, and put out/ on your PATH. Run the commands below
from the top of this project.

Firmware and its tests are written in the assembly language that [MACHINE.md](MACHINE.md) describes.
A test starts at a label that's marked `test`. It fails if an `expect` finds another value, and passes
when it returns. Here is one of the eight tests in the example:

    $ grep -A 4 'test highest_reading' examples/thermostat.s
    test highest_reading:
      set r1, 255
      call to_degrees
      expect r1, 45
      ret

First assemble the source into an *image*. Then run its tests, and save what they touched in a
*history*:

    $ rerun build examples/thermostat.s fw.img
    $ rerun record fw.img fw.history | tail -n 1
    ran 8 of 8 tests, 0 failing

Now change a constant and an instruction, build again, and ask which tests those edits affect. The
history holds the image that it was recorded on, so you needn't keep the old build.

    $ sed 's/33, 45/33, 46/; s/0x107/0x11d/' examples/thermostat.s > edited.s
    $ rerun build edited.s fw.img
    $ rerun select fw.img fw.history
    highest_reading: degrees[7] was 45 and is now 46
    crc_check_value: crc8.bit+3 was `xor r2, r2, 0x107` and is now `xor r2, r2, 0x11d`
    selected 2 of 8 tests

`record` runs just those tests, and carries the other tests' records over to the new build:

    $ rerun record fw.img fw.history
    highest_reading: failed at highest_reading+2: expected 45, but found 46
    crc_check_value: failed at crc_check_value+2: expected 244, but found 55
    ran 2 of 8 tests, 2 failing

## The commands
| Command | What it does |
|-|-|
| `build SOURCE IMAGE` | Assembles a source file. It replaces an ordinary file, even through a link, only if that's empty or an image. |
| `select IMAGE HISTORY` | Lists the tests to rerun, and why. With `--names`, it lists only their names. The total goes to standard error. |
| `record IMAGE HISTORY [TEST...]` | Runs the tests that `select` would list, and records what they touch. You can name the tests instead, or run every one with `--all`. `--max-steps N` limits each run, by default to 100 million instructions. |
| `show HISTORY TEST` | Lists the blocks of code that a test ran, and the words that it read or wrote. |
| `diff OLD NEW` | Lists the first differences between two images, and then the tests that are gone or new. |

The exit code is 1 if `record` leaves a test failing, and 2 if a command couldn't do its job. `select`
and `record` refuse an image with no tests, which `build` and `diff` accept.

**An empty list doesn't mean that nothing changed.** `select` is silent about changed code that no
test ran. `diff` lists only the differences that a test that's in both builds could reach, so it prints
nothing for two images with no tests.

With a million instructions, a million words of constants and 10,000 tests, each command takes about
a second on four cores, and the records take 8 MB.

## What selects a test
A test is selected if it ran an instruction that has changed, or read a word that has.

### Added lines
A record also says which way each branch went, so an added line selects exactly the tests that would
come to it. One that's put before a label selects those that fall into it, and not those that jump
to the label. A test may be selected once too often in these cases:
- The new build parts labels that shared an address, or joins some that didn't, and also renames one.
  That counts as a change to each instruction or word that names it.
- The new build also renames variables, and the added line takes the place of one like it. It then
  counts as that line going to another variable, which can tie with a renaming.
- The test goes through two copies of code that was one when it last ran. A copy counts as code that
  moved, and the record can't say which way the test goes in which copy.
- The code is so repetitive that it reaches the limit on comparing, which is to go over both builds
  16 times. The reason then says "too many versions to compare".
- Its record was saved by a version of rerun that didn't note the branches. Until the test next runs,
  it's taken to have used every way between the blocks that it ran.

### Variables
Data that's declared with `var` can be moved, reordered or lengthened without selecting a test,
unless the test uses its size. A changed first value selects the tests that loaded that word before
storing to it, and a word that's gone selects those that loaded it or stored to it.

### The rule for a renaming
Any number of variables can be renamed without selecting a test, if each old name is gone and each new
one is new. Two builds can't always show which renaming was meant, so one rule decides among such names:
- An old variable and a new one are a renaming only if they go together, in instructions and words,
  more often than either does with any other. In a tie, neither pairing is one.
- Any other instruction or word that goes from one variable to another has changed, and selects the
  tests that ran or read it.
- A variable's words are compared only with those of the variable that has its name, or that it was
  renamed to. A changed word is given under its old name.

An edit that can't be told from a renaming still selects nothing, whether it's of a variable, a
constant or a label. That happens if the only use of `a` becomes one of `b`, with `a` gone and `b` new.
What `b` holds is then compared with what `a` held, so a test that's left out still ends as before.

[NOTES.md](NOTES.md) has the finer rules.

## What's proved
The proofs are about runs as src/semantics.stet defines them, which restates MACHINE.md. They cover
the calls that don't panic. A record is *true* if its test passes or fails as the record says, and the
record has every block, word, store and branch that the test uses. It may have more.

**It's safe to skip a test that's left out,** if the records are true. On the new build, that test runs
the same instructions and reads the same words, but for where their addresses point, and it passes or
fails as before. So a test that would come to an instruction, a constant or a first value that has
changed in any other way is selected. The selection also includes every test that has no record.

A test that's left out loads and stores the same words of each variable, either under the same name, or
under a new name in place of one that's gone. It never uses two variables where it used one, or one
where it used two.

**The records stay true.** A run that passes or fails follows the machine's rules, starts from each
variable's first values, and leaves a true record. A true record is still true once it's carried to a
new build. So the history that `record` encodes is true, if the one that it read was. Compressing a
record loses nothing and adds nothing, and no two words, stores or ways of branching share a bit in it.

**The instruction or word that's named beside a test is in that test's record.** If the test only
stored to that word, then the word is gone. For every other reason, it's only tested that the thing
named has changed.

It's also proved that `select` writes no file, that `select` never picks from an image with no tests
and `record` never encodes a history of one, and that an instruction reads back as it was encoded.
`stet release` proves too that no bytes can cause a panic in unpacking a record or checking a checksum.

## What's only tested
- **That no more is selected than has to be.** Selecting every test would meet the proofs. So it's only
  tested that moving or renaming selects nothing, that an added line selects just the tests that come
  to it, that a first value doesn't select a test which stored there first, and that a carried record
  has no more than a fresh one.
- **The counting in the rule for a renaming.** The proofs take any name that's gone, with a new one in
  its place, as a renaming, and judge each test alone. It's only tested which pairing wins, and that the
  other lines select their tests. Where variables hold each other's addresses in circles, the generated
  tests edit only instructions, and have more lines for each renaming than against it.
- **A line that now names another label or constant,** for a test that would run and read nothing
  different. It's only tested that a branch's new target counts even if it isn't taken, or is a twin of
  the old one.
- **Reading, writing and printing.** The proofs start from a decoded image and history, and end before
  anything is printed or encoded. The assembler, the file formats, the reports, the exit codes, `show`
  and `diff` are only tested. So is that `record` runs the tests that `select` lists.
- **That files are kept safe.** The tests check that `build` replaces no source and no history, with the
  one exception in NOTES.md, and that a command which refuses its input changes no file. They also check
  that a damaged file is refused, that an older history still opens, and that a history survives a kill,
  a power cut or a second `record` at the same time.
- **A run that crashes or is stopped.** The proofs say only that it leaves no record.

Many of the tests generate programs and series of edits, and compare the answers with those of a slow,
plain model that shares no code with rerun. The scripts in test/ run the built program on very large
firmware, and on the example above.

The records in a file are trusted to be true, since only running their tests could tell. Whenever a
file is read, rerun checks its checksum, an image's instructions and addresses, and that each record is
of a test, fits the image and has that test's first block.

## Working on it
Run `stet test` as you work. A change has to pass `stet prove --thorough`, and then
`stet test --thorough --scripts`.

| To find | Look in src/ at |
|-|-|
| the commands, and what they print | main.stet and report.stet |
| how a source becomes an image | syntax.stet, assembler.stet, images.stet and image_file.stet |
| how tests are run and recorded | machine.stet, histories.stet and packed.stet |
| how two images are compared | walk.stet, the parts in walk/, and matching.stet |
| the rule for a renaming, and the limit on comparing | renaming.stet and allowance.stet |
| the main claims, and why they hold | selection.stet, lockstep.stet and proofs/ |
| the plain model, and the tests that use it | plain.tests, rules.tests and renaming_model.tests |
| the helpers that tests share | helpers.tests, and for whole commands, main.tests |
