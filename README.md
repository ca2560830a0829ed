# rerun

Remembers which code, constants and variables each firmware test touched on an invented machine. Given
a new build, it walks the old and new control flow side by side to their first differences, and lists
the tests to rerun with the change responsible for each.

## Try it
Build it with `stet release -o out/rerun`, and put out/ on your PATH. Then:

    $ rerun build examples/thermostat.s fw.img
    $ rerun record fw.img fw.history | tail -n 1
    ran 8 of 8 tests, 0 failing

    $ sed 's/33, 45/33, 46/; s/0x107/0x11d/' examples/thermostat.s > edited.s
    $ rerun build edited.s fw.img
    $ rerun select fw.img fw.history
    highest_reading: degrees[7] was 45 and is now 46
    crc_check_value: crc8.bit+3 was `xor r2, r2, 0x107` and is now `xor r2, r2, 0x11d`
    selected 2 of 8 tests

    $ rerun record fw.img fw.history
    highest_reading: failed at highest_reading+2: expected 45, but found 46
    crc_check_value: failed at crc_check_value+2: expected 244, but found 55
    ran 2 of 8 tests, 2 failing

| Command | What it does |
|-|-|
| `build SOURCE IMAGE` | Assembles a source file. It replaces an ordinary file, even through a link, only if that's empty or an image. A damaged image counts if it still starts with `RRI1`. |
| `select IMAGE HISTORY` | Lists the tests to rerun, and why. `--names` leaves out why. The total goes to standard error. |
| `record IMAGE HISTORY [TEST...]` | Runs those tests, or the named ones, or `--all`, and records what they touch. The records of tests that no change affects are carried to the new build. `--max-steps N` limits each run, by default to 100 million instructions. |
| `show HISTORY TEST` | Lists the blocks that a test ran, and the words that it read or wrote. |
| `diff OLD NEW` | Lists the first differences between two images that any test could reach, each line once. |

A history holds a compressed bit set for each test, and the image that they belong to, so the old
build needn't be kept. The exit code is 1 if `record` leaves a test failing, and 2 if a command
couldn't do its job. `select` and `record` refuse an image with no tests, which `build` and `diff`
accept. [MACHINE.md](MACHINE.md) describes the machine and its assembly language.

With a million instructions, a million words of constants and 10,000 tests, each command takes about
a second on four cores, and the records take 8 MB.

## Added lines
A record also says which way each branch went, so an added line selects exactly the tests that would
come to it. One that's put before a label selects those that fall into it, and not those that jump
to the label. A test may be selected once too often in these cases:
- The new build parts labels that shared an address, or joins some that didn't, and also renames one.
  That counts as a change to each instruction or word that names it.
- The new build also renames variables, and the added line takes the place of one like it. It then
  counts as that line going to another variable, which can tie with a renaming.
- The test goes through two copies of code that was one when it last ran. A copy counts as code that
  moved, and the record can't say which way the test goes in which copy.
- The code is so repetitive that comparing it would go over both builds more than 16 times. The reason
  then says "too many versions to compare".
- Its record was saved by a version of rerun that didn't note the branches. Until the test next runs,
  it's taken to have used every way between the blocks that it ran.

## Variables
Data that's declared with `var` can be moved, reordered or lengthened without selecting a test,
unless the test uses its size. A changed first value selects the tests that loaded that word before
storing to it, and a word that's gone selects those that loaded it or stored to it.

Any number of variables can be renamed too, if each old name is gone and each new one is new. Two
builds can't always show which renaming was meant, so one rule decides among such names:
- An old variable and a new one are a renaming only if they go together, in instructions and words,
  more often than either does with any other. In a tie, neither pairing is one.
- Any other instruction or word that goes from one variable to another has changed, and selects the
  tests that ran or read it.
- A variable's words are compared only with those of the variable that has its name, or that it was
  renamed to. A changed word is given under its old name.

An edit that can't be told from a renaming still selects nothing, whether it's of a variable, a
constant or a label. That happens if the only use of `a` becomes one of `b`, with `a` gone and `b` new.
What `b` holds is then compared with what `a` held, so a test that's left out still ends as before.

## What's proved, and what's tested
The proofs are about runs as src/semantics.stet defines them, which restates MACHINE.md. A record is
*true* if its test passes or fails as it says, and it has every block, word, store and branch that
the test uses. It may have more. The main claims are in src/selection.stet, and most lemmas in
src/proofs/.

Proved, for calls that don't panic:
- If the records are true, a test that's left out runs the same instructions and reads the same words
  on the new build, but for where their addresses point, and passes or fails as before. So one that
  would come to an instruction or read a word that has changed in any other way is selected. That
  includes a first value that it loads before storing there.
- Such a test also loads and stores the same words of each variable, under the same name or a new one.
  A new name is one that the old build didn't have, in place of one that's gone. So a test that stored
  to a word that's gone is selected.
- Such a test never uses two variables where it used one, or one where it used two.
- The selection includes every test that has no record.
- A run that passes or fails follows the machine's rules, and leaves a true record. So it starts from
  each variable's first values, whatever other tests have stored.
- A true record is still true once it's carried to a new build. So the history that `record` encodes
  is true, if the one that it read was.
- The instruction or word that's named beside a test is in that test's record. If the test only stored
  to that word, the word is gone. For every other reason, that the thing named changed is only tested.
- Compressing a record loses nothing and adds nothing. No two words, stores or ways of branching share
  a bit in it.
- An instruction reads back as it was encoded.
- `select` writes no file.
- `select` never picks from an image with no tests, and `record` never encodes a history of one.

`stet release` also proves that no bytes can make unpacking a bit set, or checking a file's checksum,
panic.

Where the proofs stop:
- They never say that a test is left out, or keeps its record, so selecting everything could meet
  them. That moving or renaming selects nothing is only tested. So is that a carried record has no
  more than a fresh one, and that a test which stores to a word before loading it isn't selected by
  its first value.
- Where a line now names another label or constant, they cover only the tests that would run or read
  something different. That a branch's new target counts even if it isn't taken, or is a twin of the
  old one, is only tested.
- They take any old name that's gone, with a new one in its place, as a renaming, and judge each test
  alone. The rule that counts which variables go together is only tested. So is that any other line
  which goes from one such variable to another selects its tests.
- They start from a decoded image and history, and end before anything is printed or encoded. The
  assembler, the file formats, the reports, the exit codes, `show` and `diff` are only tested. So is
  that `record` runs the tests that `select` lists.
- They say nothing of a run that crashes or is stopped, except that it leaves no record.
- The records in a file are trusted to be true, since only running their tests could tell.

Tested against a plain model, on generated programs and edits (src/rules.tests). The programs use all
23 operations, and pass addresses of code through constants, variables, RAM and the stack. Each build
lays its variables out anew, with one that nothing names, and in a series it often renames some.
- Replacing instructions or words selects exactly the recorded tests that ran or read them, and the
  change that's named is one of those.
- Over a series of builds, an added line selects exactly the recorded tests that come to it, a removed
  line those that ran it, and a label that moves within its routine those that went to it. A carried
  record equals a fresh one, and each image and history reads back as it was written. These edits
  never put a line in the place of one just like it, which would count as that line, moved.
- Over such a series, replacing, removing or adding words selects exactly the recorded tests that read
  a changed one or stored to one that's gone. Swapping two variables' names, or turning a variable into
  a constant or back, selects exactly those that ran a line or read a word that names one.
- Parting and joining variables under new names selects exactly the recorded tests that ran a line or
  read a word that isn't a renaming, or read another first value, and `diff` has each reason.
- Of several added lines that don't alter a test's path, the one that's named is one that it comes to.
- Moving and renaming everything selects no test that has a record, and `diff` lists nothing.
- When lines or words are replaced, or constants or variables grow or shrink, `diff` has the first
  change that each test meets. The first word that's added to a constant stands for the rest.
- Over a series of edits of any kind, a test that's left out would have ended the same way, and its
  carried record has all that a fresh one would.

Also tested: that parting up to 100 labels which shared a routine selects just the tests whose code
changed, each under its own label; that 100,000 tests which share bodies don't stall `select` or
`diff`; that a damaged file is refused; that an older history still opens; that tests which run at
the same time don't see each other's stores; and that a history survives a kill, a power cut or a
second `record` at the same time.

Tested on generated files and sources, and not proved:
- With renamed variables that hold each other's addresses, `diff` and `select` give exactly the lines
  that the rule for a renaming does (src/renaming_model.tests). Where the addresses go in circles, that's
  tested only for edits to instructions, with more lines for each renaming than against it.
- `diff` prints each line once, where it first comes.
- Thousands of variables or constants, of several shapes, don't use up the limit on comparing.
- `build` replaces no source and no history, even one that `record` is creating at that moment.
  NOTES.md has the one exception, a source with a mistake in it that starts with `RRI1`.
- A command that refuses its input changes no file.
- A carriage return with no line feed after it is reported on its line, wherever it stands.
- A change's words show a difference, whatever kind of thing its operand was and is now.

Checked at run time, whenever a file is read: its checksum, an image's instructions and addresses, and
that each record is of a test, fits the image and has that test's first block.
