# Notes

## Open questions about the spec
- **Is a source that starts with `RRI1`, as every image does, a damaged image?** Its first label can
  be `RRI1:`. `build` must never destroy a source, so it won't replace such a file if it assembles.
  One with a mistake in it can't be told from a damaged image, and is replaced.

## Rules that must always hold
1. A test that would come to a changed or added instruction, or that read a changed constant, is
   always selected.
2. A test that's left out would have ended the same way on the new build.
3. Code or constants that merely moved to another address select nothing.
4. A test with no recorded run is always selected.
5. The change that's named beside a test is on the path of its recorded run.
6. What a test touched is never forgotten: not by compressing it, by carrying it to a new build, or
   by a crash or a second command while it's saved.
7. A damaged image or history is refused, and never read as "nothing to rerun".
8. An added instruction selects no recorded test that wouldn't come to it, whether the record is
   fresh or carried. README.md gives the exceptions.
9. A command that refuses its input leaves every file as it was.
10. `build` never destroys a source or a history.
11. A change is never reported in words that show no difference.

## Other rules that a user would notice
- Adding or removing a `jump` is a change. Reordering routines, constants, or blocks that already
  end in a jump selects nothing.
- An added copy of the code after a label counts as that code, moved. So a `ret` that's put before
  `.done: ret` selects nothing.
- The change that's named may be any on the path of the test's recorded run, and is usually the
  first. An earlier one may now turn the test away before it gets there.
- A failing test that no change affects isn't selected, but counts as failing until a run passes.
- A run that crashed or never ended has no record, so its test is selected every time.
- A test is known by its name, so a renamed test has no recorded run. One that's gone isn't listed.
- Renaming a label or a constant selects nothing, if the old name is gone and the new one is new.
  Otherwise the reference now means something else, which is a change even if the two are alike.
- A branch whose target is gone, and which now leads to a name that's new, counts as renamed. If the
  code there differs, a test that takes the branch is selected, and one that only passes it isn't.
- Words added to the end of a constant select nothing, but an instruction that uses its size
  changes. `diff` lists the first of them.
- A change is placed by its name in the old build. Where labels shared an address, that's one which
  leads to the change in the new build too, if any does. Other output uses the last of them.
- Where both sides of a change read alike, its line ends with what the name was and is now, as in
  `(f was a label and is now a constant)`. In an image from another assembler, a name such as `7` or
  `r1` can also have been a number or a register.
- RAM addresses are plain numbers, so moving a variable changes the instructions that use it.
- Comparing two builds may go over them 16 times, which only very repetitive code needs. After that,
  a block or constant that stands for more than 16 places in the new build counts as a change.
- Where a constant stands for several new ones, a carried record may hold a word that the test
  doesn't read. That can select it once too often, and its next run puts the record right.
- With no history file, `select` lists every test. A file that isn't a sound history is never
  replaced.
- A `record` that has named tests reports on those alone. The other affected tests lose their
  records, and are listed as having no recorded run.
