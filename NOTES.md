# Notes

## Rules that must always hold
1. A test with no recorded run is always selected. So is one that would come to a changed or added
   instruction, or that read a changed constant or first value. A line that now names another
   variable has changed, unless that's a renaming.
2. A test that's left out would have ended the same way on the new build.
3. Moving code, constants or variables selects no recorded test, and nor does giving variables new
   names and changing nothing else. Where a variable lies, and what lies beside it, never changes how
   a test ends or whether it's selected.
4. An added instruction selects no recorded test that wouldn't come to it, whether the record is
   fresh or carried. README.md gives the exceptions.
5. The change that's named beside a test is on the path of its recorded run.
6. A change is never reported in words that show no difference, and a first value is never reported
   as changed just because a line now names another variable. `diff` never prints a line twice.
7. What a test touched is never forgotten: not by compressing it, by carrying it to a new build, or
   by a crash or a second command while it's saved. A record that's carried over a renaming selects
   the same tests afterwards as a fresh one would.
8. No test sees what another test stored.
9. A damaged image or history is refused, and never read as "nothing to rerun". A command that
   refuses its input leaves every file as it was, so `record` replaces only a sound history.
10. `build` never destroys a source or a history. A file that starts like an image, with `RRI1`, and
    doesn't assemble counts as a damaged image, and may be replaced.

## Other rules that a user would notice

### What counts as a change
- Adding or removing a `jump` is a change. Reordering routines, constants, or blocks that already
  end in a jump isn't.
- An added copy of the code after a label counts as that code, moved. So a `ret` that's put before
  `.done: ret` selects nothing.
- Renaming a label or a constant selects nothing, if the old name is gone and the new one is new.
  Otherwise the reference now means something else, which is a change even if the two are alike, as
  when two names are swapped. A name that another kind of thing has taken over isn't gone, and one
  that another kind had isn't new. That goes for a variable's name too.
- A branch whose target is gone, and which now leads to a name that's new, counts as renamed. If the
  code there differs, a test that takes the branch is selected, and one that only passes it isn't.
- An instruction or a word that went from naming a variable to a constant or a label, or back, has
  changed. Adding or removing a variable that nothing names selects nothing.
- `#NAME` is just a number. So `#a` that becomes `#b` is a change only if their sizes differ, and
  words that are added to the end of a constant change only the lines that use its size.
- If a first value is an address, a change in what it points to selects only the tests that come to
  that change.
- RAM addresses are plain numbers, so moving data that's laid out by hand, and not with `var`, changes
  the instructions that use it.
- Once the limit on comparing is used up, a block or a constant that stands for more than 16 places in
  the new build counts as a change. Variables and their words count neither against that limit nor
  for it.

### Counting for a variable's renaming
- Two variables go together once for each instruction or word that goes from one to the other, and is
  otherwise the same. It counts if any test could reach it without passing another kind of change,
  whether or not one did. `diff` lists each that isn't a renaming, even several on one path.
- An added line counts too, if it takes the place of one like it. Say that `a` and `b` become `x` and
  `y`, and `push y` is added just before `push x`. That counts as `a` going with `y`, and if it makes a
  tie, the other users of both are selected.
- A line that goes to or from a variable which keeps its name has changed, but doesn't count against a
  renaming. So one line that goes from `a` to `x` is a renaming, however many go from `a` to a variable
  that was there before.
- A line can tie with an address in a first value, and then both have changed. If `p` holds the
  address of `a`, now `x`, and the only line that names `a` goes to `y`, then `p[0] was a and is now x`
  is reported. Rule 6 allows that, since the word itself names a variable that isn't a renaming.
- A variable's own words, and what only they lead to, count once the other references have made it a
  renaming. If they would then overturn that renaming, it isn't one.
- If variables' words overturn a renaming, the comparison starts again, up to 16 times in all. A
  renaming that's still in doubt then isn't one.

### Records
- A failing test that no change affects isn't selected, but counts as failing until a run passes.
- A run that crashed or never ended has no record, so its test is selected every time.
- A test is known by its name, so a renamed test has no recorded run. `select` doesn't list one that's
  gone.
- With no history file, `select` lists every test.
- A `record` that has named tests reports on those alone. The other affected tests lose their
  records, and are listed as having no recorded run.
- Where a constant stands for several new ones, a carried record may hold a word that the test
  doesn't read. That can select it once too often, and its next run puts the record right.

### Reports
- The change that's named beside a test is usually the first on its path. An earlier one may now turn
  the test away before it gets there.
- A change is placed by its name in the old build. Where labels shared an address, that's one which
  leads to the change in the new build too, if any does. Other output uses the last of them.
- Where both sides of a change read alike, its line ends with what the name was and is now, as in
  `(f was a label and is now a constant)`. In an image from another assembler, a name such as `7` or
  `r1` can also have been a number or a register.
- The reason for a variable's word that's gone gives its old first value, even to a test that only
  stored there.
- `diff` lists the words of variables after those of the constants. Of the words that were added to the
  end of either, it lists the first. A line that several changes would give is printed where it first
  comes.
- `show` ends with each variable in the order declared: the first values that the test loaded, and then
  the words that it stored to. It gives a variable's new name once `record` has carried the records
  over.
