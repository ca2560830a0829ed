# Notes

## Open questions about the spec
- **Should an added line count against a renaming?** Say that `a` and `b` become `x` and `y`, and
  `push y` is added just before `push x`. That's the same build as changing the line from `a` to `y`
  and adding another after it, so it counts as `a` going with `y`. If that makes a tie, the other users
  of both are selected. Rule 1 is kept there, and README.md lists it as an exception to rule 8.
- **Does a line that goes to or from a variable which keeps its name count against a renaming?** It's
  taken not to, as `diff` never counted it. That line has changed, but one line that goes from `a` to
  `x` is a renaming however many go from `a` to a variable that was there before.
- **May a line's edit make a first value's address count as changed?** If `p` holds the address of
  `a`, now `x`, and the only line that names `a` goes to `y`, that's a tie. The rule for a renaming
  then makes both a change, so `p[0] was a and is now x` is reported. Rule 17 is taken to allow that,
  since the word does name a variable that isn't a renaming.

## Rules that must always hold
1. A test that would come to a changed or added instruction, or that read a changed constant or
   first value, is always selected.
2. A test that's left out would have ended the same way on the new build, with variables too.
3. Code, constants or variables that merely moved to another address select nothing.
4. A test with no recorded run is always selected.
5. The change that's named beside a test is on the path of its recorded run.
6. What a test touched is never forgotten: not by compressing it, by carrying it to a new build, or
   by a crash or a second command while it's saved.
7. A damaged image or history is refused, and never read as "nothing to rerun".
8. An added instruction selects no recorded test that wouldn't come to it, whether the record is
   fresh or carried. README.md gives the exceptions.
9. A command that refuses its input leaves every file as it was.
10. `build` never destroys a source or a history. A file that starts like an image, with `RRI1`, and
    doesn't assemble counts as a damaged image, and may be replaced.
11. A change is never reported in words that show no difference.
12. Where a variable lies, and what lies beside it, never changes how a test ends or whether it's
    selected.
13. No test sees what another test stored.
14. Giving variables new names, and changing nothing else, selects no recorded test.
15. A record that's carried over a renaming selects the same tests afterwards as a fresh one would.
16. A line that now names another variable, unless by a renaming, selects the tests that reach it.
17. A first value is never reported as changed because a line now names another variable.
18. `diff` never prints the same line twice.

## Other rules that a user would notice
- Adding or removing a `jump` is a change. Reordering routines, constants, or blocks that already
  end in a jump selects nothing.
- An added copy of the code after a label counts as that code, moved. So a `ret` that's put before
  `.done: ret` selects nothing.
- The change that's named may be any on the path of the test's recorded run, and is usually the
  first. An earlier one may now turn the test away before it gets there.
- A failing test that no change affects isn't selected, but counts as failing until a run passes.
- A run that crashed or never ended has no record, so its test is selected every time.
- A test is known by its name, so a renamed test has no recorded run. One that's gone isn't listed.
- Renaming a label or a constant selects nothing, if the old name is gone and the new one is new. A
  variable has to meet README.md's rule as well. Otherwise the reference now means something else,
  which is a change even if the two are alike, as when two names are swapped. A name that another kind
  of thing has taken over isn't gone, and one that another kind had isn't new.
- `#NAME` is just a number, for a variable as for a constant. So `#a` that becomes `#b` is a change
  only if their sizes differ.
- A branch whose target is gone, and which now leads to a name that's new, counts as renamed. If the
  code there differs, a test that takes the branch is selected, and one that only passes it isn't.
- Words added to the end of a constant or a variable select nothing, but an instruction that uses
  its size changes. `diff` lists the first of them.
- A changed first value selects exactly the recorded tests that loaded that word before storing to
  it. If it's an address, a change in what it points to selects the tests that come to that change.
- A variable's word that's gone selects the tests that loaded it or stored to it, and the reason
  gives its old first value.
- A renamed variable is compared as if it had kept its name. Reasons and `diff` give its words under
  the old name, and `show` gives the new one once `record` has carried the records over.
- An instruction or a word that went from naming a variable to a constant or a label, or back, has
  changed. Adding or removing a variable that nothing names selects nothing.
- Two variables go together once for each instruction or word that goes from one to the other, and is
  otherwise the same. It counts if any test could reach it without passing another kind of change,
  whether or not one did. `diff` lists each that isn't a renaming, even several on one path.
- A variable's own words, and what only they lead to, count once the other references have made it a
  renaming. If they would then overturn that renaming, it isn't one.
- A line of `diff` that several changes would give is printed where it first comes.
- `diff` lists the words of variables after those of the constants. `show` ends with each variable
  in the order declared: the first values that the test loaded, and then the words that it stored to.
- A change is placed by its name in the old build. Where labels shared an address, that's one which
  leads to the change in the new build too, if any does. Other output uses the last of them.
- Where both sides of a change read alike, its line ends with what the name was and is now, as in
  `(f was a label and is now a constant)`. In an image from another assembler, a name such as `7` or
  `r1` can also have been a number or a register.
- RAM addresses are plain numbers, so moving data that's laid out by hand, and not with `var`, changes
  the instructions that use it.
- Comparing two builds may go over them 16 times, which only very repetitive code needs. After that,
  a block or constant that stands for more than 16 places in the new build counts as a change.
  Variables and their words count neither against that limit nor for it.
- If variables' words overturn a renaming, the comparison starts again, up to 16 times in all. A
  renaming that's still in doubt then isn't one.
- Where a constant stands for several new ones, a carried record may hold a word that the test
  doesn't read. That can select it once too often, and its next run puts the record right.
- With no history file, `select` lists every test. A file that isn't a sound history is never
  replaced.
- A `record` that has named tests reports on those alone. The other affected tests lose their
  records, and are listed as having no recorded run.
