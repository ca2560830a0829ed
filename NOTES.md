# Notes

## Open questions about the spec
- **Is adding or removing a `jump` "merely moving"?** It's taken as a changed instruction, since
  selecting a test too many is the safer mistake. Reordering routines, constants, or blocks that
  already end in a jump selects nothing.
- **Should a test that failed be rerun if nothing it touched has changed?** It would fail the same
  way, so it isn't selected. It still counts as a failure until a run passes.
- **Does a run that crashed or never ended count as recorded?** No. What it touched is only part of
  what it needs, so the test is selected every time.

## Rules that must always hold
1. A test that executed a changed instruction, or read a changed constant, is always selected.
2. A test that's left out would have ended the same way on the new build.
3. Code or constants that merely moved to another address select nothing.
4. A test with no recorded run is always selected.
5. The change that's named beside a test is one that the test really touched.
6. What a test touched is never forgotten: not by compressing it, by carrying it to a new build, or
   by a crash or a second command while it's saved.
7. A damaged image or history is refused, and never read as "nothing to rerun".

## Other rules that a user would notice
- A test is known by its name, so a renamed test has no recorded run. One that's gone isn't listed.
- Renaming a label or a constant selects nothing, if the old name is gone and the new one is new.
  Otherwise the reference now means something else, which is a change even if the two are alike.
- Words added to the end of a constant select nothing, but an instruction that uses its size
  changes.
- RAM addresses are plain numbers, so moving a variable changes the instructions that use it.
- A test that met several changes is listed with one of them, usually the first that it met.
- If one old block or constant stands for more than 16 places in the new build, the rest count as
  changes.
- Where an old place stands for several new ones, a carried record may hold one that the test
  doesn't use. That can select it once too often, and its next run puts the record right.
- With no history file, `select` lists every test. A file that isn't a sound history is never
  replaced.
- A `record` that has named tests reports on those alone. The other affected tests lose their
  records, and are listed as having no recorded run.
