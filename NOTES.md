# Notes

## Open questions about the spec
- **Is adding or removing a `jump` "merely moving"?** It's taken as a changed instruction, since
  selecting a test too many is the safer mistake. Reordering routines, constants, or blocks that
  already end in a jump selects nothing.
- **Should a test that failed be rerun if nothing it touched has changed?** It would fail the same
  way, so it isn't selected. It still counts as a failure until a run passes.
- **Does a run that crashed or never ended count as recorded?** No. What it touched is only part of
  what it needs, so the test is selected every time.

## Rules that must always hold
1. A test that executed a changed instruction, or read a changed constant, is always selected.
2. A test that's left out would have ended the same way on the new build.
3. Code or constants that merely moved to another address select nothing.
4. A test with no recorded run is always selected.
5. The change that's named beside a test is one that the test really touched.
6. What a test touched is never forgotten: not by compressing it, by carrying it to a new build, or
   by a crash or a second command while it's saved.
7. A damaged image or history is refused, and never read as "nothing to rerun".
