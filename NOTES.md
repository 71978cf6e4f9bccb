# Notes

## Open questions about the spec
- **Does "common to all of them" include turned and flipped solutions?** We say yes. A placement is
  reported only if every solution has that shape on those very squares, so it's safe to give as a
  hint. A symmetric board therefore often has none, even when its solution is unique.
- **Must every piece be used, and may pieces be flipped?** We say yes to both. A bag with more
  squares than the board is impossible, and a piece is identical to its mirror image.

## Rules that must always hold
1. Every solution covers each board square exactly once, and uses each piece exactly once.
2. Swapping identical pieces never counts as a new solution, however they were named or drawn.
3. Turning or flipping the board never counts as a different solution, and no other two solutions
   are counted as one.
4. A reason that says my puzzle is impossible is never wrong.
5. A puzzle is called unique or impossible only after a proof or a finished search. Any other answer
   is marked incomplete.
6. A placement that's called common to all solutions is in every one, and none such is left out.
7. The search never takes more steps than I allowed.
