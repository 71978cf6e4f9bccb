# Notes

## Open questions about the spec
- **Does "common to all of them" include turned and flipped solutions?** We say yes. A placement is
  reported only if every solution has that shape on those very squares, so it's safe to give as a
  hint. A symmetric board therefore often has none, even when its solution is unique.
- **Must every piece be used, and may pieces be flipped?** We say yes to both. A bag with more
  squares than the board is impossible, and a piece is identical to its mirror image.
- **Should gaps drawn above or to the left of the board count as rows and columns?** We say no. So
  on a board with a border of dots, a reason's "row 1, column 4" is the drawing's row 2, column 5.

## Rules that must always hold
1. Every solution covers each board square exactly once, and uses each piece exactly once.
2. Swapping identical pieces never counts as a new solution, however they were named or drawn.
3. Turning or flipping the board never counts as a different solution, and no other two solutions
   are counted as one.
4. A reason that says my puzzle is impossible is never wrong.
5. A puzzle is called unique or impossible only after a proof or a finished search. Any other answer
   is marked incomplete.
6. A placement that's called common to all solutions is in every one, and none such is left out.
7. The search never takes more steps than I allowed.
8. A row never joins a drawing across a blank line, or across a comment line that follows one of
   that drawing's rows.

## Other rules
- "Unique" means one solution apart from turning or flipping the board.
- A board may have holes, or be in several parts. Only turning or flipping the whole drawing counts
  as a symmetry, so moving one part's pieces to another part can make a different solution.
- Rows and columns are counted from 1, starting at the board's topmost and leftmost squares. The
  coloring argument calls row 1, column 1 dark, even if the board has a gap there.
- Only the first reason that applies is given. The order is area, coloring, a piece that fits
  nowhere, and a square that nothing can cover. They take no steps, so `--steps 0` tries them too.
- A search that needs exactly the limit's number of steps is finished.
- A stopped search gives lower bounds for its counts. The one apart from symmetry may be less than
  the number of different solutions that it passed, since it only keeps those that it prints.
- No two printed solutions are the same one turned or flipped.
- Pieces that have one shape but different names share their places. In pictures, their names go to
  the common placements first.
- A puzzle with no board, no pieces, an empty drawing, a repeated name or a piece that isn't joined
  edge to edge is bad input, and isn't called impossible.
