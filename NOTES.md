# Notes

## Open questions about the spec
None.

## Rules that must always hold
1. Every solution covers each board square exactly once, and uses each piece exactly once.
2. Swapping identical pieces never counts as a new solution, however they were named or drawn.
3. Turning or flipping the board never counts as a different solution, and no other two solutions
   are counted as one.
4. A reason that says my puzzle is impossible is never wrong.
5. A puzzle is called unique or impossible only after a proof or a finished search. Any other answer
   is marked incomplete.
6. A placement that's called common to all solutions is in every one, and none such is left out.
7. The search never takes more steps than I allowed.
8. A row never joins a drawing across a blank line, or across a comment line that follows one of
   that drawing's rows.
9. When a reason names a row and a column, I find a `#` there in my drawing, and no piece can
   cover it.
10. Adding or removing a border of gaps never changes a verdict or a count.

## Other rules
- "Unique" means one solution apart from turning or flipping the board.
- Common placements count turned and flipped solutions. A placement is reported only if every
  solution has that shape on those very squares, so it's safe to give as a hint. A symmetric board
  therefore often has none, even when its solution is unique.
- Every piece must be used, and may be flipped. So a bag with more squares than the board is
  impossible, and a piece is identical to its mirror image.
- There's no time limit, so that the same puzzle and options always give the same answer.
- A board may have holes, or be in several parts. Only turning or flipping the whole drawing counts
  as a symmetry, so moving one part's pieces to another part can make a different solution.
- In a reason, row 1 is the first row of the board's drawing, even if it has only gaps. Column 1 is
  the leftmost position at which any of the board's rows has a `#` or a `.`. The coloring argument
  calls row 1, column 1 dark, even if the board has a gap there.
- So a border of gaps can change a reason's row and column, and its numbers of dark and light
  squares. It changes nothing else that's printed.
- Only the first reason that applies is given. The order is area, coloring, a piece that fits
  nowhere, and a square that nothing can cover. They take no steps, so `--steps 0` tries them too.
  They're tried on the whole board, and not on each of its parts.
- A search that needs exactly the limit's number of steps is finished.
- A stopped search gives lower bounds for its counts. The one apart from symmetry may be less than
  the number of different solutions that it passed, since it only keeps those that it prints.
- No two printed solutions are the same one turned or flipped.
- Pieces that have one shape but different names share their places. In pictures, their names go to
  the common placements first.
- A puzzle with no board, no pieces, an empty drawing, a repeated name or a piece that isn't joined
  edge to edge is bad input, and isn't called impossible.
