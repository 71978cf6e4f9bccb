# Notes

## Open questions about the spec
None.

## Rules that must always hold
1. Every solution covers each board square exactly once, and uses each piece exactly once.
2. Swapping identical pieces never counts as a new solution, however they were named or drawn.
3. A turn or flip that keeps the whole board and takes every clue onto a clue never makes a
   different solution, and no other two solutions are counted as one.
4. A reason that says my puzzle is impossible is never wrong. When it names a row and a column, I
   find a `#` there in my drawing, and no clue covers it. If it names a square, no remaining piece
   can cover that. If it names a part, that part is there, with that many squares.
5. A puzzle is called unique or impossible only after a proof or a finished search. Any other answer
   is marked incomplete.
6. A placement that's called common to all solutions is in every one, and none such is left out.
7. A whole run never lays more pieces than `--steps`, with or without `--blame`, and only gives up
   once it has laid that many. Choosing cards never tries more sets of clues than that.
8. A row never joins a drawing across a blank line, or across a comment line that follows one of
   that drawing's rows.
9. Adding or removing a border of gaps, on the board and its clues alike, never changes a verdict or
   a count. All that it can change is a card's text, and a reason's row, column and numbers of dark
   and light squares. That's because row 1 is the first row of the board's drawing, even if it has
   only gaps, and column 1 is the leftmost position at which any of those rows has a `#` or a `.`.
   The coloring calls row 1, column 1 dark, even if the board has a gap there.
10. Every solution that's counted or shown has every clue where I drew it, and a finished search
    misses none that does.
11. Pasting a card's clues into my puzzle leaves exactly one solution in all, the one printed. No
    fewer added clues would single out that solution.
12. `--blame` only adds lines at the end, and never changes what comes before them. Each line is
    true of my puzzle with just the clues that it names deleted.

## Other rules
- A puzzle with no board, no pieces, an empty drawing, a repeated name or a piece that isn't joined
  edge to edge is bad input, and isn't called impossible.
- A clue uses up a copy of the piece that it names, and never one of another name with that shape.
- Clues are checked from the top down, once the rest of the puzzle has been read. One with several
  faults is refused for the first of these: its indent, its name, no copy left, its shape, leaving
  the board, and an overlap.
- A board may have holes, or be in several parts. Only turning or flipping the whole drawing counts
  as a symmetry, so moving one part's pieces to another part can make a different solution.
- The reasons about coloring, a piece and a square are tried on all the open squares at once, and
  not on each of their parts.
- The same puzzle and options always give the same answer.
- A long search prints nothing of how far it has got. The report is written before `--blame` begins,
  and each of its lines as soon as it's known.
- A search, or the choosing of cards, is complete even if it needs exactly the steps or the tries
  that are left.
- A finished search that finds nothing speaks of "the remaining pieces" and "the open squares" if
  there are clues, and otherwise of "the pieces" and "the board".
- A stopped search's count apart from symmetry may be less than the number of different solutions
  that it passed, since it only keeps those that it prints.
- Pieces that have one shape but different names share their places. In pictures, a clue keeps its
  name, and the names that are left go to the common placements first. That goes for a card's added
  clues too, so a common placement may have another name in its solution. Pasting the card may swap
  the names of identical pieces that aren't clues.
- A card's added clues are printed by first square in reading order, with no blank line between.
  Each takes the first name of its shape that has a copy left. Its rows are indented as the board
  is, and its `clue NAME` line isn't indented.
- Cards that add as many clues are ordered by those clues, which are compared in turn, square by
  square. One that runs out first comes first.
- A set of clues counts once against `--steps`, when it's first tried. Adding no clues isn't a try,
  since the search has already counted those solutions.
