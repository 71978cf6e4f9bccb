# Reviews

## 2027-01-07, after `--blame` (7279f69)
**No bug found.**

What I tried, in the built program:
- About 11,500 random puzzles of up to 30 squares, against a solver written for this review. They
  had holes, symmetric boards, identical pieces under several names, clues, sections in any order,
  borders, indents, comments and CRLF. The counts, pictures, common placements and exit codes all
  agreed. So did the cards of 5,800 of them, with the first three pasted back, and the `--blame`
  lines of 1,900. Each puzzle was also run with a small `--steps`.
- `--blame` with every single pentomino clue, on 6 by 10 and on 10 by 6. The 184 hopeless ones on
  each board took under 0.1 s each.
- Odd text and options: a byte order mark, tabs, bare CRs, bytes that aren't UTF-8, the largest
  counts and limits, a repeated clue, clues that fill the board, the puzzle twice, the report piped
  back in, a link, a folder, and a full or closed output. Each was read rightly or refused.
- Large puzzles: cards from up to 1.3 million solutions took at most 15 s, and 10 steps of dominoes
  on 1,000 by 1,000 took 7 s and 480 MB.

### For the owner to decide
These all follow README.md and NOTES.md, but could hurt a user.

1. **Clues that wall off a hopeless corner may never be called impossible, so `--blame` adds
   nothing.** Take 50 dominoes on 10 by 10, with four clues lying as the letters do in these last
   five rows. They shut in 9 squares, which dominoes can't fill.

   ```text
   ..........
   ......bbaa
   .....cc...
   ......d...
   ......d...
   ```

   The answer is "Incomplete", even with `--steps 300000000`, which takes 2 minutes. Turned so that
   the corner is at the top left, it's impossible in 8 steps, and each clue gets its line. Should
   the area of each separate part be a simple reason, now that clues can make such parts?
2. **With two separate mistakes, `--blame` points at no clue.** On 4 by 4, with four dominoes that
   shut in two opposite corners, all four lines say "it's still impossible". That's true, and what
   the ticket asks, but it reads just as if the board and the bag were at fault. Should it also say
   whether there's a solution with no clues at all?
3. **Commenting out a clue's first row moves the clue, with no warning.** With three dominoes on 3
   rows of 2, `clue D`, `..`, `##` has one solution. With `// ..` in place of `..`, the clue is a
   row higher and there are two. Commenting out a middle row is refused. Should this be too?
4. **A long search is silent.** On 20 by 20, cut into 14 pieces, 10,000 steps took 11 s, so the
   default limit would take about 3 hours, with nothing printed until the end. `--blame` may then
   take the whole limit again for each clue, which is already a question in NOTES.md. Should a long
   search say how far it has got, on standard error?
