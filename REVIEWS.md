# Reviews
The owner has settled questions 1 to 6 below. README.md and NOTES.md give the rules as they are now.

## 2027-01-07, after `--blame` (7279f69)
**No bug found.**

What I tried, in the built program:
- About 11,500 random puzzles of up to 30 squares, against a solver written for this review. They
  had holes, symmetric boards, identical pieces under several names, clues, sections in any order,
  borders, indents, comments and CRLF. The counts, pictures, common placements and exit codes all
  agreed. So did the cards of 5,800 of them, with the first three pasted back, and the `--blame`
  lines of 1,900. Each puzzle was also run with a small `--steps`.
- `--blame` with every single pentomino clue, on 6 by 10 and on 10 by 6. The 184 hopeless ones on
  each board took under 0.1 s each.
- Odd text and options: a byte order mark, tabs, bare CRs, bytes that aren't UTF-8, the largest
  counts and limits, a repeated clue, clues that fill the board, the puzzle twice, the report piped
  back in, a link, a folder, and a full or closed output. Each was read rightly or refused.
- Large puzzles: cards from up to 1.3 million solutions took at most 15 s, and 10 steps of dominoes
  on 1,000 by 1,000 took 7 s and 480 MB.

### For the owner to decide
These all follow README.md and NOTES.md, but could hurt a user.

1. **Clues that wall off a hopeless corner may never be called impossible, so `--blame` adds
   nothing.** Take 50 dominoes on 10 by 10, with four clues lying as the letters do in these last
   five rows. They shut in 9 squares, which dominoes can't fill.

   ```text
   ..........
   ......bbaa
   .....cc...
   ......d...
   ......d...
   ```

   The answer is "Incomplete", even with `--steps 300000000`, which takes 2 minutes. Turned so that
   the corner is at the top left, it's impossible in 8 steps, and each clue gets its line. Should
   the area of each separate part be a simple reason, now that clues can make such parts?
2. **With two separate mistakes, `--blame` points at no clue.** On 4 by 4, with four dominoes that
   shut in two opposite corners, all four lines say "it's still impossible". That's true, and what
   the ticket asks, but it reads just as if the board and the bag were at fault. Should it also say
   whether there's a solution with no clues at all?
3. **Commenting out a clue's first row moves the clue, with no warning.** With three dominoes on 3
   rows of 2, `clue D`, `..`, `##` has one solution. With `// ..` in place of `..`, the clue is a
   row higher and there are two. Commenting out a middle row is refused. Should this be too?
4. **A long search is silent.** On 20 by 20, cut into 14 pieces, 10,000 steps took 11 s, so the
   default limit would take about 3 hours, with nothing printed until the end. `--blame` may then
   take the whole limit again for each clue, which is already a question in NOTES.md. Should a long
   search say how far it has got, on standard error?

## 2027-01-07, a second review of the same code (65db23d)
**No bug found.**

What I tried, in the built program, where the first review didn't look:
- 833 puzzles on boards of up to 90 squares, against a new solver. Each was cut from a known
  solution, and some had clues moved afterwards. They had ring-shaped pieces, and names such as
  `board`, `clue`, `x2`, `-` and one of 70 letters. The counts, the pictures' walls and names, the
  common placements, 15,610 cards with their order and text, and 1,129 `--blame` lines all agreed.
- The pentominoes on 3 by 20, 4 by 15, 5 by 12, 6 by 10, and 8 by 8 with a hole, which gave the
  published counts. With one to four random clues, `--blame` answered each of 1,621 impossible ones
  in at most about 0.1 s.
- The time that cards take, on about 430 puzzles with up to 2.2 million solutions, many with a lot
  of identical pieces. Choosing them added at most 14 s.
- 2,000 solvable puzzles of a few large pieces among dominoes. The search found a solution to each.
- Typing a puzzle at a terminal, named and non-blocking pipes, input and output that stall for over
  five minutes, stopping and resuming, and odd file names. Nothing was lost. An interrupt ends the
  program at once, and one during `--blame` leaves the report whole.

### For the owner to decide
Both follow README.md and are marked incomplete, but could hurt a user. The four above still stand.

5. **A small puzzle can get no card at all.** Take 20 L-shaped pieces of three squares on 2 by 30.
   The search finds all 1,024 solutions in 5,115 steps, but `--cards 1` prints no card, since each
   needs 10 clues. `--steps 100000000` gives one, but on 2 by 36, with 4,096 solutions, even that
   gives none. Dominoes on 2 by 26 get none at the default limit either. Should the last line say
   how many clues a card needs at least, so that you know to add some of your own?
6. **Large pieces that can't both fit may not be called impossible, if small ones fill the rest.**
   Take two 6 by 6 squares, 10 dominoes and 8 single squares on 10 by 10. The two large squares
   overlap wherever they lie. The answer is "Incomplete" after 17 s, and "Impossible" takes 73 s
   with `--steps 100000000`. Should two pieces that can't lie together be a simple reason?
