#!/bin/sh
# Runs the built program, $PROGRAM, for the cards of some large puzzles.
set -eu

. "$(dirname "$0")/helpers"

# Of the pentominoes' first 48 cards, 15 need just one clue.
expect_line 0 'Card 48 adds 2 clues:' "$examples/pentominoes.txt" --cards 48
[ "$(grep -c 'adds 1 clue:' out)" = 15 ]

incomplete_cards='The cards are incomplete. To go further, raise --steps.'

# This search finishes, and then the default limit stops the choosing.
square_of_bars 6 '##' > dominoes
expect_line 3 "$incomplete_cards" dominoes --cards 1000
grep -qxF 'Card 1 adds 3 clues:' out

# This one keeps millions of solutions before it's stopped.
square_of_bars 20 '##' > dominoes
expect_line 3 "$incomplete_cards" dominoes --cards 1
