// Puzzles that several files' examples use.

pub const three_dominoes = "board\n###\n###\n\npiece D x3\n##\n"

pub const bar_in_the_middle =
  "board\n####\n####\n####\n\npiece I x2\n###\n\npiece L x2\n##\n#.\n\nclue I\n.\n###\n"

pub const bar_in_the_middle_report = """
  The board has 12 squares, with 3 under clues.

  piece  copies  squares  orientations
  I           2        3             2
  L           2        3             4

  Impossible: no arrangement of the remaining pieces fills the open squares.
  The search finished in 1 step.

  """
