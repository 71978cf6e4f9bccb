import ./drawings { drawn, pentominoes }

test "each pentomino has its published number of orientations" {
  for (_, drawing, count) in pentominoes { expect orientations(drawn(drawing)).size == count }
}

test "orientations are in the corner, wherever the piece was drawn" {
  expect orientations(drawn("/..##")) == [drawn("##"), drawn("#/#")]
  expect orientations(drawn("#")) == [drawn("#")]
}

test "pieces have equal orientations only if they have the same shape" {
  expect orientations(drawn(".##/##.")) == orientations(drawn("#./##/.#"))
  expect orientations(drawn(".##/##.")) == orientations(drawn("##./.##"))
  expect Set.of(pentominoes.map(((_, drawing, _)) => orientations(drawn(drawing)))).size == 12
}
