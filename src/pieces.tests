import ./samples { panels_of }

fn narrowest_pieces(corners: [(Int, Int)]) -> List<Int> {
  panels_of(corners).map(panel => narrowest(panel))
}

test "a notch that stops short of a panel's far side leaves it in one piece" {
  expect narrowest_pieces([(0, 0), (500, 1019), (900, 700), (0, 1500)]) == [1020, 500]
  expect narrowest_pieces([(0, 0), (500, 100), (900, 0), (450, 800)]) == [800]
}

test "one that reaches it parts it, since pieces that meet at a point fall apart" {
  expect narrowest_pieces([(0, 0), (500, each(1020, 1021)), (900, 700), (0, 1900)]) == [320, 900]
}

test "a piece can be on the lower side, or have a notch of its own" {
  expect narrowest_pieces([(0, 0), (900, 1300), (500, 900), (0, 1900)]) == [1020, 300]

  legs = [(0, 0), (100, 1500), (300, 900), (400, 1100), (500, 960), (600, 1900), (0, 1900)]
  expect narrowest_pieces(legs) == [60, 900]
  expect narrowest_pieces(legs[..3] + [(400, 990)] + legs[4..]) == [120, 900]
}

test "a tip that rounds to no length is a piece, and a notch that does isn't" {
  expect narrowest_pieces([(0, 0), (500, 1900), (600, 1019), (700, 1900), (0, 2000)]) == [1, 1000]
  expect narrowest_pieces([(0, 0), (900, 0), (900, 2000), (450, 1019), (0, 2000)]) == [1020, 1000]
}

test "nor is a notch that rounds onto the very corner of its panel" {
  corners = [(0, 0), (900, 0), (900, 2000), (450, 1021), (450, 1019), (450, 1020), (0, 900)]
  expect narrowest_pieces(corners) == [1020, 1000]
}
