import ./samples { panels_of }

fn sizes(all: [Panel]) -> List<(Int, Int)> { all.map(panel => (panel.length(), panel.width())) }

test "a triangle is cut into shorter and shorter panels" {
  all = panels_of([(0, 0), (1500, 0), (0, 3000)])
  expect sizes(all) == [(1500, 1020), (1000, 1020), (500, 1000)]
  expect all.map(panel => panel.lower.map(seam => seam.length())) == [none, 1000, 500]
  expect all.map(panel => panel.upper.map(seam => seam.length())) == [1000, 500, none]
}

test "a sail that fits on the cloth is one panel with no seams" {
  [only] = panels_of([(0, 0), (500, 0), (0, 900)]) else panic("expected one panel")
  expect only.lower is none and only.upper is none and only.cuts[0].segments.size == 3
}

test "the overlap counts toward a panel's length" {
  expect sizes(panels_of([(0, 0), (2000, 2000), (0, 2000)])) == [(1020, 1020), (2000, 1000)]
}

test "a seam that a hollow interrupts is only as long as its stretches" {
  all = panels_of([(0, 0), (2000, 1000), (4000, 0), (2000, 2000)], 500)
  seam = all[0].upper else panic("expected a seam")
  expect seam.stretches == [Span { low: 500, high: 1000 }, Span { low: 3000, high: 3500 }]
  expect seam.length() == 1000
}

test "a corner that only touches a strip doesn't lengthen its panel" {
  all = panels_of([(0, 0), (2000, 2000), (9000, 1020), (0, 3000)])
  expect all[0].length() == 1020
}

test "a level edge along a seam belongs to the panel that has the sail beside it" {
  all = panels_of([(0, 0), (5000, 0), (5000, 1000), (400, 1000), (0, 2000)])
  expect sizes(all) == [(5000, 1020), (400, 1000)]
  expect all[1].lower.map(seam => seam.length()) == 400
}

test "a seam at the very tip of a corner still has a place" {
  all = panels_of([(0, 0), (100, 900), (-100, 900)], 1)
  expect all[0].upper.map(seam => seam.stretches) == some([Span { low: 0, high: 0 }])
}
