fn strips_up_to(top: Int, first_seam: Int) -> List<(Int, Int)> {
  Cloth { width: 100, overlap: 10 }.strips(Span { low: 0, high: top }, first_seam)
    .map(strip => (strip.low, strip.high))
}

test "seams follow on both sides of the first, even if that's off the sail" {
  expect strips_up_to(250, each(130, -50, 940)) == [(0, 50), (40, 140), (130, 230), (220, 250)]
}

test "a first seam along the bottom leaves no empty strip below it" {
  expect strips_up_to(150, 0) == [(0, 100), (90, 150)]
}

test "a tip that fits in the overlap needs no strip of its own" {
  expect strips_up_to(100, 0) == [(0, 100)]
  expect strips_up_to(101, 0) == [(0, 100), (90, 101)]
}

test "the first seam is where it was put" (cloth: Cloth, first_seam: i16, below: u16, above: u16) {
  sail = Span { low: Int(first_seam) - below - 1, high: cloth.overlap + first_seam + above + 1 }
  expect cloth.strips(sail, first_seam)[1..].any(strip => strip.low == first_seam)
}

test "of the first seams that give the same strips, the nearest to 0 is chosen" {
  roll = Cloth { width: 50, overlap: each(0, 7, 25) }
  side = each(Side.all)
  for low in -55..=0 {
    for length in [1, 7, 25, 43, 49, 50, 51, 120] {
      sail = Span { low, high: low + length }
      chosen = roll.first_seam_from(sail, side)
      alike = List
        .filled_by(101, i => i - 50)
        .filter(other => roll.strips(sail, other) == roll.strips(sail, chosen))

      expect alike.min_by(other => (other.abs(), -other)) == chosen
    }
  }
}

test "the strips that aren't spare are just those that the narrower band takes" {
  roll = Cloth { width: 50, overlap: each(0, 7, 25) }
  (below, above) = (each(0, 1, 30, 120), each(0, 1, 30, 120))
  for low in -55..=0 {
    for length in [1, 7, 25, 43, 49, 50, 51, 120] {
      sail = Span { low, high: low + length }
      strips = roll.strips(Span { low: low - below, high: sail.high + above }, 0)
      var needed = List<Span>()
      for index, strip in strips {
        if is_spare(strips, index, sail) { continue }
        needed.push(Span { low: sail.nearest(strip.low), high: sail.nearest(strip.high) })
      }

      expect needed == roll.strips(sail, 0)
    }
  }
}
