import ./model { ModelPanel, model_widened }

fn strips_up_to(top: Int, first_seam: Int) -> List<(Int, Int)> {
  Cloth { width: 100, overlap: 10 }.strips(Span { low: 0, high: top }, first_seam)
    .map(strip => (strip.low, strip.high))
}

test "seams follow on both sides of the first, even if that's off the sail" {
  expect strips_up_to(250, each(130, -50, 940)) == [(0, 50), (40, 140), (130, 230), (220, 250)]
}

test "a first seam along the bottom leaves no empty strip below it" {
  expect strips_up_to(150, 0) == [(0, 100), (90, 150)]
}

test "a tip that fits in the overlap needs no strip of its own" {
  expect strips_up_to(100, 0) == [(0, 100)]
  expect strips_up_to(101, 0) == [(0, 100), (90, 101)]
}

test "the first seam is where it was put" (cloth: Cloth, first_seam: i16, below: u16, above: u16) {
  sail = Span { low: Int(first_seam) - below - 1, high: cloth.overlap + first_seam + above + 1 }
  expect cloth.strips(sail, first_seam)[1..].any(strip => strip.low == first_seam)
}

test "of the first seams that give the same strips, the nearest to 0 is chosen" {
  roll = Cloth { width: 50, overlap: each(0, 7, 25) }
  side = each(Side.all)
  for low in -55..=0 {
    for length in [1, 7, 25, 43, 49, 50, 51, 120] {
      sail = Span { low, high: low + length }
      chosen = roll.first_seam_from(sail, side)
      alike = List
        .filled_by(101, i => i - 50)
        .filter(other => roll.strips(sail, other) == roll.strips(sail, chosen))

      expect alike.min_by(other => (other.abs(), -other)) == chosen
    }
  }
}

test "the strips that aren't spare are just those that the narrower band takes" {
  roll = Cloth { width: 50, overlap: each(0, 7, 25) }
  (below, above) = (each(0, 1, 30, 120), each(0, 1, 30, 120))
  for low in -55..=0 {
    for length in [1, 7, 25, 43, 49, 50, 51, 120] {
      sail = Span { low, high: low + length }
      strips = roll.strips(Span { low: low - below, high: sail.high + above }, 0)
      var needed = List<Span>()
      for index, strip in strips {
        if is_spare(strips, index, sail) { continue }
        needed.push(Span { low: sail.nearest(strip.low), high: sail.nearest(strip.high) })
      }

      expect needed == roll.strips(sail, 0)
    }
  }
}

fn panel_widths(top: Int, first_seam: Int, least_width: LeastWidth) -> List<Int> {
  Cloth { width: 910, overlap: 15, least_width }.panel_strips(
    Span { low: 0, high: top },
    first_seam,
  ).map(strip => strip.length())
}

test "two strips are joined only if they fit on the cloth" {
  expect panel_widths(910, 10, 500) == [910]
  expect panel_widths(911, 20, 500) == [35, 891]
  expect panel_widths(4000, 10, 500) == [25, 910, 910, 910, 820, 500]
}

test "the first strip gets no second look once the last has narrowed their neighbor" {
  expect panel_widths(1310, 15, 0) == [30, 910, 400]
  expect panel_widths(1310, 15, 500) == [30, 810, 500]
}

test "every small layout is widened as the model's is" {
  overlap: Overlap = each(0, 7, 25)
  roll = Cloth { width: 50, overlap, least_width: each(0, 7, 8, 20, 26, 30, 40, 50, 51) }
  for high in 1..=150 {
    sail = Span { low: 0, high }
    for first_seam in 0..roll.pitch() {
      laid = roll.strips(sail, first_seam).map(strip => ModelPanel { width: strip.length() })
      expect roll.panel_strips(sail, first_seam).map(strip => strip.length())
        == model_widened(laid, roll).map(panel => panel.width)
    }
  }
}
