// The roll of cloth, and how strips of it are lapped to cover a sail.
import ./geometry { Side, Span }
import ./sail { Distance }

// In millimeters, like every length.
pub type Width = Int where 50 <= it <= 100_000
pub type Overlap = Int where 0 <= it <= 50_000
pub type LeastWidth = Int where 0 <= it <= 1000

// A panel that's under `least_width` is too thin to sew.
pub data Cloth { width: Width, overlap: Overlap, least_width: LeastWidth = 0 }
  where 2 * overlap <= width, "the overlap can't be more than half the cloth's width"

// The distance from one seam to the next.
pub fn Cloth.pitch(self) -> Int { @width - @overlap }

// The line at `y` is a whole number of widths from the first seam, each less the overlap.
pub spec fn Cloth.is_in_step(self, first_seam: Int, y: Int) -> Bool {
  (y - first_seam).floor_mod(@width - @overlap) == 0
}

// Nothing of the band is left bare, even between one millimeter and the next.
pub spec fn cover(strips: [Span], band: Span) -> Bool {
  every y in band.low..band.high {
    any strip in strips { strip.low <= y and y + 1 <= strip.high }
  }
}

// Covers the band `sail` with strips, from the bottom up. Each strip but the first begins at a
// seam, and the strip before it carries on past that seam by the overlap. The seams are in step
// with the line at `first_seam`, which may be off the sail.
pub fn Cloth.strips(self, sail: Span, first_seam: Int) -> List<Span> {
  require sail.low < sail.high

  // Steps: The strips fit on the cloth, and cover just the sail.
  claim every strip in result { 0 < strip.high - strip.low <= @width }
  claim cover(result, sail)
  claim result.size > 0 and result[0].low == sail.low and result[result.size - 1].high == sail.high

  // Steps: Neighbors share exactly the overlap, and the seams follow in step with the first.
  claim every i in 1..result.size { result[i - 1].high - result[i].low == @overlap }
  claim every i in 1..result.size { @is_in_step(first_seam, result[i].low) }
  claim every i in 2..result.size { result[i].low - result[i - 1].low == @width - @overlap }
  claim result.size == 1
    or result[result.size - 1].low - result[1].low == (result.size - 2) * (@width - @overlap)

  // Steps: It takes at least this many strips to span the sail, and a tip gets one of its own only
  // if it doesn't fit in the overlap.
  claim sail.high - sail.low <= result.size * (@width - @overlap) + @overlap
  claim every i in 1..result.size { result[i - 1].high < result[i].high }
  claim every i in 1..result.size { result[i - 1].low < result[i].low }

  var strips = List<Span>(), low = sail.low
  var seam = sail.low + 1 + (first_seam - sail.low - 1).floor_mod(@pitch())

  // A tip that fits in the overlap is already covered, so it gets no seam.
  while seam + @overlap < sail.high {
    // All that's below `low` is covered, and the next seam is at most one pitch above it.
    invariant every y in sail.low..low {
      any strip in strips { strip.low <= y < strip.high }
    }

    invariant low < seam <= low + @pitch() and low < sail.high
    invariant if strips.size > 1 { low - strips[strips.size - 1].low == @pitch() }

    invariant @is_in_step(first_seam, seam)

    strips.push(Span { low, high: seam + @overlap })
    low = seam
    seam += @pitch()
  }

  strips.push(Span { low, high: sail.high })
  strips
}

// The strips that the panels are cut from, once each end has been held to the least width.
pub fn Cloth.panel_strips(self, sail: Span, first_seam: Int) -> List<Span> {
  require sail.low < sail.high

  spec laid = @strips(sail, first_seam)
  spec last = result.size - 1

  // Rule: Only the last seam can be dropped, and a seam only moves to give an end just the least
  // width. No strip is left too narrow that wasn't before.
  claim laid.size - 1 <= result.size <= laid.size
  claim every i in 1..result.size { result[i].low == laid[i].low or @is_set_in(result, i) }
  claim every i, strip in result {
    strip.high - strip.low >= min(laid[i].high - laid[i].low, @least_width)
  }

  // Rule: A narrow end that's left can neither take enough from its neighbor nor be joined to it.
  claim last == 0 or @is_settled(result[last], result[last - 1])
  claim last == 0 or result[0].high - result[0].low >= @least_width or @is_settled(laid[0], laid[1])

  // Steps: What the rules of a Plan need of `strips` is still so, and nothing changes unless a
  // strip is too narrow.
  claim every strip in result { 0 < strip.high - strip.low <= @width }
  claim cover(result, sail)
  claim result.size > 0 and result[0].low == sail.low and result[result.size - 1].high == sail.high
  claim every i in 1..result.size { result[i - 1].high - result[i].low == @overlap }
  claim every i in 2..result.size {
    @is_set_in(result, i - 1)
      or @is_set_in(result, i)
      or result[i].low - result[i - 1].low == @width - @overlap
  }

  claim sail.high - sail.low <= result.size * (@width - @overlap) + @overlap
  claim if every strip in laid { strip.high - strip.low >= @least_width } { result == laid }

  @widened(@strips(sail, first_seam))
}

// Holds each end of the strips, as they're first laid, to the least width.
pub fn Cloth.widened(self, take strips: List<Span>) -> List<Span> {
  @widen_end(edit strips, :below)
  @widen_end(edit strips, :above)
  strips
}

// The seam below strip `i` is that of an end strip which has just the least width.
pub spec fn Cloth.is_set_in(self, strips: [Span], i: Int) -> Bool {
  strips.size > 1
    and ((i == 1 and strips[0].high - strips[0].low == @least_width)
      or (i == strips.size - 1 and strips[i].high - strips[i].low == @least_width))
}

// An end strip is wide enough, or can't be helped.
pub spec fn Cloth.is_settled(self, end: Span, neighbor: Span) -> Bool {
  both = end.high - end.low + neighbor.high - neighbor.low
  end.high - end.low >= @least_width or (both < 2 * @least_width and both - @overlap > @width)
}

// If the outermost strip on this side is too narrow, moves its seam in, or else drops that seam.
// It's left alone if the joined strip wouldn't fit on the cloth.
fn Cloth.widen_end(self, edit strips: List<Span>, side: Side) {
  if strips.size < 2 { return }

  (end, inward) = match side {
    :below => (0, 1)
    :above => (strips.size - 1, -1)
  }

  shortfall = @least_width - strips[end].length()
  if shortfall <= 0 { return }

  neighbor = end + inward
  (lower, upper) = (min(end, neighbor), max(end, neighbor))
  if strips[neighbor].length() - shortfall >= @least_width {
    strips[lower].high += inward * shortfall
    strips[upper].low += inward * shortfall
  } else if strips[upper].high - strips[lower].low <= @width {
    strips[lower].high = strips[upper].high
    _ = strips.remove(upper)
  }
}

// Whether one of the strips that cover a wider band wouldn't be laid for the band `sail` alone.
// It's below the last seam at or under the sail, or the strip before it already reaches the sail's
// top.
pub fn is_spare(strips: [Span], index: Size, sail: Span) -> Bool {
  if index + 1 < strips.size and strips[index + 1].low <= sail.low { return true }
  index > 0 and sail.low < strips[index].low and sail.high <= strips[index - 1].high
}

// Where to put the first seam so that the strips start with a full width on one side of the band
// `sail`. Of all the places that give those strips, it's the nearest to 0, and positive at a tie.
pub fn Cloth.first_seam_from(self, sail: Span, side: Side) -> Int {
  require sail.low < sail.high

  // Steps: The strip on that side is a full width, unless the whole sail is narrower.
  spec laid = @strips(sail, result)
  claim laid[if side is :below { 0 } else { laid.size - 1 }].length() == min(@width, sail.length())

  // Step: No other place gives fewer strips.
  claim every other: Distance { laid.size <= @strips(sail, other).size } by {
    // With one strip fewer, even full widths wouldn't span the sail.
    prove laid.size == 1 or (laid.size - 1) * (@width - @overlap) + @overlap < sail.high - sail.low
  }

  outermost_low = match side {
    :below => sail.low
    :above => max(sail.high - @width, sail.low)
  }

  // A sail that fits in one width is still one strip if the cloth starts this much lower.
  spare = max(@width - sail.length(), 0)
  in_step = outermost_low.floor_mod(@pitch())
  (up, down) = (max(in_step - spare, 0), in_step - @pitch())
  first_seam = if up <= -down { up } else { down }

  spec start = outermost_low - if up <= -down { in_step - up } else { 0 }
  proof seams_are_apart(self, first_seam, start)
  first_seam
}

// No two seams are closer than the pitch.
proof fn seams_are_apart(roll: Cloth, first_seam: Int, seam: Int) {
  require roll.is_in_step(first_seam, seam)

  claim every y: Int {
    if roll.is_in_step(first_seam, y) { y == seam or (y - seam).abs() >= roll.width - roll.overlap }
  }
}
