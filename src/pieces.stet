// Finds the pieces that a hollow edge parts a panel into.
//
// A piece that's narrower than its panel touches only one side of the strip. So the cut around it
// leaves that side and comes back to it, with the cloth on its inside. The cut around a hollow does
// the same, but has the cloth on its outside.
import ./geometry { Point, Span }
import ./panels { Panel }

// Where a cut meets the side of a strip at `y`. Several can meet it at one mark, so `x` is where
// the cut is half a millimeter further in.
data End { x: F64, y: Int }

fn End.of(mark: Point, next: Point) -> End {
  End { x: F64(mark.x) + F64(next.x - mark.x) / F64(2 * (next.y - mark.y).abs()), y: mark.y }
}

// An unbroken cut from a side of a strip until it next meets one, and the band that it covers.
data Run { from: End, to: End, band: Span }

// The width of a panel's narrowest piece, across the cloth, with its overlaps and hems. A panel
// that isn't parted is its own piece.
pub fn narrowest(panel: Panel) -> Int {
  claim result <= panel.width()

  runs = runs_of(panel)
  var least = panel.width()
  for run in runs {
    if goes_around_cloth(run, runs) { least = min(least, run.band.length()) }
  }

  least
}

fn runs_of(panel: Panel) -> List<Run> {
  // A cut that lies along the cloth doesn't change where a run goes across it.
  cuts = geometry.joined(panel.cuts).filter(cut => cut.from.y != cut.to.y)
  sides = [panel.strip.low, panel.strip.high]
  start = cuts.find_where(cut => sides.has(cut.from.y)) else panic("the sail spans the strip")

  var runs = List<Run>(), first = cuts[start], band = cuts[start].band()
  for i in 0..cuts.size {
    cut = cuts[(start + i) % cuts.size]
    if sides.has(cut.from.y) { (first, band) = (cut, cut.band()) }
    band = Span { low: min(band.low, cut.to.y), high: max(band.high, cut.to.y) }
    if sides.has(cut.to.y) {
      runs.push(Run { from: End.of(first.from, first.to), to: End.of(cut.to, cut.from), band })
    }
  }

  runs
}

// The cuts run counterclockwise, so a run around cloth goes right from the upper side, or left from
// the lower. Rounding can swap the ends of a thin one. So this compares the stretches of cloth that
// its ends are on, each of which has one run that starts and one that stops.
fn goes_around_cloth(run: Run, all: [Run]) -> Bool {
  side = run.from.y
  if run.to.y != side { return false }

  from_stretch = all.count(other => other.from.y == side and other.from.x < run.from.x)
  to_stretch = all.count(other => other.to.y == side and other.to.x < run.to.x)
  if side == run.band.high { from_stretch <= to_stretch } else { to_stretch <= from_stretch }
}
