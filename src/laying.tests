// Laying the seams along an edge with p, and square to it with x.
import system { FakeDisk }
import ./axes
import ./cloth { Cloth }
import ./design { Design, FirstSeam }
import ./driver { design_after, left, plan_after, right, screen_after, select_edge, up }
import ./geometry
import ./model { model_hem, model_is_lower_edge }
import ./sail { Distance }
import ./samples { bare_design, each_plan, starter_as_laid, triangle, widths, with_least_width }
import ./units

with Fs, Disk, FileInfo, FileControl = FakeDisk.new()

test "the seams can be laid along an edge, or square to it" {
  expect screen_after("").contains("90.0° to the leech")
  expect screen_after("p").contains(" 0.0° to the leech")
  expect design_after("p").first_seam.angle == -634
  expect design_after("px")
    == Design { ..Design.starter(), first_seam: FirstSeam { angle: 266, offset: 295 } }
  expect design_after("ep").first_seam.angle == 84
  expect screen_after("ep{right}").contains(" 0.0° to the foot")
}

test "p on a straight foot leaves no sliver along it" {
  made = plan_after(bare_design(triangle((2700, 150), (0, 5800))), "ep")
  expect widths(made) == [910, 910, 910, 910, 910, 910, 422]
  expect made.design.first_seam == FirstSeam { angle: 32, offset: -1 }
  expect units.meters(made.cloth_length()) == "10.16 m"
}

test "nor does p on a round luff" {
  made = plan_after(starter_as_laid(), "eeep")
  expect widths(made) == [910, 910, 910, 75] and made.panels[3].length() == 311
  expect made.design.first_seam == FirstSeam { angle: -900, offset: -60 }
  expect units.meters(made.cloth_length()) == "13.93 m"
}

test "p on the starter's foot is one edit, and a second p changes nothing" {
  made = plan_after(Design.starter(), "ep")
  expect widths(made) == [910, 910, 910, 910, 910, 910, 467] and made.pocket_warnings().is_empty()
  expect made.design.first_seam == FirstSeam { angle: 84, offset: -99 }
  expect units.meters(made.cloth_length()) == "12.51 m"
  expect design_after("epp") == made.design
  expect design_after("eppu").first_seam == FirstSeam { angle: 266, offset: 0 }
}

test "with no edge selected, p starts at the leech and leaves the rest to the far side" {
  made = plan_after(Design.starter(), "p")
  expect widths(made) == [310, 910, 910, 910]
  expect made.design.first_seam == FirstSeam { angle: -634, offset: 295 }
  expect units.meters(made.cloth_length()) == "14.94 m"

  // The top batten only just does. Its tip is 4 mm past the seam's line.
  expect made.pocket_warnings() == [1, 2, 3].map(number => "Batten {number} crosses seam 3/4")
}

test "of two slides that are as near to 0, p takes the positive one" {
  var drawn = bare_design(triangle())
  drawn.sail.corners[0].bow.depth = 450
  drawn.cloth.overlap = 10
  made = plan_after(drawn, "ep")
  expect widths(made) == [910, 910, 910, 910, 850]
  expect made.design.first_seam == FirstSeam { angle: 0, offset: 450 }
}

test "p makes one panel of a sail that fits in one width" {
  var drawn = bare_design(triangle((1000, 0), (0, 800)))
  drawn.first_seam.offset = 300
  made = plan_after(drawn, "ep")
  expect made.panels.map(panel => (panel.length(), panel.width())) == [(1000, 800)]
  expect made.design.first_seam == FirstSeam { angle: 0, offset: 0 }

  // The leech is the upper side, and there too a slide of 0 makes no seam.
  from_leech = plan_after(drawn, "p")
  expect widths(from_leech) == [625] and from_leech.design.first_seam.offset == 0
}

test "the slide before p makes no difference, and one u brings it back" (
  seed: u32,
  offset: Distance,
  choice: u8,
) {
  drawn = each_plan(seed).design
  slid = Design { ..drawn, first_seam: FirstSeam { ..drawn.first_seam, offset } }
  keys = select_edge(choice % drawn.sail.corners.size) + "p"
  expect plan_after(slid, keys).design == plan_after(drawn, keys).design
  expect plan_after(slid, keys + "pu").design == slid
}

test "p starts a full width at any edge, and cuts no more panels than it must" (
  seed: u32,
  roll: Cloth?,
) {
  set_time_limit(120s)
  var drawn = each_plan(seed).design
  drawn.cloth = roll else drawn.cloth
  Cloth { width, overlap, least_width: _ } = drawn.cloth
  for edge in 0..drawn.sail.corners.size {
    made = plan_after(drawn, select_edge(edge) + "p")
    expect made.design.angle_to_cloth(edge) == 0
    expect Design { ..made.design, first_seam: drawn.first_seam } == drawn

    // The least width has no say in the slide, though it may then narrow the full width.
    laid = plan_after(with_least_width(drawn, 0), select_edge(edge) + "p")
    expect laid.design.first_seam == made.design.first_seam and laid.panels.size == made.panels.size

    outside = List.filled_by(drawn.sail.corners.size, i => model_hem(made.design, i)).join([])
    levels = geometry.Span.around(outside.map(place => axes.nearest(place.y)))
    (first, last) = (laid.panels[0].strip, laid.panels[laid.panels.size - 1].strip)
    expect (first.low - levels.low).abs() <= 1 and (last.high - levels.high).abs() <= 1

    across = last.high - first.low
    outermost = if model_is_lower_edge(made.design, edge) { first } else { last }
    expect outermost.length() == min(width, across)

    // With one panel fewer, even full widths wouldn't reach across the sail.
    fewer = made.panels.size - 1
    expect fewer == 0 or fewer * width - (fewer - 1) * overlap < across
  }
}

test "x swings the seams and keeps their slide" {
  made =
    plan_after(Design { ..Design.starter(), first_seam: FirstSeam { angle: 0, offset: 300 } }, "x")
  expect made.design.first_seam == FirstSeam { angle: 266, offset: 300 }
  expect made.panels.size == 8 and units.meters(made.cloth_length()) == "14.17 m"
}

test "only p and the slide's own arrows change the slide" (offset: Distance) {
  var drawn = Design.starter()
  drawn.first_seam.offset = offset
  var edits: List<Text> = ["x", "ex", "eeex", left, right, "a", "bd", "t", "b]", "b.", "e."]
  for part in ["c", "cc", "e", "ee", "b", "w"] { edits += [part + right, part + up] }

  for keys in edits {
    expect plan_after(drawn, keys).design.first_seam.offset == offset
  }
}
