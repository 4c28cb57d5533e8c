// Most of these read the list as a sailmaker would, and sew its panels back into a sail.
import random
import ./axes { Vector }
import ./battens { Batten }
import ./design { Design }
import ./model {
  is_inside, is_on, model_crossing, model_edge, model_outline, model_pocket_warnings, sides_of,
}
import ./samples {
  each_plan, hemmed_plan, odd_plan, parted_plan, plain_design, random_plan, widened_plan,
  with_least_width,
}
import ./sewing { ListedPanel, read_panels, sew }

test "the list for a plain sail" {
  // This tilt takes the batten from square to the leech to level.
  batten = Batten { height: 420, length: 400, tilt: -369 }
  list = text(Plan.of(Design { ..plain_design(), battens: [batten] }))
  expect list.starts_with("""
    PANEL LIST (millimeters)
    Sail: foot 1800, leech 3000, luff 2400, area 2.16 m²
    Cloth: 1020 wide, 20 overlap, laid at 0.0°
    Cut: 3 panels from 3.15 m of cloth

    ! Batten 1 crosses seam 1/2
    """)

  expect list.contains("""
    PANEL 2: 1050 long, 1020 wide
      Lower seam 1/2: 1050 long, 0 across, 0 to 1050 along
      ! Batten 1 crosses seam 1/2, 644 to 1050 along
      Upper seam 2/3: 300 long, 1000 across, 0 to 300 along
                   along  across
      leech         1050       0
                     285    1020
      luff             0    1020
                       0       0
      pocket 1      1050       0
                    1025      33
                     644      33
                     644       0

    PANEL 3: 300 long, 400 wide
    """)
}

test "a bowed edge is measured along its curve" {
  var drawn = plain_design()
  drawn.sail.corners[1].bow.depth = 300

  // A parabola that's a tenth as deep as its chord is long is 2.606% longer than that chord.
  expect text(Plan.of(drawn)).contains("Sail: foot 1800, leech 3078, luff 2400, area 2.76 m²")
}

fn edge_names(drawn: Design) -> List<Text> {
  if drawn.sail.corners.size == 3 { return ["foot", "leech", "luff"] }
  ["foot", "leech", "head", "luff"]
}

fn number_at(phrase: Str, word: Size) -> F64 {
  phrase.words().get(word)?.to_float() else panic("expected a number")
}

test "the head of the list measures the sail that was drawn, and totals its panels" (seed: u32) {
  made = each_plan(seed)
  list = text(made)
  measures = list.lines()[1].trim_prefix("Sail:").split(',').list()
  var perimeter = 0.0
  for edge, name in edge_names(made.design) {
    length = model.length_of(model_edge(made.design, edge))
    expect measures[edge].starts_with(" {name} ")
    expect (number_at(measures[edge], 1) - length).abs() < 1
    perimeter += length
  }

  // The area is rounded to 0.01 m², and its outline is within 1 mm of the model's.
  area = model_outline(made.design).sum(((from, to)) => from.cross(to)) / 2
  expect (number_at(measures[measures.size - 1], 1) * 1_000_000 - area).abs() <= 5000 + perimeter

  (totals, listed) =
    (list.lines()[if made.design.sail.has_hems() { 4 } else { 3 }], read_panels(list))
  spare = axes.nearest(number_at(totals, 4) * 1000) - listed.sum(panel => panel.length)
  expect number_at(totals, 1) == F64(listed.size) and 0 <= spare < 10
}

test "the head of the list warns of every batten that's on a seam" (seed: u32) {
  made = random_plan(seed)
  (list, expected) = (text(made), model_pocket_warnings(made))
  expect list.lines().filter_map(line => line.strip_prefix("! ")).join("\n") == expected.join("\n")
  expect list.contains("No pocket crosses a seam.") == expected.is_empty()
}

test "with hems, it also warns of each panel that the sail wouldn't have without them" (seed: u32) {
  made = hemmed_plan(seed)
  var bare = copy made.design
  for edit corner in bare.sail.corners { corner.hem = 0 }

  // A panel of the bare sail is the highest one that starts at or below it.
  needed = Plan.of(bare).panels
    .filter_map(own => made.panels.find_last_where(panel => panel.strip.low <= own.strip.low))
  var expected = model_pocket_warnings(made)
  expect text(made).contains("No pocket crosses a seam.") == expected.is_empty()
  for index in 0..made.panels.size {
    if not needed.has(index) { expected.push("Panel {index + 1} is only for a hem") }
  }

  expect text(made).lines().filter_map(line => line.strip_prefix("! ")).join("\n")
    == expected.join("\n")
}

test "it warns of just the panels, and the pieces cut from them, that are under the least width" (
  seed: u32,
) {
  made = if each(true, false) { widened_plan(seed) } else { parted_plan(seed) }
  list = text(made)
  var expected = List<Text>()
  for index, panel in read_panels(list) {
    narrowest = panel.piece_widths().min() else panic("a panel has some cloth")
    if panel.width < made.design.cloth.least_width {
      expected.push("! Panel {index + 1} is only {panel.width} wide")
    } else if narrowest < made.design.cloth.least_width {
      expected.push("! Panel {index + 1} has a piece only {narrowest} wide")
    }
  }

  expect list.lines().filter(line => line.starts_with("!") and line.ends_with("wide")).join("\n")
    == expected.join("\n")
}

test "a least width that no panel is under adds only the warnings for pieces" (seed: u32) {
  made = hemmed_plan(seed)
  narrowest = made.panels.map(panel => panel.width()).min() else panic("there's a panel")
  held = text(Plan.of(with_least_width(made.design, min(narrowest, 1000))))
  expect held.split('\n').filter(line => not line.contains(" has a piece only ")).join("\n")
    == text(made)
}

fn expect_to_fit(made: Plan) {
  listed = read_panels(text(made))
  expect listed.size == made.panels.size
  for panel in listed {
    expect panel.width <= made.design.cloth.width and panel.cuts(Vector { x: 0, y: 0 }).size >= 2
    for mark in panel.lines.flat_map(line => line.marks) {
      expect 0 <= mark.x <= F64(panel.length) and 0 <= mark.y <= F64(panel.width)
    }

    for seam in panel.seams {
      for span in seam.stretches + seam.crossings.map(crossing => crossing.along) {
        expect 0 <= span.low <= span.high <= panel.length
      }
    }
  }
}

test "every panel fits on the cloth, and every measurement is on its panel" (seed: u32) {
  expect_to_fit(each_plan(seed))
}

// At -43.4°, panel 5 was 2899 long, and had a mark for pocket 2 at 2902 along.
test "full-length pockets stay on their panels as the seams swing" {
  var drawn = Design.starter()
  for edit batten in drawn.battens { batten.length = 3000 }
  for angle in -1784..=1800 by 50 {
    drawn.first_seam.angle = angle
    expect_to_fit(Plan.of(drawn))
  }
}

test "a wide pocket's end is marked along a hollow luff" {
  var drawn = plain_design()
  drawn.sail.corners[2].bow.depth = -200
  drawn.cloth.width = 220
  drawn.battens = [Batten { height: 500, length: 3000, tilt: -369, pocket_width: 800 }]
  made = Plan.of(drawn)
  expect_to_fit(made)

  // A straight end would span the hollow, 16 mm past the left end of panel 6.
  panel = read_panels(text(made))[5]
  marks = panel.lines.filter(line => line.name == "pocket 1").flat_map(line => line.marks)
  expect marks.map(mark => (mark.x, mark.y))
    == [(6, 220), (6, 158), (4, 75), (0, 0), (856, 0), (691, 220)]
  expect panel.lines.first_where(line => line.name == "luff") is some(luff)
    and marks[..4].all(mark => is_on(model.strokes(luff.marks), mark, slack: 0.1))
  expect panel.seams[0].crossings.map(crossing => crossing.along) == [Span { low: 0, high: 856 }]
}

test "neighbors list the same seam, and both warn of a pocket that's on both" (seed: u32) {
  made = each_plan(seed)
  listed = read_panels(text(made))
  for i in 1..listed.size {
    (below, above) = (listed[i - 1], listed[i])
    (upper, lower) = (below.seams[below.seams.size - 1], above.seams[0])
    expect upper.length == lower.length
    expect below.width - upper.across == made.design.cloth.overlap and lower.across == 0

    on_both = below.pockets().filter(number => above.pockets().has(number))
    for seam in [upper, lower] {
      expect seam.crossings.map(crossing => crossing.batten) == on_both
    }
  }
}

test "the panels sew together into the sail that was drawn" (seed: u32) {
  made = random_plan(seed)
  listed = read_panels(text(made))
  corners = sew(made, listed)
  sewn = List.filled_by(listed.size, i => listed[i].cuts(corners[i]))
  outline = model_outline(made.design)
  for cuts in sewn {
    for (from, to) in cuts { expect is_on(outline, from) and is_on(outline, to) }
  }

  for (place, _) in outline { expect sewn.any(cuts => is_on(cuts, place)) }

  var rng = random.new(seed)
  for _ in 0..50 {
    place = outline[rng.below(outline.size)].0.mix(outline[rng.below(outline.size)].0, rng.float())
    if not is_on(outline, place) {
      expect is_inside(outline, place) == sewn.any(cuts => is_inside(cuts, place))
    }
  }
}

test "each cut has its own edge's name, and the cuts reach both ends of the cloth" (seed: u32) {
  made = random_plan(seed)
  listed = read_panels(text(made))
  corners = sew(made, listed)
  for edge, name in edge_names(made.design) {
    curve = model.strokes(model_edge(made.design, edge))
    for i, panel in listed {
      for line in panel.lines.filter(line => line.name == name) {
        expect line.marks.all(mark => is_on(curve, corners[i] + mark))
      }
    }
  }

  for panel in listed {
    ends = panel.cuts(Vector { x: 0, y: 0 }).flat_map(((from, to)) => [from.x, to.x])
    expect ends.has(0) and ends.has(F64(panel.length))
  }
}

fn corner_names(drawn: Design) -> List<Text> {
  if drawn.sail.corners.size == 3 { return ["tack", "clew", "head"] }
  ["tack", "clew", "peak", "throat"]
}

test "each cut is on the outside of the hem that it names, or across the corner" (seed: u32) {
  made = hemmed_plan(seed)
  var allowed = Map<Text, List<(Vector, Vector)>>()
  for i in 0..made.design.sail.corners.size {
    allowed[edge_names(made.design)[i]] = model.strokes(model.model_hem(made.design, i))
    allowed[corner_names(made.design)[i]] = model.strokes(model.model_corner(made.design, i))
  }

  listed = read_panels(text(made))
  for i, corner in sew(made, listed) {
    for line in listed[i].lines.filter(line => line.is_cut()) {
      for (from, to) in line.strokes(corner) {
        expect [from, from.mix(to, 0.5), to].all(place => is_on(allowed[line.name], place))
      }
    }
  }
}

test "the sewn panels have all of the sail, and each hem at its full width" (seed: u32) {
  made = if each(false, true) { odd_plan(seed) } else { hemmed_plan(seed) }
  (listed, outline) = (read_panels(text(made)), model_outline(made.design))
  corners = sew(made, listed)
  sewn = List.filled_by(listed.size, i => listed[i].cuts(corners[i]))

  var rng = random.new(seed), places = List<Vector>()
  for edge in 0..made.design.sail.corners.size {
    (fold, hem) = (model.model_beside(made.design, edge, 0), model.model_hem(made.design, edge))
    for i in 0..fold.size by 10 {
      inner = fold[i].mix(outline[rng.below(outline.size)].0, rng.float())
      if is_inside(outline, inner) { places.push(inner) }
      places += [fold[i], hem[i], fold[i].mix(hem[i], rng.float())]
    }
  }

  for place in places {
    expect sewn.any(cuts => is_inside(cuts, place) or is_on(cuts, place))
  }
}

// Each hemmed edge is marked as it was drawn, on every panel that it runs through.
fn expect_folds(made: Plan) {
  listed = read_panels(text(made))
  corners = sew(made, listed)
  for edge, name in edge_names(made.design) {
    places = model_edge(made.design, edge)
    folds = List.filled_by(listed.size, i => {
      listed[i].lines
        .filter(line => line.name == "{name} fold")
        .flat_map(
          line => model.strokes((line.marks[..1] + line.marks).map(mark => corners[i] + mark))
        )
    })

    (all, curve) = (folds.join([]), model.strokes(places))
    if made.design.sail.corners[edge].hem == 0 {
      expect all.is_empty()
      continue
    }

    for (from, to) in all { expect is_on(curve, to) and is_on(curve, from.mix(to, 0.5)) }
    for place in places {
      expect is_on(all, place)
      for i, panel in listed {
        if 1 < place.y - corners[i].y < F64(panel.width - 1) { expect is_on(folds[i], place) }
      }
    }
  }
}

test "the folds of the sewn panels are the edges that were drawn" (seed: u32) {
  expect_folds(hemmed_plan(seed))
}

test "so are those of the narrowest hems, where rounding matters most" {
  var drawn = Design.starter()
  for edit corner in drawn.sail.corners { corner.hem = 1 }
  for angle in -1784..=1800 by 50 {
    drawn.first_seam.angle = angle
    expect_folds(Plan.of(drawn))
    expect_to_fit(Plan.of(drawn))
  }
}

test "a fold is marked to the tip of a horn that lies along the side of the cloth" {
  var drawn = plain_design()
  drawn.sail.corners[1].bow.depth = -550
  drawn.sail.corners[1].hem = 25
  drawn.first_seam.angle = each(900, -900, 890, 910)
  expect_folds(Plan.of(drawn))
}

test "a list with hems gives each of them, and says not to cut on a fold" {
  var drawn = plain_design()
  drawn.sail.corners[1].hem = 25
  list = text(Plan.of(drawn))
  expect list.lines()[2] == "Hems: foot 0, leech 25, luff 0"
  expect list.contains("Only draw the folds") and not list.contains("Nothing is added")
}

test "a seam runs out to the cut line" (seed: u32) {
  for panel in read_panels(text(hemmed_plan(seed))) {
    cuts = panel.cuts(Vector { x: 0, y: 0 })
    for seam in panel.seams.filter(seam => 0 < seam.across < panel.width) {
      for x in 0..=panel.length by 20 {
        place = Vector { x: F64(x), y: F64(seam.across) }
        is_sewn = seam.stretches.any(stretch => stretch.low <= x <= stretch.high)
        expect is_sewn == is_inside(cuts, place) or is_on(cuts, place)
      }
    }
  }
}

test "a seam's stretches are where its line is on the sail, and add up to its length" (seed: u32) {
  made = random_plan(seed)
  (listed, outline) = (read_panels(text(made)), model_outline(made.design))
  for i, corner in sew(made, listed) {
    numbers = [i, i + 1].filter(number => 1 <= number < listed.size)
    expect listed[i].seams.map(seam => seam.name) == numbers.map(n => "{n}/{n + 1}")
    for seam in listed[i].seams {
      expect seam.length == seam.stretches.sum(stretch => stretch.high - stretch.low)
      for x in seam.stretches.flat_map(stretch => [stretch.low, stretch.high]) {
        expect is_on(outline, corner + Vector { x: F64(x), y: F64(seam.across) })
      }

      for x in 0..=listed[i].length by 200 {
        place = corner + Vector { x: F64(x), y: F64(seam.across) }
        is_sewn = seam.stretches.any(stretch => stretch.low <= x <= stretch.high)
        expect is_sewn == is_inside(outline, place) or is_on(outline, place)
      }
    }
  }
}

test "both panels say just where each pocket crosses their seam" (seed: u32) {
  made = each_plan(seed)
  listed = read_panels(text(made))
  for i, corner in sew(made, listed) {
    for seam in listed[i].seams {
      low = corner.y + F64(seam.across)
      for index, pocket in made.pockets {
        named = seam.crossings.filter(crossing => crossing.batten == index + 1)
        expected = model_crossing(pocket, low, low + F64(made.design.cloth.overlap))
        expect named.size == if expected is none { 0 } else { 1 }

        (left, right) = expected else continue
        expect named[0].seam == seam.name
        for (end, x) in [(named[0].along.low, left.x), (named[0].along.high, right.x)] {
          expect (F64(end) - (x - corner.x).clamp(0, F64(listed[i].length))).abs() < 0.501
        }
      }
    }
  }
}

test "each pocket is drawn on the panels that it covers, and nowhere else" (seed: u32) {
  made = each_plan(seed)
  listed = read_panels(text(made))
  for i, corner in sew(made, listed) {
    for index, pocket in made.pockets {
      sides = sides_of(pocket).map(((from, to)) => (from - corner, to - corner))
      expect_drawn(listed[i], "pocket {index + 1}", sides)
    }
  }
}

// A side is cut at the panel's width and then at its end, and each cut can move it by 0.5 mm.
fn expect_drawn(panel: ListedPanel, name: Str, sides: [(Vector, Vector)]) {
  (length, width) = (F64(panel.length), F64(panel.width))
  lines = panel.lines.filter(line => line.name == name)
  drawn = lines.flat_map(line => model.strokes(line.marks[..1] + line.marks))
  for (from, to) in drawn {
    for place in [from.mix(to, 0.5), to] {
      if 0 < place.x < length { expect is_on(sides, place, slack: 1) }
    }
  }

  for (from, to) in sides {
    for step in 0..=20 {
      place = from.mix(to, F64(step) / 20)
      if 1 <= place.x <= length - 1 and 0 <= place.y <= width {
        expect is_on(drawn, place, slack: 1)
      }
    }
  }
}

test "a seam that a hollow interrupts is listed in stretches" {
  var drawn = plain_design()
  drawn.sail.corners[0].bow.depth = -200
  drawn.first_seam.offset = 150

  // The parabola is 150 deep at 450 and 1350. Its slope there is only 2 in 9, so rounding its marks
  // to whole millimeters moves those ends by 2.
  list = text(Plan.of(drawn))
  expect list.contains(
    "Upper seam 1/2: 792 long, 150 across, 0 to 452 along and 1348 to 1688 along"
  )
}
