import random
import ./battens { Batten }
import ./cloth { Cloth }
import ./design { Angle, FirstSeam }
import ./model {
  ModelPanel, is_inside, is_on, model_batten, model_edge, model_outline, model_sure_run,
  model_widened, sides_of, strokes,
}
import ./sail { Bow, Corner, Hem }
import ./samples {
  each_plan, hemmed_plan, oblong, plain_design, random_batten, random_plan, sail_of, widened_plan,
  with_least_width,
}

fn starter_at(angle: Angle) -> Plan {
  Plan.of(Design { ..Design.starter(), first_seam: FirstSeam { angle } })
}

test "the starter's pockets are clear until its seams are swung" {
  expect Plan.of(Design.starter()).pocket_warnings().is_empty()

  // Level seams come every 895, and the top batten slopes down across the one at 4475.
  expect starter_at(0).pocket_warnings() == ["Batten 3 crosses seam 5/6"]
}

test "a warning names all of a pocket's seams" {
  var drawn = plain_design()
  drawn.battens = [Batten { height: 200, length: 300 }, Batten { height: 500, length: 600 }]
  expect Plan.of(drawn).pocket_warnings() == ["Batten 2 crosses seam 1/2"]

  drawn.cloth.width = 220
  expect Plan.of(drawn).pocket_warnings()
    == ["Batten 1 crosses seam 2/3", "Batten 2 crosses seams 4/5 to 6/7"]
}

test "a design with a flaw or a stray pocket is refused" {
  var drawn = plain_design()
  drawn.battens = [Batten { height: 1, length: 300 }]
  expect Plan.of(drawn) fails Refusal { .. }

  drawn.battens.clear()
  drawn.sail.corners[1].x = 0
  expect Plan.of(drawn) fails Refusal { .. }
}

test "both panels have cloth all along their seam" (seed: u32) {
  for panel in each_plan(seed).panels {
    cuts = geometry.joined(panel.cuts)
    if panel.lower is some(seam) {
      expect covers(geometry.spans_beside(cuts, seam.overlap.low, :above), seam, slack: 0)
    }

    // This line meets a cut between its two marks, so its ends are rounded a second time.
    if panel.upper is some(seam) {
      expect covers(geometry.spans_beside(cuts, seam.overlap.low, :below), seam, slack: 1)
    }
  }
}

fn covers(spans: [geometry.Span], seam: panels.Seam, slack: Int) -> Bool {
  seam.stretches.all(stretch => {
    spans.any(span => span.low - slack <= stretch.low and stretch.high <= span.high + slack)
  })
}

test "any design at all is either planned or refused" (drawn: Design) {
  made = Plan.of(drawn) catch Refusal(_) { return }
  expect not made.panels.is_empty()
}

test "so is a sail of a few millimeters, where rounding matters most" (
  places: [(i8, i8, i8); 4],
  hems: [Hem; 4],
  has_four: Bool,
  first_seam: FirstSeam,
) {
  used = places[..if has_four { 4 } else { 3 }]
  shape = sail_of(used.map(((x, y, _)) => (Int(x), Int(y))), bows: used.map(((_, _, depth)) => Bow {
    depth: depth / 8,
  }))

  var drawn = Design { ..plain_design(), sail: shape, first_seam }
  drawn.cloth.width = 50
  if each(false, true) {
    for i, edit corner in drawn.sail.corners { corner.hem = hems[i] }
  }

  made = Plan.of(drawn) catch Refusal(_) { return }
  expect not made.panels.is_empty()
}

test "swinging the seams doesn't move a pocket" (seed: u32, angle: Angle) {
  before = random_plan(seed)
  swung = Plan.of(Design { ..before.design, first_seam: FirstSeam { angle } })
  for i, pocket in before.pockets {
    for j, corner in pocket.corners {
      moved = swung.design.cloth_axes().place(swung.pockets[i].corners[j])

      // Each is rounded by up to 0.71 mm.
      expect (moved - before.design.cloth_axes().place(corner)).length() < 1.42
    }
  }
}

test "nor do hems" (seed: u32) {
  made = hemmed_plan(seed)
  var bare = copy made.design
  for edit corner in bare.sail.corners { corner.hem = 0 }
  expect made.pockets.map(pocket => pocket.corners)
    == Plan.of(bare).pockets.map(pocket => pocket.corners)
}

fn as_model(made: Plan) -> List<ModelPanel> {
  warnings = made.hem_warnings()
  List.filled_by(made.panels.size, index => ModelPanel {
    width: made.panels[index].width(),
    is_for_hem: warnings.has("Panel {index + 1} is only for a hem"),
  })
}

test "a least width gives the model's widths, and its panels for a hem" (seed: u32) {
  made = widened_plan(seed)
  laid = Plan.of(with_least_width(made.design, 0))
  expect as_model(made) == model_widened(as_model(laid), made.design.cloth)
}

test "the first seam ends up where the least width puts it" (seed: u32, choice: u8, beyond: Bool) {
  var drawn = widened_plan(seed).design
  laid = Plan.of(with_least_width(drawn, 0)).panels

  // This is the same layout, with another of its seams as the first, or one that's off the sail.
  step = if beyond { laid.size } else { choice % laid.size }
  if laid.size > 1 {
    drawn.first_seam.offset = laid[1].strip.low + (step - 1) * drawn.cloth.pitch()
  }

  made = Plan.of(drawn)
  level: Int? = if not (1 <= step < laid.size) {
    Int(drawn.first_seam.offset)
  } else {
    made.panels.get(step)?.strip.low
  }

  expect made.first_seam_level() == level
}

test "a joined panel is only for a hem if both of its strips were" {
  // The cut line is 940 high, so the strips are 30, 910 and 30 wide until the last two are joined.
  (top, is_for_hem) = each((10, true), (500, false))
  var drawn = Design { ..plain_design(), sail: oblong(1000, top) }
  drawn.sail.corners[2].hem = 940 - top
  drawn.cloth = Cloth { width: 910, overlap: 15, least_width: 400 }
  drawn.first_seam.offset = 15
  expect as_model(Plan.of(drawn))
    == [ModelPanel { width: 400 }, ModelPanel { width: 555, is_for_hem }]
}

// A pocket's corner is found on a cut edge, and then rounded again.
const pocket_slack = model.tolerance + 0.71

test "each pocket is where its own batten was put, and is that batten's size" (seed: u32) {
  made = random_plan(seed)
  (outline, leech) = (model_outline(made.design), strokes(model_edge(made.design, 1)))
  for index, batten in made.design.battens {
    (start, along) = model_batten(made.design, batten)
    sides = sides_of(made.pockets[index])
    right = F64(-(batten.pocket_width / 2))
    left = right + F64(batten.pocket_width)

    // The outline runs in along the right side, and back along the left.
    for (runs, aside) in [(sides, right), (sides.map(((from, to)) => (to, from)), left)] {
      expect runs.any(((mouth, tip)) => {
        // Only another edge makes it shorter than its batten, and it never passes one.
        shortfall = F64(batten.length) - along.dot(tip - start)
        is_stopped = shortfall > 0 and is_on(outline, tip, pocket_slack)
        [mouth, tip].all(end => (along.cross(end - start) - aside).abs() <= pocket_slack)
          and is_on(leech, mouth, pocket_slack)
          and (shortfall.abs() <= pocket_slack or is_stopped)
          and List
            .filled_by(11, tenth => mouth.mix(tip, F64(tenth) / 10))
            .all(place => is_inside(outline, place) or is_on(outline, place, pocket_slack))
      })
    }
  }
}

test "a pocket has the whole width of its batten, from the leech to its tip or an edge" (
  seed: u32,
) {
  made = random_plan(seed)
  for index, batten in made.design.battens {
    (start, along) = model_batten(made.design, batten)
    sides = sides_of(made.pockets[index])
    for eighth in -4..=4 {
      aside = F64(batten.pocket_width * eighth / 8)
      (near, far) = model_sure_run(made.design, batten, aside) else continue
      for distance in [near, (near + far) / 2, far] {
        place = start + along * distance + along.perpendicular() * aside
        expect is_inside(sides, place) or is_on(sides, place, pocket_slack)
      }
    }
  }
}

test "no part of a pocket is off the sail, or wider or longer than its batten" (seed: u32) {
  made = random_plan(seed)
  outline = model_outline(made.design)
  for index, batten in made.design.battens {
    (start, along) = model_batten(made.design, batten)
    for (from, to) in sides_of(made.pockets[index]) {
      for place in [from, from.mix(to, 0.5)] {
        expect is_inside(outline, place) or is_on(outline, place, pocket_slack)
        expect along.cross(place - start).abs() <= F64(batten.pocket_width) / 2 + pocket_slack
        expect along.dot(place - start) <= F64(batten.length) + pocket_slack
      }
    }
  }
}

// The random plans leave out whatever the program refuses, so they can't show a wrong refusal.
test "a batten that's well inside the sail isn't refused" (seed: u32) {
  var rng = random.new(seed)
  drawn = random_plan(seed).design
  for _ in 0..5 {
    batten = random_batten(edit rng)
    runs =
      List.filled_by(9, i => model_sure_run(drawn, batten, F64(batten.pocket_width * (i - 4) / 8)))
    points_inward = runs[4] is some((near, _)) and near.abs() < 20
    if points_inward and runs.all(run => run is some((near, far)) and far - near > 50) {
      expect Plan.of(Design { ..drawn, battens: [batten] }) succeeds
    }
  }
}

test "nor is a sail whose edges are well apart" (
  moves: [(i8, i8, i8); 4],
  hems: [Hem; 4],
  has_four: Bool,
  scale: u8,
) {
  var drawn = plain_design()
  if has_four { drawn.sail.corners.insert(2, Corner { x: 1500, y: 3000 }) }

  times = 1 + Int(scale) / 10
  for i, edit corner in drawn.sail.corners {
    (x, y, depth) = moves[i]
    corner = Corner {
      x: (corner.x + x) * times,
      y: (corner.y + y) * times,
      bow: Bow { depth: depth * times },
    }
  }

  expect Plan.of(drawn) succeeds

  // None of these hollows has a radius under 1500.
  for i, edit corner in drawn.sail.corners { corner.hem = hems[i] }
  expect Plan.of(drawn) succeeds
}
