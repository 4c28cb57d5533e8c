import ./battens { Batten }
import ./design { Design }
import ./model { model_crossing, sides_of }
import ./samples { each_plan, hemmed_plan, plain_design, with_least_width }

fn frame_of(made: Plan, size: (Int, Int), selected: Part) -> Frame {
  var frame = Frame.new(size)
  draw(edit frame, made, selected)
  frame
}

fn picture_of(made: Plan, size: (Int, Int)) -> Text { frame_of(made, size, :cloth).text() }

test "a plain sail with a pocket on its first seam" {
  made = Plan.of(Design { ..plain_design(), battens: [Batten { height: 500, length: 700 }] })
  expect picture_of(made, (20, 12)).trim() == """
    ⢰⡄
    ⢸3⢢
    ⢸⠉⠉⠙⢄
    ⢸    ⠱⡀
    ⢸  2  ⠈⢆
    ⢸       ⠣⡀
    ⢸     X⢤⠮⠚⢄
    ⢸⠉⠉⠉⡩⡻⠛⠉⠉⠉⠉⠣⡀
    ⢸  ⠈⠉       ⠘⢄
    ⢸      1      ⠣⡀
    ⢸              ⠘⢄
    ⢸⣀⣀⣀⣀⣀⣀⣀⣀⣀⣀⣀⣀⣀⣀⣀⣀⣣⡀
    """
}

test "a crossing is marked in a picture of any size" (seed: u32, columns: u8, rows: u8) {
  made = each_plan(seed)
  marks = picture_of(made, (Int(columns) + 1, Int(rows) / 4 + 1)).count("X")

  // Crossings that are close together may share a cell.
  crossings = made.pockets.sum(pocket => pocket.crossings.size)
  expect min(crossings, 1) <= marks <= crossings
}

test "each crossing has its own mark when there's room" {
  var drawn = Design { ..plain_design(), battens: [Batten { height: 500, length: 600 }] }
  drawn.cloth.width = 220
  expect picture_of(Plan.of(drawn), (80, 40)).count("X") == 3
}

data Cell { column: Int, row: Int, glyph: Char, style: Style }

fn inked_cells(frame: Frame) -> List<Cell> {
  var cells = List<Cell>()
  for row, runs in frame.runs() {
    var column = 0
    for run in runs {
      for glyph in run.text.chars {
        if glyph != ' ' { cells.push(Cell { column, row, glyph, style: run.style }) }
        column += 1
      }
    }
  }

  cells
}

// Whether the cell has the dot, or comes within `slack` dots of it.
fn Cell.is_near(self, dot: Vector, slack: F64) -> Bool {
  step = (dot - Vector { x: F64(2 * @column) + 0.5, y: F64(4 * @row) + 1.5 }).abs()
  step.x <= 1.001 + slack and step.y <= 2.001 + slack
}

// Where the picture has a place that's measured along and across the cloth.
fn Camera.dot_on_cloth(self, made: Plan, place: Vector) -> Vector {
  baseline = made.design.cloth_axes()
  @dot(baseline.origin + place.rotate(baseline.along))
}

test "there's an X at every crossing and nowhere else, whatever is selected" (
  seed: u32,
  columns: u8,
  rows: u8,
) {
  made = each_plan(seed)
  choices = parts.parts_of(made.design)
  frame = frame_of(made, (256 - Int(columns), 64 - Int(rows) / 4), choices[seed % choices.size])
  camera = Camera.fit(made.cut_line, frame)
  var crossings = List<Vector>()
  for pocket in made.pockets {
    for panel in made.panels[1..] {
      low = F64(panel.strip.low)
      if model_crossing(pocket, low, low + F64(made.design.cloth.overlap)) is some((least, most)) {
        crossings.push(camera.dot_on_cloth(made, least.mix(most, 0.5)))
      }
    }
  }

  marks = inked_cells(frame).filter(cell => cell.glyph == 'X')
  slack = model.tolerance * camera.scale
  for dot in crossings { expect marks.any(mark => mark.is_near(dot, slack)) }
  for mark in marks { expect crossings.any(dot => mark.is_near(dot, slack)) }
}

// Another line can take over a cell, so this asks only that there's ink all along.
fn expect_line(cells: [Cell], from: Vector, to: Vector) {
  for step in 0..=8 {
    expect cells.any(cell => cell.is_near(from.mix(to, F64(step) / 8), 0.5))
  }
}

test "every pocket and every seam is drawn" (seed: u32) {
  made = each_plan(seed)
  frame = frame_of(made, (80, 40), :cloth)
  (camera, cells) = (Camera.fit(made.cut_line, frame), inked_cells(frame))
  for (from, to) in made.pockets.flat_map(pocket => sides_of(pocket)) {
    expect_line(cells, camera.dot_on_cloth(made, from), camera.dot_on_cloth(made, to))
  }

  for seam in made.panels.filter_map(panel => panel.upper) {
    for stretch in seam.stretches {
      ends = [stretch.low, stretch.high].map(x => camera.dot_on_cloth(made, Vector {
        x: F64(x),
        y: F64(seam.overlap.low),
      }))

      expect_line(cells, ends[0], ends[1])
    }
  }
}

test "the selected first seam is drawn where it ends up, and not at all if it's dropped" {
  (head, offset, level): (Int, Int, F64?) =
    each((2400, 10, 380), (2400, 2300, 2000), (2400, 1010, 1010), (700, 300, none))

  var drawn = with_least_width(plain_design(), 400)
  drawn.sail.corners[2].y = head
  drawn.first_seam.offset = offset
  made = Plan.of(drawn)
  frame = frame_of(made, (80, 40), :seams)
  line = inked_cells(frame).filter(cell => cell.style == selected_style)
  expect line.is_empty() == (level is none)

  y = level else return
  (_, row) = dots.cell_of(Camera.fit(made.cut_line, frame).dot(Vector { x: 0, y }))
  expect line.all(cell => cell.row == row)
}

test "a pocket is red only if it crosses a seam" {
  slats = [Batten { height: 500, length: 600 }, Batten { height: 200, length: 300 }]
  made = Plan.of(Design { ..plain_design(), battens: slats })
  frame = frame_of(made, (80, 40), :cloth)
  camera = Camera.fit(made.cut_line, frame)
  colors = made.pockets.filter_map(pocket => {
    tip = camera.dot_on_cloth(made, sides_of(pocket)[1].0)
    inked_cells(frame).first_where(cell => cell.is_near(tip, 0))?.style.color
  })

  expect colors == [:red, :green]
}

test "all of the cut line is in the picture" (seed: u32) {
  made = hemmed_plan(seed)
  frame = frame_of(made, (40, 20), :cloth)
  (camera, cells) = (Camera.fit(made.cut_line, frame), inked_cells(frame))
  baseline = made.design.cloth_axes()
  for side in geometry.joined(made.cuts) {
    expect_line(cells, camera.dot(baseline.place(side.from)), camera.dot(baseline.place(side.to)))
  }
}

test "a sleeve's cut line is solid, and its fold is dashed" {
  var drawn = plain_design()
  drawn.sail.corners[2].hem = 300
  expect picture_of(Plan.of(drawn), (22, 12)).trim_end() == """
     ⡖⠒⢲⢄
     ⡇ 3⠈⠢⡀
     ⡗⠒⢒⠒⠒⠓⢄
     ⡇ ⠸   ⠈⠢⡀
     ⡇   2   ⠑⢄
     ⡇ ⢰      ⠈⠢⡀
     ⡇ ⠈        ⠑⢄
     ⡏⠉⢉⠉⠉⠉⠉⠉⠉⠉⠉⠉⠉⠢⡀
     ⡇ ⠸           ⠑⢄
     ⡇       1      ⠈⠢⡀
     ⡇ ⢰              ⠑⢄
     ⠧⠤⠬⠤⠤⠤⠤⠤⠤⠤⠤⠤⠤⠤⠤⠤⠤⠤⠬⠦
    """
}

test "a hem that's too narrow to see shows both lines' colors by turns" {
  var drawn = Design.starter()
  (edge, hem) = (each(0..3), each(0, 1, 25, 60))
  drawn.sail.corners[edge].hem = hem
  cells = inked_cells(frame_of(Plan.of(drawn), (41, 22), :edge(edge)))
  cut = cells.count(cell => cell.style == cut_style)
  expect if hem == 0 { cut == 0 } else { cut >= 5 }
  expect cells.count(cell => cell.style == selected_style) >= 5
}
