import ./battens { Batten }
import ./design { Design }
import ./samples { plain_design, random_plan }

fn picture_of(made: Plan, size: (Int, Int)) -> Text {
  var frame = Frame.new(size)
  draw(edit frame, made, :cloth)
  frame.text()
}

test "a plain sail with a pocket on its first seam" {
  made = Plan.of(Design { ..plain_design(), battens: [Batten { height: 500, length: 700 }] })
  expect picture_of(made, (20, 12)).trim() == """
    ⢰⡄
    ⢸3⢢
    ⢸⠉⠉⠙⢄
    ⢸    ⠱⡀
    ⢸  2  ⠈⢆
    ⢸       ⠣⡀
    ⢸     X⢤⠮⠚⢄
    ⢸⠉⠉⠉⡩⡻⠛⠉⠉⠉⠉⠣⡀
    ⢸  ⠈⠉       ⠘⢄
    ⢸      1      ⠣⡀
    ⢸              ⠘⢄
    ⢸⣀⣀⣀⣀⣀⣀⣀⣀⣀⣀⣀⣀⣀⣀⣀⣀⣣⡀
    """
}

test "a crossing is marked in a picture of any size" (seed: u32, columns: u8, rows: u8) {
  made = random_plan(seed)
  marks = picture_of(made, (Int(columns) + 1, Int(rows) / 4 + 1)).count("X")

  // Crossings that are close together may share a cell.
  crossings = made.pockets.sum(pocket => pocket.crossings.size)
  expect min(crossings, 1) <= marks <= crossings
}

test "each crossing has its own mark when there's room" {
  var drawn = Design { ..plain_design(), battens: [Batten { height: 500, length: 600 }] }
  drawn.cloth.width = 220
  expect picture_of(Plan.of(drawn), (80, 40)).count("X") == 3
}
