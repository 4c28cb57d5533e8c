import system { FakeDisk }
import ./battens { Batten }
import ./cloth { Cloth }
import ./design { Design }
import ./driver {
  Driver, design_after, end_key, left, page_down, panel_warnings_on, pocket_warnings_on, right,
  screen_after, screen_of, sidebar_of, typed_into,
}
import ./model { model_pocket_warnings, model_seams_crossed }
import ./samples { each_plan, level_design, plain_design, triangle }
import ./sewing { read_panels }
import ./panel_list
import ./pages

with Fs, Disk, FileInfo, FileControl = FakeDisk.new()

fn table_on(screen: Str) -> List<Text> {
  table = screen.cut_text("upper seam").1 else panic("expected the table")
  sidebar_of(table).filter(line => line.get(0)?.is_digit() else false)
}

// This sail's last batten is clear of its seams, and the others are on the first one.
fn plan_with_crossings(count: Size) -> Plan {
  var slats = List.filled(count, Batten { height: 500, length: 600 })
  slats.push(Batten { height: 200, length: 300 })
  Plan.of(Design { ..plain_design(), battens: slats })
}

test "the title totals the sail and its cloth" {
  expect screen_of(Plan.of(plain_design())).contains("2.16 m², 3 panels, 3.15 m of cloth")
}

test "the title always says whether the sail is saved" (
  name_size: u8,
  spare_columns: u8,
  is_saved: Bool,
) {
  var loft = Driver.open("./{"a".repeat(max(name_size / 2, 1))}", (60 + Int(spare_columns), 24))
  loft.press(if is_saved { "s" } else { "" })
  title = loft.screen.lines()[0]
  expect title.contains(if is_saved { "(saved)" } else { "(unsaved)" })
  expect title.contains("9.85 m², 7 panels, 13.89 m of cloth")
}

test "swinging the seams onto a batten warns of it, and swinging them back doesn't" {
  swung = screen_after(left.repeat(5))
  expect swung.contains("1.6°") and swung.contains("X Batten 3 crosses seam")

  // It's marked in the warnings, the picture and the table.
  expect swung.count("X") == 3

  back = screen_after(left.repeat(5) + right.repeat(5))
  expect back.contains("No pocket crosses a seam.") and back.count("X") == 0
}

test "four warnings are shown in full, and a fifth makes it three and a count" {
  named = [1, 2, 3, 4].map(number => "X Batten {number} crosses seam 1/2")
  expect pocket_warnings_on(screen_of(plan_with_crossings(4))) == named
  expect pocket_warnings_on(screen_of(plan_with_crossings(5)))
    == named[..3] + ["X and so do 2 more"]
  expect pocket_warnings_on(screen_of(plan_with_crossings(40)))
    == named[..3] + ["X and so do 37 more"]
}

test "the screen names or counts every batten that's on a seam" (seed: u32) {
  made = each_plan(seed)
  (screen, all) = (screen_of(made), model_pocket_warnings(made).map(line => "X {line}"))
  expected = if all.size <= 4 { all } else { all[..3] + ["X and so do {all.size - 3} more"] }
  expect sidebar_of(screen).join(" ").contains(expected.join(" "))  // A long one wraps.
  expect pocket_warnings_on(screen).size == expected.size
  expect screen.contains("No pocket crosses a seam.") == all.is_empty()
}

test "no kind of warning crowds another off the screen" {
  var drawn = level_design(triangle())
  drawn.cloth = Cloth { width: 50, overlap: 0, least_width: 100 }
  drawn.sail.corners[0].hem = 1000
  drawn.battens = List.filled(4, Batten { height: 500, length: 800 })
  screen = typed_into(drawn, "b").1
  expect pocket_warnings_on(screen).size == 4
    and screen.count("60/61") == 4
    and screen.contains("steps")
  expect panel_warnings_on(screen) == [
    "! Panel 1 is only for a hem",
    "! and so are 19 more",
    "! Panel 1 is only 50 wide",
    "! and 99 more are too narrow",
  ]
}

test "the table marks the panel whose upper seam has a pocket on it" {
  expect table_on(screen_of(plan_with_crossings(1)))
    == ["3 300 400", "2 1050 1020 300", "1 1800 1020 1050 X"]
}

test "the table agrees with the list, and has an X for each seam that's crossed" (seed: u32) {
  made = each_plan(seed)
  crossed = made.pockets.flat_map(pocket => model_seams_crossed(made, pocket))
  var expected = List<Text>()
  for index, panel in read_panels(panel_list.text(made)) {
    number = index + 1
    var row = "{number} {panel.length} {panel.width}"
    for seam in panel.seams {
      if seam.name == "{number}/{number + 1}" { row += " {seam.length}" }
    }

    if crossed.has(number) { row += " X" }
    expected.insert(0, row)
  }

  expect table_on(screen_of(made, rows: 24 + expected.size)) == expected
}

test "a long table scrolls down to its first panel" {
  var loft = Driver.open("jib")
  loft.press("w" + left.repeat(6))
  expect not table_on(loft.screen).any(row => row.starts_with("1 "))

  loft.press(page_down.repeat(3))
  expect table_on(loft.screen).any(row => row.starts_with("1 "))
}

test "the help fits on the screen, and no key edits the sail behind it" {
  expect pages.help.lines().all(line => screen_after("?").contains(line))
  expect design_after("?a{right}t") == Design.starter()
  expect screen_after("?q") == screen_after("")
}

test "the list can be read before it's saved" {
  expect screen_after("l").contains("PANEL 1: 2765 long, 866 wide")
  expect screen_after("l{end_key}").contains("PANEL 7")
}
