// Hems, from the keys that set them to the panels, marks and warnings that they make.
import system { FakeDisk }
import ./cloth { Cloth }
import ./design { Design }
import ./driver {
  design_after, down, hem_keys, panel_warnings_on, plan_after, screen_after, screen_of, sidebar_of,
  typed_into,
}
import ./panel_list
import ./samples { lengths, level_design, oblong, starter_as_laid, triangle, widths }
import ./sewing { read_panels }
import ./units

with Fs, Disk, FileInfo, FileControl = FakeDisk.new()

fn hems_of(drawn: Design) -> List<Int> { drawn.sail.corners.map(corner => Int(corner.hem)) }

test "an edge has keys for its hem, which its box shows, and which can be undone" {
  expect hems_of(design_after("ee..2..,1...,[]")) == [0, 212, 0]
  expect sidebar_of(screen_after("ee2..")).has(", . hem 20 mm")
  expect design_after("e.u") == Design.starter() and design_after("e.ur") == design_after("e.")
  expect design_after(".c.") == Design.starter()
}

test "a hem can't go below 0 or above 1000" {
  (keys, hem) = each(("e1,", 0), ("e2.3,", 10), ("e..........1.", 1000))
  (app, screen) = typed_into(level_design(triangle()), keys)
  expect screen.contains("Not changed: it can't go that far.")
  expect hems_of(app.plan.design) == [hem, 0, 0]
}

test "a hem that's too wide for its hollow is refused, and so is deepening the hollow" {
  var drawn = level_design(oblong(1000, 1000))
  drawn.sail.corners[0].bow.depth = -500
  (keys, depth) = each(("e...", -500), ("e..{down}{down}", -600))
  (app, screen) = typed_into(drawn, keys)
  expect screen.contains("Not changed: a hollow is too tight for its hem.")
  expect hems_of(app.plan.design) == [200, 0, 0, 0]
  expect app.plan.design.sail.corners[0].bow.depth == depth
}

test "the panels and seams include the hems, and the heading has the finished sail" {
  made = plan_after(level_design(triangle(), 100), hem_keys([40, 25, 60]))
  expect widths(made) == [155, 910, 910, 910, 910, 335]
  expect lengths(made) == [3080, 3016, 2345, 1674, 1002, 331]

  list = panel_list.text(made)
  expect list.contains("""
    Sail: foot 3000, leech 5000, luff 4000, area 6.00 m²
    Hems: foot 40, leech 25, luff 60
    Cloth: 910 wide, 15 overlap, laid at 0.0°
    Cut: 6 panels from 11.45 m of cloth
    """)

  expect list.count("seam 1/2: 3016 long") == 2

  listed = read_panels(list)
  expect listed[0].marks_of("foot") == [(60, 0), (3060, 0)]
  expect listed[0].marks_of("foot fold") == [(60, 40), (3060, 40)]
  expect listed[0].marks_of("clew") == [(3060, 0), (3080, 55)]
  expect listed[0].marks_of("tack") == [(0, 40), (60, 0)]
  expect listed[5].marks_of("head") == [(80, 335), (0, 320)]
}

test "a sleeve on the luff has the only fold, and stays as a throat comes and goes" {
  made = plan_after(level_design(triangle()), hem_keys([0, 0, 250]))
  expect widths(made) == [910, 910, 910, 910, 420]
  expect lengths(made) == [3250, 2579, 1908, 1236, 565]
  expect units.meters(made.cloth_length()) == "9.54 m"
  for panel in read_panels(panel_list.text(made)) {
    expect panel.lines.filter(line => not line.is_cut()).map(line => line.name) == ["luff fold"]
    expect panel.marks_of("luff fold") == [(250, panel.width), (250, 0)]
  }

  expect hems_of(plan_after(made.design, "t").design) == [0, 0, 0, 250]
  expect panel_list.text(plan_after(made.design, "tt")) == panel_list.text(made)
}

test "p starts at the cut line, and a wider hem keeps the slide and warns of its panel" {
  drawn = plan_after(level_design(triangle(), 100), hem_keys([40, 25, 60])).design
  laid = plan_after(drawn, "ep")
  expect laid.design.first_seam.offset == -40 and widths(laid) == [910, 910, 910, 910, 475]

  // The exact lengths add up to 8852.5, which is 8.85 m to the nearest, but cloth is rounded up.
  expect lengths(laid) == [3080, 2450, 1779, 1108, 436]
  expect units.meters(laid.cloth_length()) == "8.86 m" and laid.hem_warnings().is_empty()

  wider = plan_after(drawn, "ep2.")
  expect wider.design.first_seam.offset == -40 and widths(wider) == [25, 910, 910, 910, 910, 475]

  // Likewise, these come to 11890.2.
  expect lengths(wider) == [3038] + lengths(laid)
  expect units.meters(wider.cloth_length()) == "11.90 m"
  expect panel_list.text(wider).contains("\n! Panel 1 is only for a hem\n")
  expect sidebar_of(screen_of(wider)).has("! Panel 1 is only for a hem")

  again = plan_after(drawn, "ep2.p")
  expect again.design.first_seam.offset == -50 and widths(again) == [910, 910, 910, 910, 485]
  expect not screen_of(again).contains("only for a hem")
  expect plan_after(drawn, "ep2.puu").design == laid.design
}

test "the starter's hems fit its seven panels, until the foot's is 60" {
  made = plan_after(Design.starter(), hem_keys([40, 25, 60]))
  expect widths(made) == [906, 910, 910, 910, 910, 910, 740]
  expect made.pocket_warnings().is_empty() and made.hem_warnings().is_empty()
  expect screen_of(made).contains("9.85 m², 7 panels, 14.51 m of cloth")

  wider = plan_after(starter_as_laid(), hem_keys([60, 25, 60]))
  expect wider.panels.size == 8 and widths(wider)[0] == 30
  expect wider.hem_warnings() == ["Panel 1 is only for a hem"]
}

test "a pocket is marked at a seam that a hem added" {
  keys = "p" + hem_keys([0, 25])
  made = plan_after(starter_as_laid(), keys)
  expect made.design.first_seam.offset == 295 and widths(made) == [310, 910, 910, 910, 40]
  expect made.hem_warnings() == ["Panel 5 is only for a hem"]
  expect made.pocket_warnings() == [
    "Batten 1 crosses seam 3/4",
    "Batten 2 crosses seams 3/4 to 4/5",
    "Batten 3 crosses seam 3/4",
  ]

  again = plan_after(Design.starter(), keys + "p")
  expect again.design.first_seam.offset == 320 and widths(again) == [335, 910, 910, 910]
}

test "the screen counts the panels for a hem that it has no room to name" {
  drawn = Design { ..level_design(triangle()), cloth: Cloth { width: 200, overlap: 0 } }
  screen = screen_of(plan_after(drawn, hem_keys([1000])))
  expect panel_warnings_on(screen)
    == [1, 2, 3].map(number => "! Panel {number} is only for a hem") + ["! and so are 2 more"]
}
