// The least width, from the keys that set it to the seams that it moves and the warnings it gives.
import system { FakeDisk }
import ./battens { Batten }
import ./cloth { LeastWidth }
import ./design { Design }
import ./driver {
  after, hem_keys, left, panel_warnings_on, plan_after, screen_after, screen_of, sidebar_of,
  typed_into,
}
import ./folder { Folder }
import ./ledger { Ledger }
import ./panel_list
import ./plan { Plan }
import ./sail { Distance }
import ./samples { lengths, level_design, oblong, triangle, widths, with_least_width }
import ./sewing { read_panels }
import ./units

with Fs, Disk, FileInfo, FileControl = FakeDisk.new()

fn held_to(take drawn: Design, least_width: LeastWidth) -> Plan {
  Plan.of(with_least_width(drawn, least_width))
}

fn hollow_footed(clew_height: Distance, hollow: Int, slide: Distance) -> Design {
  var drawn = level_design(triangle(clew: (3000, clew_height)), slide)
  drawn.sail.corners[0].bow.depth = -hollow
  drawn
}

// The warnings about panels, which have to be the same on the screen and in the list.
fn panel_warnings_of(made: Plan) -> List<Text> {
  shown = panel_warnings_on(screen_of(made))
  expect panel_list.text(made).lines().filter(line => line.starts_with("!")).join("\n")
    == shown.join("\n")
  shown
}

test "the cloth has keys for its least width, which its box shows, and which can be undone" {
  (keys, least_width) = each(("w..2..,1...,[]", 212), ("w..u", 100), ("w..ur", 200))
  (app, screen) = typed_into(level_design(triangle()), keys)
  expect app.plan.design == with_least_width(level_design(triangle()), least_width)
  expect sidebar_of(screen).has(", . least {least_width} mm panel width")
}

test "the least width can't go below 0 or above 1000" {
  (keys, least_width) = each(("w1,", 0), ("w2.3,", 10), ("w..........1.", 1000))
  (app, screen) = typed_into(level_design(triangle()), keys)
  expect screen.contains("Not changed: it can't go that far.")
  expect app.plan.design.cloth.least_width == least_width
}

test "a narrow first panel has its seam moved in, and the slide stays" {
  made = plan_after(level_design(triangle(), 10), "w.")
  expect widths(made) == [100, 835, 910, 910, 910, 410] and made.design.first_seam.offset == 10

  list = panel_list.text(made)
  expect list.count("seam 1/2: 2936 long") == 2 and not list.contains("!")
  expect widths(plan_after(level_design(triangle(), 10), "w.u")) == [25, 910, 910, 910, 910, 410]
}

test "so does a narrow last panel, but not one that's just wide enough" {
  made = held_to(level_design(triangle(), 380), 100)
  expect widths(made) == [395, 910, 910, 910, 850, 100]
  expect panel_list.text(made).count("seam 5/6: 75 long") == 2
  expect widths(held_to(level_design(triangle(), 321), 100)) == [336, 910, 910, 910, 909, 100]

  untouched = held_to(level_design(triangle(), 320), 100)
  expect widths(untouched) == [335, 910, 910, 910, 910, 100]
  expect panel_list.text(untouched) == panel_list.text(Plan.of(level_design(triangle(), 320)))
}

test "a pocket is marked at a seam that's moved onto it" {
  drawn = Design {
    ..level_design(oblong(2000, 3000), 10),
    battens: [Batten { height: 100, length: 800 }],
  }

  (below, on, above) = (held_to(drawn, 200), held_to(drawn, 300), held_to(drawn, 400))
  expect widths(below) == [200, 735, 910, 910, 305] and below.pocket_warnings().is_empty()
  expect widths(on) == [300, 635, 910, 910, 305]
    and on.pocket_warnings() == ["Batten 1 crosses seam 1/2"]
  expect widths(above) == [400, 535, 910, 815, 400] and above.pocket_warnings().is_empty()
}

test "a seam is dropped if moving it would leave the neighbor too narrow" {
  drawn = level_design(oblong(1000, 500), 100)
  expect widths(held_to(drawn, 0)) == [115, 400] and widths(held_to(drawn, 257)) == [257, 258]

  joined = held_to(drawn, each(258, 500))
  list = panel_list.text(joined)
  expect widths(joined) == [500] and list.contains("1 panel from 1.00 m") and not list.contains("!")
}

test "panel 1 is widened before the last, and p picks the slide that it always did" {
  drawn = level_design(oblong(1000, 940), 15)
  expect widths(held_to(drawn, 0)) == [30, 910, 30]
  expect widths(held_to(drawn, 400)) == [400, 555]
  expect widths(held_to(drawn, 100)) == [100, 770, 100]

  laid = plan_after(drawn, "w.ep")
  expect laid.design.first_seam.offset == 0 and widths(laid) == [855, 100]
}

test "a panel that's only for a hem still is once it's widened" {
  made = plan_after(level_design(triangle(), -40), "w." + hem_keys([50, 25, 60]))
  expect widths(made) == [100, 835, 910, 910, 910, 475] and lengths(made)[0] == 3080

  list = panel_list.text(made)
  expect list.count("seam 1/2: 3065 long") == 2
  expect list.count("!") == 1 and list.contains("\n! Panel 1 is only for a hem\n")
  expect list.count("foot fold") == 1
  expect read_panels(list)[0].marks_of("foot fold") == [(60, 50), (3060, 50)]
}

test "the starter's least width widens its sliver, and is saved with it" {
  expect sidebar_of(screen_after("w")).has(", . least 100 mm panel width")

  (app, _) = after(left.repeat(5) + "s")
  expect widths(app.plan.value) == [100, 828, 910, 910, 910, 910, 910, 428]

  (ledger, found) = Ledger.open(Folder.open("."))
  expect ledger.status(app.plan.design) == :saved and found.plan.panels == app.plan.panels
  expect panel_warnings_on(screen_of(found.plan)).is_empty()
}

test "a narrow panel that can't be helped has a warning on the screen and in the list" {
  (made, warning) = each(
    (held_to(level_design(oblong(1000, 500), 100), 501), "! Panel 1 is only 500 wide"),
    (held_to(level_design(triangle(), 10), 500), "! Panel 1 is only 25 wide"),
  )

  expect panel_warnings_on(screen_of(made)) == [warning]
  expect panel_list.text(made).contains("No pocket crosses a seam.\n{warning}\n\n")
}

test "the screen counts the narrow panels that it has no room to name" {
  expect panel_warnings_on(screen_of(held_to(level_design(triangle(), 10), 1000))) == [
    "! Panel 1 is only 25 wide",
    "! Panel 2 is only 910 wide",
    "! Panel 3 is only 910 wide",
    "! and 3 more are too narrow",
  ]
}

test "a narrow piece of a parted panel has a warning, even if it's all in an overlap" {
  (clew_height, width, cloth) = each((80, 20, "11.37 m"), (95, 5, "11.39 m"))
  made = held_to(hollow_footed(clew_height, 200, 10), 100)
  expect widths(made) == [100, 835, 910, 910, 910, 410]
  expect units.meters(made.cloth_length()) == cloth
  expect panel_warnings_of(made) == ["! Panel 1 has a piece only {width} wide"]
}

test "a piece has no warning once it's just wide enough" {
  expect panel_warnings_of(held_to(hollow_footed(0, 200, 10), 100)).is_empty()

  under = held_to(hollow_footed(80, 200, 164), 100)
  expect widths(under)[0] == 179
  expect panel_warnings_of(under) == ["! Panel 1 has a piece only 99 wide"]
  expect panel_warnings_of(held_to(under.design, 0)).is_empty()

  enough = held_to(hollow_footed(80, 200, 165), 100)
  expect panel_warnings_of(enough).is_empty()
  expect panel_list.text(enough) == panel_list.text(held_to(enough.design, 0))
}

test "a middle panel can have a narrow piece too" {
  drawn = hollow_footed(950, 400, 85)
  expect widths(held_to(drawn, 100)) == [100, 910, 910, 910, 910, 335]
  expect panel_warnings_of(held_to(drawn, 100)) == ["! Panel 2 has a piece only 45 wide"]
  expect widths(held_to(drawn, 45)) == widths(held_to(drawn, 100))
  expect panel_warnings_of(held_to(drawn, 45)).is_empty()
}

test "pieces share the lines for narrow panels, and a panel that's narrow has only that warning" {
  expect panel_warnings_of(held_to(hollow_footed(80, 200, 85), 900))
    == ["! Panel 1 is only 100 wide", "! Panel 6 is only 335 wide"]

  made = held_to(hollow_footed(950, 400, 85), 900)
  expect panel_warnings_of(made) == [
    "! Panel 1 is only 100 wide",
    "! Panel 2 has a piece only 45 wide",
    "! Panel 6 is only 335 wide",
  ]
}
